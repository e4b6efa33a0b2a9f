// The changes that a loader can report, which of them are refused, and how one is recorded.
part of load

// Logs can be taken only from the bundle that's on top in a bunk. A shift to the same bunk turns
// them round.
pub data Shift is Json { from: Name, logs: LogCount, to: Name, thick_ends: Facing }
pub data Removal is Json { from: Name, logs: LogCount }

pub type Change = add(Bundle) | shift(Shift) | remove(Removal)
pub Change is Json { tag = :member("type") }

// The logs that a change picks up from the truck.
pub fn Load.lifted_by(self, change: Change) -> Bundle? {
  match change {
    :add(_) => none
    :shift(shift) => @top_logs(shift.from, shift.logs)
    :remove(removal) => @top_logs(removal.from, removal.logs)
  }
}

// The logs that a change puts down on the truck.
pub fn Load.placed_by(self, change: Change) -> Bundle? {
  match change {
    :add(bundle) => bundle
    :shift(shift) => {
      Bundle { ..@top_logs(shift.from, shift.logs), bunk: shift.to, thick_ends: shift.thick_ends }
    }
    :remove(_) => none
  }
}

fn Load.top_logs(self, bunk: Str, logs: LogCount) -> Bundle { Bundle { ..@top_bundle(bunk), logs } }

fn Load.top_bundle(self, bunk: Str) -> read Bundle {
  @top_of(bunk) else panic("a change lifts logs that are there")
}

// ## Which changes can have been made

const max_bundles = 500

// Whether the logs are there to be picked up, and the record has a place to put them. A pile's
// count is only a guess, so it plays no part.
pub spec fn Load.can_make(self, change: Change) -> Bool {
  match change {
    :add(bundle) => @can_put_in(bundle.bunk) and any pile in @piles { pile.name == bundle.pile }
    :shift(shift) => @can_lift(shift.from, shift.logs) and @can_put_in(shift.to)
    :remove(removal) => @can_lift(removal.from, removal.logs)
  }
}

spec fn Load.can_lift(self, name: Str, logs: Int) -> Bool {
  index = @truck.bunks.find_where(bunk => bunk.name == name) else return false
  @tally.stacks[index].last() is some(top) and logs <= top.logs
}

spec fn Load.can_put_in(self, name: Str) -> Bool {
  @tally.stacks.sum(stack => stack.size) < 500 and any bunk in @truck.bunks { bunk.name == name }
}

// Returns why this change can't have been made. One that's only unwise, such as an overload, isn't
// refused, because the record has to match the truck.
pub fn Load.refusal(self, change: Change) -> Refusal? {
  claim (result is none) == @can_make(change)

  match change {
    :add(bundle) => {
      if not @piles.any(pile => pile.name == bundle.pile) { return :unknown_pile }
      @refusal_to_put(bundle.bunk)
    }
    :shift(shift) => @refusal_to_lift(shift.from, shift.logs) else @refusal_to_put(shift.to)
    :remove(removal) => @refusal_to_lift(removal.from, removal.logs)
  }
}

fn Load.refusal_to_put(self, bunk: Str) -> Refusal? {
  if not @has_bunk(bunk) { return :unknown_bunk }
  if @tally.stacks.sum(stack => Int(stack.size)) >= max_bundles { :too_many_bundles } else { none }
}

fn Load.refusal_to_lift(self, bunk: Str, logs: LogCount) -> Refusal? {
  if not @has_bunk(bunk) { return :unknown_bunk }
  if @top_of(bunk) is some(top) and logs <= top.logs { none } else { :not_enough_logs }
}

fn Load.has_bunk(self, name: Str) -> Bool { @truck.bunks.any(bunk => bunk.name == name) }

// ## Recording a report

// Records a change that the loader made to the load as it was at `revision`. Logs may have moved
// even if their report is refused, so the reading is discarded either way.
pub fn Load.apply(edit self, revision: Int, change: Change, route: Route) {
  claim succeeds == (revision == old @revision and (old self).refusal(change) is none)
  claim @reading is none and @revision == old @revision + 1 and @may_lack_a_report == fails
  claim if succeeds {
    @tally.weights == (old self).predict(change, (old self).density_of(change))
  }

  claim if succeeds {
    @tally.corrections
      == old @tally.corrections
        + (if change is :add(_) or route.allows(@truck, old @tally.weights) { 0 } else { 1 })
  }

  claim if succeeds { @checkpoint == old @tally and @has_sources_of(old self) }

  claim if succeeds {
    @tally.woods == (old @tally.woods).map(known => LoadWood { ..known, basis: known.latest })
  }

  claim if fails {
    identical(self, Load {
      ..old self,
      reading: none,
      revision: @revision,
      may_lack_a_report: true,
    })
  }

  refusal: Refusal? = if revision == @revision { @refusal(change) } else { :stale_revision }
  if refusal is some(reason) {
    @refuse_report()
    fail reason
  }

  @checkpoint = @tally
  @reading = none
  @revision += 1
  @may_lack_a_report = false

  lifted = @lifted_by(change)
  placed = @placed_by(change)
  if lifted is not none and not route.limits_for(@truck).hold(@tally.weights) {
    @tally.corrections += 1
  }

  predicted = @predict(change, @density_of(change))
  @tally.marks = @marks_after_report(predicted)
  @tally.has_changed = true
  @tally.heaviest_kg = 0
  for edit known in @tally.woods { known.basis = known.latest }
  @tally.weights = predicted
  if lifted is some(bundle) {
    lift(edit @tally.stacks[@bunk_index(bundle.bunk)], bundle.logs)
  }

  if placed is some(bundle) { @tally.stacks[@bunk_index(bundle.bunk)].push(bundle) }
}

// All that a report does if its logs aren't recorded.
pub fn Load.refuse_report(edit self) {
  claim @reading is none and @revision == old @revision + 1 and @may_lack_a_report

  @reading = none
  @revision += 1
  @may_lack_a_report = true
}

fn lift(edit stack: List<Bundle>, logs: LogCount) {
  top = stack.pop() else panic("a change lifts logs that are there")
  if top.logs > logs { stack.push(Bundle { ..top, logs: top.logs - logs }) }
}
