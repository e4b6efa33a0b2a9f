// The search for the next change to a load.
import ./load { Bundle, Change, Load, Removal, Shift }
import ./proposal {
  drawn_from, is_full, is_largest, may_add, may_correct, stack_mm2, suits_its_bunks,
}
import ./route { Limits }
import ./truck { Bunk }
import ./units { Name }
import ./weights { Weights }
import ./wood { Facing, Pile }

// ## Room in the bunks

// How much of a bunk's cross-section is taken at each end. A log takes a square as wide as it is,
// so a stack holds the most when its thick ends face both ways.
data Fill { front_mm2: Int = 0, rear_mm2: Int = 0 }

fn Fill.plus(self, pile: Pile, logs: Int, thick_ends: Facing) -> Fill {
  thick_mm2 = logs * pile.thick_end_mm * pile.thick_end_mm
  thin_mm2 = logs * pile.thin_end_mm * pile.thin_end_mm
  match thick_ends {
    :front => Fill { front_mm2: @front_mm2 + thick_mm2, rear_mm2: @rear_mm2 + thin_mm2 }
    :rear => Fill { front_mm2: @front_mm2 + thin_mm2, rear_mm2: @rear_mm2 + thick_mm2 }
  }
}

// Shares of a capacity are in millionths.
const full = 1_000_000

fn Fill.share_of(self, bunk: Bunk) -> Int {
  claim (result <= full) == (max(@front_mm2, @rear_mm2) <= bunk.width_mm * bunk.height_mm)

  (max(@front_mm2, @rear_mm2) * full).ceil_div(bunk.width_mm * bunk.height_mm)
}

spec fn Fill.is_of(self, load: Load, stack: [Bundle]) -> Bool {
  @front_mm2 == stack_mm2(load, stack, :front) and @rear_mm2 == stack_mm2(load, stack, :rear)
}

fn fill_of(load: Load, stack: [Bundle]) -> Fill {
  claim result.is_of(load, stack)

  var fill = Fill {}
  for at, bundle in stack {
    invariant fill.is_of(load, stack[..at])

    fill = fill.plus(load.pile(bundle.pile), bundle.logs, bundle.thick_ends)
  }

  fill
}

// `fills` is in the order of the truck's bunks.
type Planner { load: read Load, limits: read Limits, fills: List<Fill> }
  claim @fills.size == @load.tally.stacks.size
  claim every i, fill in @fills { fill.is_of(@load, @load.tally.stacks[i]) }

fn Planner.new(load: Load, limits: Limits) -> Planner {
  Planner { load, limits, fills: load.tally.stacks.map(stack => fill_of(load, stack)) }
}

// The share of a bunk that would be taken after a change.
fn Planner.fill_after(self, change: Change, bunk_index: Int) -> Int {
  bunk = @load.truck.bunks[bunk_index]
  var fill = @fills[bunk_index]
  if @load.lifted_by(change) is some(bundle) and bundle.bunk == bunk.name {
    fill = fill.plus(@load.pile(bundle.pile), -bundle.logs, bundle.thick_ends)
  }

  if @load.placed_by(change) is some(bundle) and bundle.bunk == bunk.name {
    fill = fill.plus(@load.pile(bundle.pile), bundle.logs, bundle.thick_ends)
  }

  fill.share_of(bunk)
}

// Whether the loader could make this change: the logs are there, and they suit where they'd go.
fn Planner.is_possible(self, change: Change) -> Bool {
  claim result == (@load.can_make(change) and suits_its_bunks(@load, change))

  if @load.refusal(change) is not none { return false }
  bundle = @load.placed_by(change) else return true
  index = @load.bunk_index(bundle.bunk)
  bunk = @load.truck.bunks[index]
  bunk.min_log_mm <= @load.pile(bundle.pile).length_mm <= bunk.max_log_mm
    and @fill_after(change, index) <= full
}

// ## Additions

// Returns the bundle to put on next, or none if not even one log fits anywhere.
pub fn next_addition(load: Load, limits: Limits) -> Bundle? {
  claim if result is some(bundle) { may_add(load, limits, bundle) }
  claim if result is none { is_full(load, limits) }

  // It's a full grab, or one more log wouldn't fit.
  claim if result is some(bundle) { is_largest(load, limits, bundle) }

  planner = Planner(load, limits)
  choices = single_logs(load).filter_map(one_log => planner.largest_like(one_log))
  choices.max_by(bundle => (planner.projected_payload_kg(:add(bundle)), Int(bundle.logs)))
}

// Every way to put on one log.
fn single_logs(load: Load) -> List<Bundle> {
  claim every bundle: Bundle {
    if bundle.logs == 1 and load.can_make(:add(bundle)) { result.has(bundle) }
  }

  load.piles.flat_map(pile => {
    places(load).map(((bunk, thick_ends)) => Bundle { pile: pile.name, logs: 1, bunk, thick_ends })
  })
}

// Every bunk, each way round.
fn places(load: Load) -> List<(Name, Facing)> {
  claim every bunk in load.truck.bunks {
    result.has((bunk.name, :front)) and result.has((bunk.name, :rear))
  }

  load.truck.bunks.flat_map(bunk => [(bunk.name, Facing.front), (bunk.name, Facing.rear)])
}

// The largest bundle that fits, from the same pile and in the same place as `one_log`.
fn Planner.largest_like(self, one_log: Bundle) -> Bundle? {
  claim (result is none) == not may_add(@load, @limits, one_log)
  claim if result is some(bundle) {
    may_add(@load, @limits, bundle) and is_largest(@load, @limits, bundle)
  }

  if not @fits(one_log) { return none }
  var largest = copy one_log, too_many: Int = @load.pile(one_log.pile).logs_per_grab + 1
  while largest.logs + 1 < too_many {
    // Rounding may hide a larger bundle that fits, but the one that is kept has always been tried.
    invariant may_add(@load, @limits, largest)
    invariant largest == Bundle { ..one_log, logs: largest.logs } and largest.logs < too_many
    invariant too_many > 100 or not may_add(@load, @limits, Bundle { ..one_log, logs: too_many })

    bundle = Bundle { ..largest, logs: (largest.logs + too_many) / 2 }
    if @fits(bundle) { largest = bundle } else { too_many = bundle.logs }
  }

  largest
}

// A bundle has to be within the limits as it's predicted, and also if it turns out heavy.
fn Planner.fits(self, bundle: Bundle) -> Bool {
  claim result == may_add(@load, @limits, bundle)

  change = Change.add(bundle)
  if not @is_possible(change) { return false }
  pile = @load.pile(bundle.pile)

  // Without this step, the proof takes a long search.
  prove @load.logs_left(pile) == max(pile.logs - drawn_from(@load, bundle.pile), 0)

  bundle.logs <= min(@load.logs_left(pile), pile.logs_per_grab)
    and @may_carry(@load.predict(change, @load.density_of(change)))
    and @may_carry(@load.predict(change, @load.cautious_density(change)))
}

fn Planner.may_carry(self, weights: Weights) -> Bool {
  @limits.hold(weights) and @leaves_enough(weights)
}

// Whether enough weight stays on each group.
fn Planner.leaves_enough(self, after: Weights) -> Bool {
  after.is_grounded() and @load.truck.keeps_least_weights(@load.tally.weights, after)
}

// What the truck could carry if it went on filling in the proportions that this change leaves,
// until an axle group or a bunk was full. Making that large keeps the load balanced all the way up.
fn Planner.projected_payload_kg(self, change: Change) -> Int {
  after = @load.predict(change, @load.density_of(change))
  empty = @load.tally.empty_weights
  var fullest = 1
  for i, limit in @limits.axles {
    capacity_kg = max(limit.kg - empty.axles_kg[i], 1)
    fullest = max(fullest, (after.axles_kg[i] - empty.axles_kg[i]) * full / capacity_kg)
  }

  for index in 0..@fills.size { fullest = max(fullest, @fill_after(change, index)) }

  (after.total_kg - empty.total_kg) * full / fullest
}

// ## Corrections

// Returns the shift or removal that does the most for an overload, or none if none helps. Where
// several cure it, a shift comes before a removal, and fewer logs before more.
pub fn best_correction(load: Load, limits: Limits) -> Change? {
  claim if result is some(change) { may_correct(load, limits, change) }
  claim if result is none {
    every change: Change { not may_correct(load, limits, change) }
  }

  claim if result is some(best) {
    every change: Change {
      if may_correct(load, limits, change) {
        limits.overload_kg(load.predict(best, load.density_of(best)))
          <= limits.overload_kg(load.predict(change, load.density_of(change)))
      }
    }
  }

  planner = Planner(load, limits)
  helpful = corrections_to(load).filter(change => planner.helps(change))
  helpful.min_by(change => {
    excess_kg = limits.excess_kg(load.predict(change, load.density_of(change)))
    (excess_kg, change is :remove(_), load.lifted_by(change)?.logs else 0)
  })
}

// Every way to move some of a bundle that's on top.
fn corrections_to(load: Load) -> List<Change> {
  claim every change: Change {
    if change is not :add(_) and load.can_make(change) { result.has(change) }
  }

  liftable = removals(load)
  changes = liftable.flat_map(removal => ways_to_move(load, removal))
  prove every removal: Removal {
    if load.can_make(:remove(removal)) { changes.has(:remove(removal)) }
  } by {
    prove ways_to_move(load, removal).has(:remove(removal))
  }

  // A shift starts by lifting the same logs as some removal does.
  prove every shift: Shift {
    if load.can_make(:shift(shift)) { changes.has(:shift(shift)) }
  } by {
    prove liftable.has(Removal { from: shift.from, logs: shift.logs })
    prove ways_to_move(load, Removal { from: shift.from, logs: shift.logs }).has(:shift(shift))
  }

  changes
}

fn removals(load: Load) -> List<Removal> {
  claim every removal: Removal {
    if load.can_make(:remove(removal)) { result.has(removal) }
  }

  load.truck.bunks.flat_map(bunk => removals_from(load, bunk.name))
}

fn removals_from(load: Load, from: Name) -> List<Removal> {
  claim every removal: Removal {
    if removal.from == from and load.can_make(:remove(removal)) { result.has(removal) }
  }

  top = load.top_of(from) else return []
  found = List.filled_by(top.logs, i => Removal { from, logs: i + 1 })
  prove every removal: Removal {
    if removal.from == from and removal.logs <= top.logs { found[removal.logs - 1] == removal }
  }

  found
}

// The removal, and each shift of the same logs.
fn ways_to_move(load: Load, removal: Removal) -> List<Change> {
  claim result.has(:remove(removal))
  claim every shift: Shift {
    if shift.from == removal.from and shift.logs == removal.logs and load.can_make(:shift(shift)) {
      result.has(:shift(shift))
    }
  }

  Removal { from, logs } = removal
  shifts =
    places(load).map(((to, thick_ends)) => Change.shift(Shift { from, logs, to, thick_ends }))
  prove every shift: Shift {
    if shift.from == from and shift.logs == logs and load.can_make(:shift(shift)) {
      shifts.has(:shift(shift))
    }
  }

  [Change.remove(removal)] + shifts
}

fn Planner.helps(self, change: Change) -> Bool {
  claim result == may_correct(@load, @limits, change)

  if change is :add(_) or not @is_possible(change) { return false }
  before = @load.tally.weights
  predicted = @load.predict(change, @load.density_of(change))
  if not eases(@limits, before, predicted) or not @leaves_enough(predicted) { return false }
  @limits.hold_what_rises(before, @load.predict(change, @load.cautious_density(change)))
    and @leaves_enough(@load.predict(change, @load.heavy_density(change)))
}

pub fn eases(limits: Limits, before: Weights, after: Weights) -> Bool {
  limits.excess_kg(after) < limits.excess_kg(before) and limits.hold_what_rises(before, after)
}
