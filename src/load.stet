// A truck as it's being filled: what's on it, and what it's thought to weigh.
part load_retraction, load_upgrade

import json { Json }
import server/store
import ./load_wood { LoadWood, Standing }
import ./route { Route }
import ./scale_mark { ScaleMark, Stay, Weighing, WoodDensities }
import ./truck { Bunk, Truck }
import ./units { Kg, Name }
import ./weights { Weights }
import ./wood { Density, Facing, LogCount, Pile, Piles, Woods, cm3_per_m3 }

pub data Bundle is Json { pile: Name, logs: LogCount, bunk: Name, thick_ends: Facing }

// Logs can be taken only from the bundle that's on top in a bunk. A shift to the same bunk turns
// them round.
pub data Shift is Json { from: Name, logs: LogCount, to: Name, thick_ends: Facing }
pub data Removal is Json { from: Name, logs: LogCount }

pub type Change = add(Bundle) | shift(Shift) | remove(Removal)
pub Change is Json { tag = :member("type") }

// A reading is doubtful if no wood could explain it, as when a sensor is dead or stuck, or a bundle
// wasn't reported. It then teaches nothing, and can't clear the load.
pub data Reading { at: Moment, axles_kg: List<Int>, is_doubtful: Bool }

pub type Refusal =
  | unknown_pile
  | unknown_bunk
  | not_enough_logs
  | too_many_bundles
  | too_many_piles
  | pile_exists
  | stale_revision
  | wrong_axles
  | nothing_to_retract

pub Refusal is Json

const max_bundles = 500

pub type Load {
  pub readonly truck: Truck,
  pub readonly piles: Piles,
  pub readonly stacks: List<List<Bundle>>,  // One for each bunk, from the bottom up.
  pub readonly woods: List<LoadWood>,       // In the order that the piles first name them.
  pub readonly weights: Weights,
  pub readonly empty_weights: Weights,
  pub readonly reading: Reading? = none,  // The latest one, until a report or a retraction.
  pub readonly revision: Int = 0,         // The number of reports, readings and retractions.

  // Whether the last thing to raise the revision was a refused report or a retraction.
  pub readonly may_lack_a_report: Bool = false,
  guessed_density: Density,
  corrections: Int = 0,            // The number of shifts and removals from an overloaded truck.
  marks: List<ScaleMark> = [],     // One for each group, once there has been a reading.
  has_changed: Bool = false,       // Since the last believable reading.
  heaviest_past_kg: Int = 0,       // As `heaviest_kg`, of the readings that are gone.
  checkpoint: Checkpoint? = none,  // From just before the report that can be retracted.
}
  claim @stacks.size == @truck.bunks.size and @corrections >= 0
  claim @weights.axles_kg.size == @truck.axle_groups.size
  claim @empty_weights.axles_kg.size == @truck.axle_groups.size
  claim if @reading is some(reading) { reading.axles_kg == @weights.axles_kg }
  claim if @checkpoint is some(before) {
    before.stacks.size == @truck.bunks.size
      and before.corrections >= 0
      and before.weights.axles_kg.size == @truck.axle_groups.size
      and before.empty_weights.axles_kg.size == @truck.axle_groups.size
  }

  // No reading outlasts a change to what's on the truck, and the revision that it had never comes
  // back.
  claim every method {
    if @stacks != old @stacks { @reading is none and @revision > old @revision }
  }
  claim every method { @revision >= old @revision and @truck == old @truck }

Load is Equal

pub fn Load.new(
  take truck: Truck,
  take piles: Piles,
  guessed_density: Density,
  saved: Woods,
) -> Load {
  claim result.reading is none and result.revision == 0 and result.truck == truck
  claim result.corrections == 0 and result.checkpoint is none and not result.may_lack_a_report

  weights = listed_empty_weights(truck)
  stacks = truck.bunks.map(_ => List<Bundle>())
  var woods = List<LoadWood>()
  for pile in piles { start_wood(edit woods, pile, guessed_density, saved) }
  Load { truck, piles, stacks, woods, weights, empty_weights: weights, guessed_density }
}

// Adds a pile's wood, unless an earlier pile is of the same.
fn start_wood(edit woods: List<LoadWood>, pile: Pile, guessed_density: Density, saved: Woods) {
  if woods.any(known => known.id == pile.wood_id) { return }
  density = if pile.wood_id is some(id) {
    wood.named(saved, id).density_kg_m3
  } else {
    guessed_density
  }

  woods.push(LoadWood(pile.wood_id, density))
}

fn listed_empty_weights(truck: Truck) -> Weights {
  Weights(truck.axle_groups.map(group => Int(group.empty_kg)))
}

// Whether this may replace `earlier` at the time `now`. A new revision has no reading, or one that
// has just been made of the same logs. So an old copy of a load can't bring its reading back.
pub fn Load.can_follow(self, earlier: Load, now: Moment) -> Bool {
  if @revision == earlier.revision {
    @stacks == earlier.stacks and @reading == earlier.reading and @weights == earlier.weights
  } else {
    @revision > earlier.revision
      and (@reading is none or (@reading?.at == now and @stacks == earlier.stacks))
  }
}

// ## What's where

pub fn Load.pile(self, name: Str) -> read Pile {
  @piles.first_where(pile => pile.name == name) else panic("a change's pile has been checked")
}

fn Load.wood_index(self, pile_name: Str) -> Size {
  pile = @pile(pile_name)
  @woods.find_where(known => known.id == pile.wood_id) else panic("each pile's wood is started")
}

pub fn Load.bunk_index(self, name: Str) -> Size {
  @truck.bunks.find_where(bunk => bunk.name == name) else panic("a change's bunk has been checked")
}

pub fn Load.bunk(self, name: Str) -> read Bunk { @truck.bunks[@bunk_index(name)] }

pub fn Load.top_of(self, bunk: Str) -> read Bundle? { @stacks[@bunk_index(bunk)].last() }

// Every bundle on the truck, a bunk at a time.
pub fn Load.bundles(self) -> List<Bundle> { @stacks.flat_map(stack => copy stack) }

pub fn Load.is_empty(self) -> Bool { @stacks.all(stack => stack.is_empty()) }

// A pile's count is a guess, so the truck may have more of its logs than that.
pub fn Load.logs_left(self, pile: Pile) -> Int {
  drawn = @sum_over_bundles(bundle => if bundle.pile == pile.name { Int(bundle.logs) } else { 0 })
  max(pile.logs - drawn, 0)
}

pub fn Load.volume_cm3(self) -> Int { @sum_over_bundles(bundle => @volume_of(bundle)) }

// How much of each wood is on the truck.
pub fn Load.volumes_cm3(self) -> List<Int> {
  var volumes_cm3 = List.filled(@woods.size, 0)
  for stack in @stacks {
    for bundle in stack { volumes_cm3[@wood_index(bundle.pile)] += @volume_of(bundle) }
  }

  volumes_cm3
}

// The woods' mean by volume, or with no logs on, the unnamed wood's. Nothing is predicted from it.
pub fn Load.mean_density(self) -> Int {
  if @is_empty() {
    return @woods.first_where(known => known.id is none)?.latest.density else @guessed_density
  }

  @milligrams_at(known => known.latest.density) / @volume_cm3()
}

// What the logs would weigh if each wood had this density.
fn Load.milligrams_at(self, density_of: fn(LoadWood) -> Density) -> Int {
  var total = 0
  for i, cm3 in @volumes_cm3() { total += cm3 * density_of(@woods[i]) }
  total
}

fn Load.volume_of(self, bundle: Bundle) -> Int { bundle.logs * @pile(bundle.pile).log_cm3() }

fn Load.sum_over_bundles(self, amount: fn(Bundle) -> Int) -> Int {
  @stacks.sum(stack => stack.sum(bundle => amount(bundle)))
}

spec fn Load.first_density_of(self, pile: Pile, saved: Woods) -> Density {
  if pile.wood_id is some(id) and saved.get(id) is some(named) {
    named.density_kg_m3
  } else {
    @guessed_density
  }
}

// This changes nothing on the truck, so a reading stays good.
pub fn Load.add_pile(edit self, take pile: Pile, saved: Woods) {
  claim identical(self, Load { ..old self, piles: @piles, woods: @woods })
  claim @woods.size >= old @woods.size and @woods[..old @woods.size] == old @woods
  claim if succeeds { @piles == old @piles + [pile] }
  claim fails == ((old @piles).any(other => other.name == pile.name) or old @piles.size == 20)
  claim if fails { identical(self, old self) }

  claim if succeeds {
    if (old @woods).any(known => known.id == pile.wood_id) {
      @woods == old @woods
    } else {
      @woods == old @woods + [LoadWood(pile.wood_id, @first_density_of(pile, saved))]
    }
  }

  if @piles.any(other => other.name == pile.name) { fail Refusal.pile_exists }
  if @piles.size == wood.max_piles { fail Refusal.too_many_piles }

  start_wood(edit @woods, pile, @guessed_density, saved)

  // allow(slow-guard): it compares 20 names at most.
  @piles.push(pile)
}

// ## Changes

// Whether the logs are there to be picked up, and the record has a place to put them. A pile's
// count is only a guess, so it plays no part.
pub spec fn Load.can_make(self, change: Change) -> Bool {
  match change {
    :add(bundle) => @can_put_in(bundle.bunk) and any pile in @piles { pile.name == bundle.pile }
    :shift(shift) => @can_lift(shift.from, shift.logs) and @can_put_in(shift.to)
    :remove(removal) => @can_lift(removal.from, removal.logs)
  }
}

spec fn Load.can_lift(self, name: Str, logs: Int) -> Bool {
  index = @truck.bunks.find_where(bunk => bunk.name == name) else return false
  @stacks[index].last() is some(top) and logs <= top.logs
}

spec fn Load.can_put_in(self, name: Str) -> Bool {
  @stacks.sum(stack => stack.size) < 500 and any bunk in @truck.bunks { bunk.name == name }
}

// Returns why this change can't have been made. One that's only unwise, such as an overload, isn't
// refused, because the record has to match the truck.
pub fn Load.refusal(self, change: Change) -> Refusal? {
  claim (result is none) == @can_make(change)

  match change {
    :add(bundle) => {
      if not @piles.any(pile => pile.name == bundle.pile) { return :unknown_pile }
      @refusal_to_put(bundle.bunk)
    }
    :shift(shift) => @refusal_to_lift(shift.from, shift.logs) else @refusal_to_put(shift.to)
    :remove(removal) => @refusal_to_lift(removal.from, removal.logs)
  }
}

fn Load.refusal_to_put(self, bunk: Str) -> Refusal? {
  if not @has_bunk(bunk) { return :unknown_bunk }
  if @stacks.sum(stack => Int(stack.size)) >= max_bundles { :too_many_bundles } else { none }
}

fn Load.refusal_to_lift(self, bunk: Str, logs: LogCount) -> Refusal? {
  if not @has_bunk(bunk) { return :unknown_bunk }
  if @top_of(bunk) is some(top) and logs <= top.logs { none } else { :not_enough_logs }
}

fn Load.has_bunk(self, name: Str) -> Bool { @truck.bunks.any(bunk => bunk.name == name) }

// The logs that a change picks up from the truck.
pub fn Load.lifted_by(self, change: Change) -> Bundle? {
  match change {
    :add(_) => none
    :shift(shift) => @top_logs(shift.from, shift.logs)
    :remove(removal) => @top_logs(removal.from, removal.logs)
  }
}

// The logs that a change puts down on the truck.
pub fn Load.placed_by(self, change: Change) -> Bundle? {
  match change {
    :add(bundle) => bundle
    :shift(shift) => {
      Bundle { ..@top_logs(shift.from, shift.logs), bunk: shift.to, thick_ends: shift.thick_ends }
    }
    :remove(_) => none
  }
}

fn Load.top_logs(self, bunk: Str, logs: LogCount) -> Bundle { Bundle { ..@top_bundle(bunk), logs } }

fn Load.top_bundle(self, bunk: Str) -> read Bundle {
  @top_of(bunk) else panic("a change lifts logs that are there")
}

// The estimated density of the logs that a change handles, which is that of their own wood.
pub fn Load.density_of(self, change: Change) -> Density {
  claim (@placed_by(change) else @lifted_by(change)) is some(bundle) and any known in @woods {
    known.id == @pile(bundle.pile).wood_id and known.latest.density == result
  }

  index = match change {
    :add(bundle) => @wood_index(bundle.pile)
    :shift(Shift { from, .. }) | :remove(Removal { from, .. }) =>
      @wood_index(@top_bundle(from).pile)
  }

  @woods[index].latest.density
}

// What the truck would weigh after a change, if the logs that are handled have this density.
pub fn Load.predict(self, change: Change, density: Int) -> Weights {
  claim result.axles_kg.size == @truck.axle_groups.size
  claim result.total_kg
    == @weights.total_kg
      + (if @placed_by(change) is some(bundle) { @weight_of(bundle, density) } else { 0 })
      - (if @lifted_by(change) is some(bundle) { @weight_of(bundle, density) } else { 0 })

  var weights = copy @weights
  if @lifted_by(change) is some(bundle) {
    @add_weight(edit weights, bundle, -@weight_of(bundle, density))
  }

  if @placed_by(change) is some(bundle) {
    @add_weight(edit weights, bundle, @weight_of(bundle, density))
  }

  weights
}

// A density that a change's logs are unlikely to exceed. The margin grows with each correction, or
// a log that's heavier than it looks could be put on and taken off for ever.
pub fn Load.cautious_density(self, change: Change) -> Int {
  claim result * 100 >= @density_of(change) * 110
  claim (result - 1) * 100
    < @density_of(change) * min(110 + 20 * @corrections, 1_110)
    <= result * 100

  margin_percent = 10 + 20 * min(@corrections, 50)
  (@density_of(change) * (100 + margin_percent)).ceil_div(100)
}

// The margin without its growth. A correction is tested for tipping at this density, since logs at
// the grown one could outweigh the group that they're taken off, and then none could be unloaded.
pub fn Load.heavy_density(self, change: Change) -> Int { (@density_of(change) * 110).ceil_div(100) }

pub fn Load.weight_of(self, bundle: Bundle, density: Int) -> Int {
  @pile(bundle.pile).weight_kg(bundle.logs, density)
}

// Adds `kg` at the bundle's center of mass.
fn Load.add_weight(self, edit weights: Weights, bundle: Bundle, kg: Int) {
  proved require weights.axles_kg.size == @truck.axle_groups.size
  claim weights.axles_kg.size == @truck.axle_groups.size
  claim weights.total_kg == old weights.total_kg + kg

  weights.add(kg, @shares_of(bundle, kg))
}

// How the axle groups share a bundle's weight, or its volume.
fn Load.shares_of(self, bundle: Bundle, amount: Int) -> List<Int> {
  claim result.size == @truck.axle_groups.size and result.sum() == amount

  @truck.shares(@bunk(bundle.bunk), @pile(bundle.pile).offset_mm(bundle.thick_ends), amount)
}

// Records a change that the loader made to the load as it was at `revision`. Logs may have moved
// even if their report is refused, so the reading is discarded either way.
pub fn Load.apply(edit self, revision: Int, change: Change, route: Route) {
  claim succeeds == (revision == old @revision and (old self).refusal(change) is none)
  claim @reading is none and @revision == old @revision + 1 and @may_lack_a_report == fails
  claim if succeeds {
    @weights == (old self).predict(change, (old self).density_of(change))
  }

  claim if succeeds {
    @corrections
      == old @corrections
        + (if change is :add(_) or route.allows(@truck, old @weights) { 0 } else { 1 })
  }

  claim if succeeds {
    @checkpoint == (old self).as_checkpoint() and @has_sources_of(old self)
  }

  claim if succeeds {
    @woods == (old @woods).map(known => LoadWood { ..known, basis: known.latest })
  }

  claim if fails {
    identical(self, Load {
      ..old self,
      reading: none,
      revision: @revision,
      may_lack_a_report: true,
      heaviest_past_kg: (old self).heaviest_kg(),
    })
  }

  refusal: Refusal? = if revision == @revision { @refusal(change) } else { :stale_revision }
  if refusal is some(reason) {
    @refuse_report()
    fail reason
  }

  @checkpoint = @as_checkpoint()
  @heaviest_past_kg = 0
  @reading = none
  @revision += 1
  @may_lack_a_report = false

  lifted = @lifted_by(change)
  placed = @placed_by(change)
  if lifted is not none and not route.limits_for(@truck).hold(@weights) { @corrections += 1 }
  predicted = @predict(change, @density_of(change))
  @marks = scale_mark.expecting(@completed_marks(), @weights, predicted)
  @has_changed = true
  for edit known in @woods { known.basis = known.latest }
  @weights = predicted
  if lifted is some(bundle) { lift(edit @stacks[@bunk_index(bundle.bunk)], bundle.logs) }
  if placed is some(bundle) { @stacks[@bunk_index(bundle.bunk)].push(bundle) }
}

// All that a report does if its logs aren't recorded.
pub fn Load.refuse_report(edit self) {
  claim @reading is none and @revision == old @revision + 1 and @may_lack_a_report

  @heaviest_past_kg = @heaviest_kg()
  @reading = none
  @revision += 1
  @may_lack_a_report = true
}

fn lift(edit stack: List<Bundle>, logs: LogCount) {
  top = stack.pop() else panic("a change lifts logs that are there")
  if top.logs > logs { stack.push(Bundle { ..top, logs: top.logs - logs }) }
}

// ## Readings

// Records what the scales showed while the load was at `revision`, and learns from it. The caller
// has to name the revision so that a reading which arrives late can't pass for a new one.
pub fn Load.weigh(edit self, revision: Int, axles_kg: [Kg], now: Moment, saved: Woods) {
  claim succeeds == (revision == old @revision and axles_kg.size == @truck.axle_groups.size)
  claim if succeeds {
    @revision == revision + 1
      and @reading is some(reading)
      and reading.axles_kg == axles_kg.map(kg => Int(kg))
      and reading.at == now
      and @stacks == old @stacks
      and @corrections == old @corrections
      and not @may_lack_a_report
  }

  claim @checkpoint == old @checkpoint and @has_sources_of(old self)
  claim if fails { identical(self, old self) }

  if revision != @revision { fail Refusal.stale_revision }
  if axles_kg.size != @truck.axle_groups.size { fail Refusal.wrong_axles }

  measured = Weights(axles_kg.map(kg => Int(kg)))
  payload_kg = measured.total_kg - @empty_weights.total_kg
  woods = load_wood.learn(@woods, @volumes_cm3(), payload_kg, saved)
  weighings = @weighings_of(measured)
  is_doubtful = @is_lighter_than_its_woods(measured, saved)
    or @has_dropped(measured)
    or not @explains(measured, woods)
    or @has_stuck_scale(weighings, saved)
  @marks = @marks_after(weighings, is_doubtful, saved)
  if not is_doubtful {
    @woods = woods
    @has_changed = false
    if @is_empty() { @empty_weights = measured }
  }

  @heaviest_past_kg = @heaviest_kg()
  @reading = Reading { at: now, axles_kg: measured.axles_kg, is_doubtful }
  @weights = measured
  @revision += 1
  @may_lack_a_report = false
}

// What fuel, mud, snow and the scale itself may add to a group, or take from it.
const slack_kg = 1_500

// Whether the whole truck is lighter than its woods could make it. With enough groups, a shortfall
// could be within the tolerance of each.
fn Load.is_lighter_than_its_woods(self, measured: Weights, saved: Woods) -> Bool {
  least_wood_kg = @milligrams_at(known => known.least_density(saved)) / cm3_per_m3
  not @is_empty() and measured.total_kg < @empty_weights.total_kg + least_wood_kg - slack_kg
}

// The heaviest believable total since the last accepted change, or 0 if there has been none.
fn Load.heaviest_kg(self) -> Int {
  if @reading?.is_doubtful == false {
    max(@heaviest_past_kg, @weights.total_kg)
  } else {
    @heaviest_past_kg
  }
}

// How much lighter the same logs may be when they're weighed again.
const max_drop_kg = 500

fn Load.has_dropped(self, measured: Weights) -> Bool {
  not @is_empty() and measured.total_kg < @heaviest_kg() - max_drop_kg
}

// Logs differ, and don't lie just where they should, so this much may be on the wrong group.
fn misplaced(wood: Int) -> Int { wood / 5 }

// Whether each group weighs roughly what it would with its woods at these densities.
fn Load.explains(self, measured: Weights, woods: [LoadWood]) -> Bool {
  // An empty truck is compared with its listed weights, so that errors can't build up.
  empty = if @is_empty() { listed_empty_weights(@truck) } else { @empty_weights }
  var expected = copy empty
  for bundle in @bundles() {
    density = woods[@wood_index(bundle.pile)].latest.density
    @add_weight(edit expected, bundle, @weight_of(bundle, density))
  }

  tolerance_kg = slack_kg + misplaced(expected.total_kg - empty.total_kg)
  for i, kg in measured.axles_kg {
    if (kg - expected.axles_kg[i]).abs() > tolerance_kg { return false }
  }

  true
}

// A group is sure of its share of each bundle's volume, less what may be misplaced.
fn Load.weighings_of(self, measured: Weights) -> List<Weighing> {
  no_wood = List.filled(@woods.size, 0)
  var weighings =
    measured.axles_kg.map(kg => Weighing { kg, woods_cm3: no_wood, shares_cm3: no_wood })
  for bundle in @bundles() {
    (cm3, wood_index) = (@volume_of(bundle), @wood_index(bundle.pile))
    for i, share in @shares_of(bundle, cm3) {
      weighings[i].woods_cm3[wood_index] += share.sign() * max(share.abs() - misplaced(cm3), 0)
      weighings[i].shares_cm3[wood_index] += share
    }
  }

  weighings
}

fn Load.densities(self, saved: Woods) -> List<WoodDensities> {
  @woods.map(known => {
    WoodDensities { least: known.least_density(saved), estimate: known.latest.density }
  })
}

fn Load.has_stuck_scale(self, next: [Weighing], saved: Woods) -> Bool {
  densities = @densities(saved)
  any i, mark in @marks { mark.contradicts(next[i], densities) }
}

fn Load.marks_after(self, next: [Weighing], is_doubtful: Bool, saved: Woods) -> List<ScaleMark> {
  densities = @densities(saved)
  List.filled_by(next.size, i => {
    mark = @marks.get(i) else ScaleMark(@empty_weights.axles_kg[i])
    if is_doubtful { return mark.doubted_at(next[i].kg) }
    mark.followed_by(next[i], densities, is_after_change: @has_changed)
  })
}
