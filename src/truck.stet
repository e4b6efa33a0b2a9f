// A truck's geometry, and how a weight on it is shared among its axle groups.
//
// A truck is a chain of vehicles, each of which rests on two supports. The rear one is always an
// axle group. The front one is another group, or for a semi-trailer, a hitch on the vehicle ahead.
import json { Json }
import ./units { Kg, LogLengthMm, Name, PositionMm, are_distinct }
import ./weights { Weights }

pub type AxleKind = steer | single | tandem | tridem

pub data AxleGroup is Json {
  name: Name,
  kind: AxleKind,
  at_mm: PositionMm,
  hitch_mm: PositionMm? = none,  // Only a semi-trailer's group has this.
  empty_kg: Kg,
  max_kg: Kg,
  min_kg: Kg? = none,
}
  where empty_kg < max_kg, "empty_kg must be under max_kg",
    (min_kg else empty_kg) <= empty_kg, "min_kg can't be over empty_kg"

pub type BunkSideMm = Int where 100 <= it <= 10_000

// The space between a set of stakes, which holds one stack of logs.
pub data Bunk is Json {
  name: Name,
  rear_axles: Name,  // The rear axle group of the vehicle that it's on.
  center_mm: PositionMm,
  width_mm: BunkSideMm,
  height_mm: BunkSideMm,
  min_log_mm: LogLengthMm,
  max_log_mm: LogLengthMm,
} where min_log_mm <= max_log_mm, "min_log_mm can't be over max_log_mm"

pub type AxleGroups = List<AxleGroup>
  where 2 <= it.size <= 8, "must have 2 to 8 groups",
    are_distinct(it.map(group => group.name)), "must have different names",
    is_in_order(it), "must go from front to rear, at least 1000 mm apart",
    forms_vehicles(it), "must make vehicles that each have two groups, or a hitch and one group",
    are_hitches_carried(it), "must have each hitch on the vehicle ahead"

pub type Bunks = List<Bunk>
  where 1 <= it.size <= 8, "must have 1 to 8 bunks",
    are_distinct(it.map(bunk => bunk.name)), "must have different names"

pub data Truck is Json { name: Name, max_total_kg: Kg, axle_groups: AxleGroups, bunks: Bunks }
  where bunks.all(bunk => is_carried(axle_groups, bunk)),
    "each bunk must name its vehicle's rear axle group, and lie on that vehicle"

// ## Which geometry makes sense

const min_span_mm = 1_000

fn is_in_order(groups: [AxleGroup]) -> Bool {
  every i in 1..groups.size { groups[i].at_mm - groups[i - 1].at_mm >= min_span_mm }
}

// Where a vehicle's two supports are.
data Span { front_mm: PositionMm, rear_mm: PositionMm }

// The vehicle whose rear support is this group, or none if the group is a front support.
fn vehicle_ending_at(groups: [AxleGroup], rear: Int) -> Span? {
  group = try groups.get(rear)
  if group.hitch_mm is some(hitch_mm) { return Span { front_mm: hitch_mm, rear_mm: group.at_mm } }

  // The groups without a hitch come in pairs.
  if groups[..rear].count(ahead => ahead.hitch_mm is none) % 2 == 0 { return none }
  Span { front_mm: groups[rear - 1].at_mm, rear_mm: group.at_mm }
}

fn forms_vehicles(groups: [AxleGroup]) -> Bool {
  every i in 0..groups.size {
    vehicle_ending_at(groups, i) is not none
      or (i + 1 < groups.size and groups[i + 1].hitch_mm is none)
  }
}

// A vehicle can overhang each of its supports by half the distance between them.
fn Span.reaches(self, at_mm: PositionMm) -> Bool {
  overhang_mm = (@rear_mm - @front_mm) / 2
  @front_mm - overhang_mm <= at_mm <= @rear_mm + overhang_mm
}

fn are_hitches_carried(groups: [AxleGroup]) -> Bool {
  for i, group in groups {
    hitch_mm = group.hitch_mm else continue
    ahead = vehicle_ending_at(groups, i - 1) else return false
    if not ahead.reaches(hitch_mm) or group.at_mm - hitch_mm < min_span_mm { return false }
  }

  true
}

fn is_carried(groups: [AxleGroup], bunk: Bunk) -> Bool {
  rear = groups.find_where(group => group.name == bunk.rear_axles) else return false
  vehicle_ending_at(groups, rear) is some(vehicle) and vehicle.reaches(bunk.center_mm)
}

// ## Least weights

// Whether this is under the group's least weight.
pub spec fn AxleGroup.is_light_at(self, kg: Int) -> Bool {
  if @min_kg is some(min_kg) { return kg < min_kg }
  if @kind is :steer { 2 * kg < @empty_kg } else { kg <= 0 }
}

pub spec fn Truck.has_no_light_group(self, weights: Weights) -> Bool {
  weights.axles_kg.size == @axle_groups.size
    and every i, group in @axle_groups { not group.is_light_at(weights.axles_kg[i]) }
}

pub spec fn Truck.is_first_light_group(self, weights: Weights, at: Int) -> Bool {
  weights.axles_kg.size == @axle_groups.size
    and 0 <= at < @axle_groups.size
    and @axle_groups[at].is_light_at(weights.axles_kg[at])
    and every i in 0..at { not @axle_groups[i].is_light_at(weights.axles_kg[i]) }
}

// Whether each group that goes down from `before` to `after` still has its least weight.
pub spec fn Truck.allows_what_falls(self, before: Weights, after: Weights) -> Bool {
  before.axles_kg.size == @axle_groups.size
    and after.axles_kg.size == @axle_groups.size
    and every i, group in @axle_groups {
      after.axles_kg[i] >= before.axles_kg[i] or not group.is_light_at(after.axles_kg[i])
    }
}

pub fn AxleGroup.least_kg(self) -> Int {
  claim every kg: Int { (kg < result) == @is_light_at(kg) }

  @min_kg else if @kind is :steer { @empty_kg.ceil_div(2) } else { 1 }
}

// The position of the frontmost group that's under its least weight.
pub fn Truck.find_light_group(self, weights: Weights) -> Size? {
  require weights.axles_kg.size == @axle_groups.size
  claim (result is none) == @has_no_light_group(weights)
  claim if result is some(at) { @is_first_light_group(weights, at) }

  for i, group in @axle_groups {
    if weights.axles_kg[i] < group.least_kg() { return i }
  }

  none
}

pub fn Truck.keeps_least_weights(self, before: Weights, after: Weights) -> Bool {
  require before.axles_kg.size == @axle_groups.size and after.axles_kg.size == @axle_groups.size
  claim result == @allows_what_falls(before, after)

  every i, group in @axle_groups {
    after.axles_kg[i] >= min(before.axles_kg[i], group.least_kg())
  }
}

// ## The lever rule

// What each axle group gains when `kg` is put in a bunk, centered `offset_mm` behind its middle. A
// share is negative if the weight overhangs the other support, and so lifts that group.
pub fn Truck.shares(self, bunk: Bunk, offset_mm: Int, kg: Int) -> List<Int> {
  claim result.size == @axle_groups.size
  claim result.sum() == kg

  var shares = List.filled(@axle_groups.size, 0), left_kg = kg, at_mm = bunk.center_mm + offset_mm
  var rear = @axle_groups.find_where(group => group.name == bunk.rear_axles)
    else panic("a bunk is on one of its truck's vehicles")

  loop {
    invariant shares.sum() + left_kg == kg

    vehicle = vehicle_ending_at(@axle_groups, rear) else panic("bunks and hitches are on vehicles")

    // Only the rear's share is rounded. The front gets all the rest, so no kilogram is lost.
    rear_kg = vehicle.rear_share(left_kg, at_mm)
    shares[rear] += rear_kg
    left_kg -= rear_kg
    if @axle_groups[rear].hitch_mm is none {
      shares[rear - 1] += left_kg
      return shares
    }

    at_mm = vehicle.front_mm
    rear -= 1
  }
}

fn Span.rear_share(self, kg: Int, at_mm: Int) -> Int {
  kg.mul_div(at_mm - @front_mm, @rear_mm - @front_mm, :half_even)
    else panic("a vehicle's supports are apart")
}
