// A truck as it really is, for the tests to load and weigh. It keeps its own record of every log,
// and does its own physics in floating point, so it shares no arithmetic with the service.
import math
import random
import ./load { Change }
import ./truck { Truck }
import ./units { Kg }
import ./wood { Facing, Pile }

// How far things may be from what the service was told, either way.
pub data Scatter {
  size: F64 = 0.0,      // This share of each log's length and girth.
  density: F64 = 0.0,   // This share of each log's density.
  place_mm: F64 = 0.0,  // Along the bunk, for each bundle.
  scale_kg: F64 = 0.0,  // For each group, in each reading.
  scale_step_kg: Int = 1,
}

// `lean_mm` is how far its center of mass is from its middle, toward the thick end.
data Log { kg: F64, lean_mm: F64 }

data LoadedLog { log: Log, bunk: Text, at_mm: F64 }

pub type RealTruck {
  truck: Truck,
  piles: List<Pile>,
  densities: List<Int>,  // One for each pile.
  scatter: Scatter,
  rng: random.Rng,
  loaded: List<LoadedLog> = [],     // In the order that they went on.
  stuck_kg: Map<Int, F64> = Map(),  // What each stuck scale shows, by its group's position.
}

pub fn RealTruck.new(
  truck: Truck,
  piles: [Pile],
  densities: [Int],
  scatter: Scatter = Scatter {},
  seed: Int = 0,
) -> RealTruck {
  RealTruck { truck, piles, densities, scatter, rng: random.new(seed) }
}

fn RealTruck.within(edit self, most: F64) -> F64 { most * (2.0 * @rng.float() - 1.0) }

fn RealTruck.draw(edit self, pile_name: Str) -> Log {
  index = @piles.find_where(pile => pile.name == pile_name) else panic("there's no such pile")
  pile = @piles[index]
  length_m = F64(pile.length_mm) / 1_000.0 * (1.0 + @within(@scatter.size))
  girth = 1.0 + @within(@scatter.size)
  thick_m = F64(pile.thick_end_mm) / 1_000.0 * girth
  thin_m = F64(pile.thin_end_mm) / 1_000.0 * girth

  // Simpson's rule is exact for the volume of a straight taper, and for its moment.
  (thick_m2, middle_m2, thin_m2) = (disk(thick_m), disk((thick_m + thin_m) / 2.0), disk(thin_m))
  m3 = length_m / 6.0 * (thick_m2 + 4.0 * middle_m2 + thin_m2)
  moment = length_m / 6.0 * (thick_m2 - thin_m2) * length_m / 2.0
  density = F64(@densities[index]) * (1.0 + @within(@scatter.density))
  Log { kg: m3 * density, lean_mm: moment / m3 * 1_000.0 }
}

fn disk(diameter: F64) -> F64 { math.pi * diameter * diameter / 4.0 }

fn RealTruck.lift(edit self, bunk: Str, count: Size) -> List<Log> {
  var logs = List<Log>()
  for _ in 0..count {
    top = @loaded.find_last_where(loaded => loaded.bunk == bunk) else panic("the bunk is empty")
    logs.push(@loaded.remove(top).log)
  }

  logs
}

fn RealTruck.put(edit self, logs: [Log], bunk_name: Str, thick_ends: Facing) {
  bunk = @truck.bunks.first_where(bunk => bunk.name == bunk_name) else panic("there's no such bunk")
  middle_mm = F64(bunk.center_mm) + @within(@scatter.place_mm)
  for log in logs {
    at_mm = if thick_ends is :front { middle_mm - log.lean_mm } else { middle_mm + log.lean_mm }
    @loaded.push(LoadedLog { log, bunk: bunk_name, at_mm })
  }
}

pub fn RealTruck.make(edit self, change: Change) {
  match change {
    :add(bundle) => {
      var logs = List<Log>()
      for _ in 0..bundle.logs { logs.push(@draw(bundle.pile)) }
      @put(logs, bundle.bunk, bundle.thick_ends)
    }
    :shift(shift) => {
      logs = @lift(shift.from, shift.logs)
      @put(logs, shift.to, shift.thick_ends)
    }
    :remove(removal) => _ = @lift(removal.from, removal.logs)
  }
}

// Balances one vehicle at a time, from the rear, by taking moments about its rear axles.
pub fn RealTruck.axles_kg(self) -> List<F64> {
  groups = @truck.axle_groups
  var axles_kg = groups.map(group => F64(group.empty_kg))
  var rear = groups.size - 1, hitch_kg = 0.0, hitch_mm = 0.0
  while rear > 0 {
    group = groups[rear]
    rear_mm = F64(group.at_mm)
    var carried_kg = hitch_kg, moment = hitch_kg * (rear_mm - hitch_mm)
    for loaded in @loaded {
      if @truck.bunks.any(bunk => bunk.name == loaded.bunk and bunk.rear_axles == group.name) {
        carried_kg += loaded.log.kg
        moment += loaded.log.kg * (rear_mm - loaded.at_mm)
      }
    }

    front_mm = F64(group.hitch_mm else groups[rear - 1].at_mm)
    front_kg = moment / (rear_mm - front_mm)
    axles_kg[rear] += carried_kg - front_kg
    if group.hitch_mm is none {
      axles_kg[rear - 1] += front_kg
      (rear, hitch_kg) = (rear - 2, 0.0)
    } else {
      (rear, hitch_kg, hitch_mm) = (rear - 1, front_kg, front_mm)
    }
  }

  axles_kg
}

// From now on this group's scale stays where it is, apart from its usual wobble.
pub fn RealTruck.stick_scale(edit self, group: Int) { @stuck_kg[group] = @axles_kg()[group] }

pub fn RealTruck.read_scales(edit self) -> List<Kg> {
  step_kg = F64(@scatter.scale_step_kg)
  var shown = List<Kg>()
  for group, real_kg in @axles_kg() {
    kg = @stuck_kg.get(group) else real_kg
    rounded_kg = ((kg + @within(@scatter.scale_kg)) / step_kg).round() * step_kg
    shown.push(rounded_kg.to_int(1, 500_000) else panic("the truck has tipped over"))
  }

  shown
}

pub fn RealTruck.count_logs(self) -> Int { @loaded.size }
