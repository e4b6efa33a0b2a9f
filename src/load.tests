import random
import ./real_truck { RealTruck }
import ./samples { cylinders, drawbar, highway_route, semi, spruce }
import ./truck { AxleGroup }
import ./units { PositionMm }

fn empty_semi() -> Load { Load(semi(), [cylinders(), spruce()], 1_000) }

fn add(pile: Name, logs: LogCount, bunk: Name, thick_ends: Facing = :front) -> Change {
  :add(Bundle { pile, logs, bunk, thick_ends })
}

fn Load.make(edit self, change: Change) { @apply(@revision, change, highway_route()) }

test "the estimate follows logs as they're added, shifted and removed" {
  var load = empty_semi()
  expect load.weights == Weights([5_000, 4_500, 4_500])

  load.make(add("cylinders", 4, "middle"))
  expect load.weights == Weights([5_160, 5_940, 6_900])

  load.make(:shift(Shift { from: "middle", logs: 2, to: "front", thick_ends: :rear }))
  expect load.weights == Weights([5_250, 6_750, 6_000])
  expect load.bundles().map(bundle => (bundle.bunk[..], Int(bundle.logs)))
    == [("front", 2), ("middle", 2)]

  load.make(:remove(Removal { from: "middle", logs: 2 }))
  expect load.weights == Weights([5_170, 6_030, 4_800])
  expect load.top_of("middle") is none and load.logs_left(cylinders()) == 58
}

test "thick ends to the rear put more weight on the trailer" {
  load = empty_semi()
  forward = load.predict(add("spruce", 8, "middle", :front), 1_000)
  rearward = load.predict(add("spruce", 8, "middle", :rear), 1_000)
  expect forward.total_kg == rearward.total_kg

  // 2,390 kg moves by 370 mm, between supports that are 10 m apart.
  expect rearward.axles_kg[2] - forward.axles_kg[2] == 88
}

test "a change that can't have been made is refused" {
  var load = empty_semi()
  load.make(add("cylinders", 58, "front"))
  load.make(add("spruce", 2, "front"))

  expect load.make(add("oak", 1, "front")) fails :unknown_pile
  expect load.make(add("spruce", 1, "roof")) fails :unknown_bunk
  expect load.make(:remove(Removal { from: "front", logs: 3 })) fails :not_enough_logs
  expect load.make(:remove(Removal { from: "rear", logs: 1 })) fails :not_enough_logs
  expect load.make(:shift(Shift {
    from: "front",
    logs: 1,
    to: "roof",
    thick_ends: :rear,
  })) fails :unknown_bunk

  expect load.apply(
    load.revision + each(-1, 1),
    add("spruce", 1, "rear"),
    highway_route(),
  ) fails :stale_revision
}

test "a load has at most 500 bundles" {
  var load = Load(semi(), [Pile { ..spruce(), logs: 501 }], 1_000)
  for _ in 0..500 { load.make(add("spruce", 1, "front")) }
  expect load.make(add("spruce", 1, "front")) fails :too_many_bundles
}

fn Load.read_scales(edit self, axles_kg: [Kg]) { @weigh(@revision, axles_kg, Moment.epoch()) }

test "the density is learned from the scales, above what the truck weighed empty" {
  var load = empty_semi()
  load.read_scales([5_100, 4_700, 4_700])
  expect load.density == 1_000 and load.empty_weights.total_kg == 14_500

  // The wood really weighs 700 kg a cubic meter.
  load.make(add("cylinders", 2, "middle"))
  load.read_scales([5_156, 5_204, 5_540])
  expect load.density == 760

  load.make(add("cylinders", 18, "middle"))
  expect load.weights.total_kg == 15_900 + 13_677  // That's 17.996 cubic meters at 760.
  load.read_scales([5_660, 9_740, 13_100])
  expect load.density == 707 and load.weights == Weights([5_660, 9_740, 13_100])
}

test "a reading is refused if a change or another reading has come since it was taken" {
  var load = empty_semi()
  load.make(add("cylinders", 2, "middle"))
  expect load.weigh(0, [5_000, 4_500, 4_500], Moment.epoch()) fails :stale_revision

  load.read_scales([5_080, 5_220, 5_700])
  expect load.weigh(1, [5_080, 5_220, 5_000], Moment.epoch()) fails :stale_revision
  expect load.read_scales([5_080, 5_220]) fails :wrong_axles
}

fn is_doubted(logs: Int, axles_kg: [Kg]) -> Bool {
  var load = empty_semi()
  if LogCount.of(logs) is some(count) { load.make(add("cylinders", count, "middle")) }
  load.read_scales(axles_kg)
  is_doubtful = load.reading?.is_doubtful == true
  if is_doubtful {
    expect load.density == 1_000 and load.empty_weights.total_kg == 14_000
  }

  is_doubtful
}

test is_doubted {
  0, [5_000, 6_000, 4_500]    => false
  0, [5_000, 6_001, 4_500]    => true  // A bundle wasn't reported.
  0, [5_000, 4_500, 1]        => true
  0, [4_000, 3_500, 3_500]    => false
  10, [5_000, 4_500, 4_999]   => false  // The lightest wood would weigh 1,999 kg.
  10, [5_000, 4_500, 4_998]   => true
  30, [6_200, 15_300, 22_500] => false
  30, [6_200, 17_300, 20_500] => false  // The logs are a little forward.
  30, [6_200, 15_300, 4_500]  => true   // The trailer's sensor is stuck.
  30, [5_000, 4_500, 4_500]   => true   // All of them are.
  10, [6_200, 15_300, 22_500] => true   // No wood is that heavy.
}

test "a full truck's first reading is doubted if it shows an empty one" {
  var load = Load(drawbar(), [cylinders()], 1_000)
  for bunk in drawbar().bunks { load.make(add("cylinders", 15, bunk.name)) }
  load.read_scales([5_200, 6_000, 2_500, 2_500])
  expect load.reading?.is_doubtful == true
}

// Reads the scales with only the trailer's changed, and says whether that's believed.
fn Load.believes(edit self, trailer_kg: Kg) -> Bool {
  @read_scales([5_000, 4_500, trailer_kg])
  @reading?.is_doubtful == false
}

test "a scale has to move the way that the logs did, by more than 50 kg" {
  var load = empty_semi()
  expect load.believes(4_500)
  load.make(add("cylinders", 1, "rear"))
  for trailer_kg in [4_500, 4_550, 4_000] { expect not load.believes(trailer_kg) }
  expect load.density == 1_000 and load.believes(4_551)

  // A reading can be corrected either way while the logs stay as they are.
  expect load.believes(5_600) and load.believes(5_500)
  load.make(:remove(Removal { from: "rear", logs: 1 }))
  expect not load.believes(5_550) and load.believes(5_549)
}

test "the scales may show each bundle before it's reported" {
  var load = empty_semi()
  load.make(add("cylinders", 1, "rear"))
  expect load.believes(5_550)
  for trailer_kg in [6_600, 7_650, 8_700] {
    expect load.believes(trailer_kg)
    load.make(add("cylinders", 1, "rear"))
    expect load.believes(trailer_kg)
  }

  load.make(add("cylinders", 1, "rear"))
  expect not load.believes(8_700)
}

// Each of these logs is sure to put 0.25 m³ on the trailer.
test "logs that are each too small to show add up" {
  var load = empty_semi()
  expect load.believes(4_500)
  for logs in 1..=3 {
    load.make(add("spruce", 1, "rear"))
    expect load.believes(4_500 + 15 * logs) == (logs < 3)
  }
}

test "after a wrong reading has been believed, undoing the next change clears the doubt" {
  var load = empty_semi()
  expect load.believes(5_900)  // The grapple is resting on the trailer.
  load.make(add("cylinders", 1, "rear"))
  expect not load.believes(5_550)
  load.make(:remove(Removal { from: "rear", logs: 1 }))
  expect load.believes(4_500)
  load.make(add("cylinders", 1, "rear"))
  expect load.believes(5_550)
}

test "a group that takes under a fifth of the wood needn't show it" {
  var load = empty_semi()
  load.read_scales([5_000, 4_500, 4_500])
  load.make(add("cylinders", 15, "front"))
  load.read_scales([5_000, 17_250, 6_750])  // The hitch is really right over the drive axles.
  expect load.reading?.is_doubtful == false
}

test "the margin on a proposal is rounded up" {
  expect Load(semi(), [spruce()], 273).cautious_density() == 301
}

// One to four vehicles, each a semi-trailer or on its own two groups, with a bunk on each. Bunks
// and hitches go to the ends of their overhangs.
fn any_truck(edit rng: random.Rng) -> Truck {
  var groups = List<AxleGroup>(), bunks = List<Bunk>(), front_mm = 0, rear_mm = 3_000
  for vehicle in 0..rng.between(1, 4) {
    is_semi = vehicle > 0 and rng.chance(0.6)
    if is_semi {
      front_mm = somewhere_on(edit rng, front_mm, rear_mm)
    } else {
      front_mm = rear_mm + 1_000
      groups.push(group_at("front {vehicle}", front_mm, none))
    }

    rear_mm = max(front_mm, rear_mm) + rng.between(3_000, 7_000)
    name: Name = "rear {vehicle}"
    groups.push(group_at(name, rear_mm, if is_semi { front_mm } else { none }))
    center_mm = somewhere_on(edit rng, front_mm, rear_mm)
    bunks.push(Bunk { ..semi().bunks[0], name, rear_axles: name, center_mm })
  }

  Truck { name: "any", max_total_kg: 500_000, axle_groups: groups, bunks }
}

fn somewhere_on(edit rng: random.Rng, front_mm: Int, rear_mm: Int) -> PositionMm {
  overhang_mm = (rear_mm - front_mm) / 2
  rng.between(max(front_mm - overhang_mm, 0), rear_mm + overhang_mm)
}

fn group_at(name: Name, at_mm: PositionMm, hitch_mm: PositionMm?) -> AxleGroup {
  AxleGroup { name, kind: :tandem, at_mm, hitch_mm, empty_kg: 5_000, max_kg: 500_000 }
}

fn any_change(edit rng: random.Rng, load: Load) -> Change {
  bunks = load.truck.bunks
  (from, to) = (bunks[rng.below(bunks.size)].name, bunks[rng.below(bunks.size)].name)
  thick_ends = Facing.all[rng.below(2)]
  if load.top_of(from) is some(top) and rng.chance(0.5) {
    logs = rng.between(1, top.logs)
    if rng.chance(0.3) { return :remove(Removal { from, logs }) }
    return :shift(Shift { from, logs, to, thick_ends })
  }

  add(load.piles[rng.below(2)].name, rng.between(1, 3), to, thick_ends)
}

test "on a truck of any shape, each change is predicted to do what it really does" (
  seed: u32,
  density: Density,
) {
  var rng = random.new(seed)
  truck = any_truck(edit rng)
  var load = Load(truck, [cylinders(), spruce()], density)
  var real = RealTruck(truck, load.piles, [density, density])
  for _ in 0..20 {
    change = any_change(edit rng, load)
    predicted = load.predict(change, density)
    real_before = real.axles_kg()
    real.make(change)

    // A bundle is rounded to a kilogram at each vehicle, and a chain of overhangs can triple that.
    for i, real_kg in real.axles_kg() {
      predicted_kg = predicted.axles_kg[i] - load.weights.axles_kg[i]
      expect (F64(predicted_kg) - (real_kg - real_before[i])).abs() <= 8.0
    }

    load.make(change)
  }
}

type HalfTheLightest = Int where 0 <= it <= 100

test "on a truck of any shape, scales that miss most of a large load are doubted" (
  seed: u32,
  shown_density: HalfTheLightest,
) {
  var rng = random.new(seed)
  truck = any_truck(edit rng)
  var load = Load(truck, [cylinders(), spruce()], 1_000)
  var scales = RealTruck(truck, load.piles, [shown_density, shown_density])
  while load.volume_cm3() < 16 * cm3_per_m3 {
    change = any_change(edit rng, load)
    load.make(change)
    scales.make(change)
  }

  load.read_scales(scales.read_scales())
  expect load.reading?.is_doubtful == true
}

// ## Several readings of the same logs

test "an empty truck's reading may be corrected by any amount" {
  var load = empty_semi()
  expect load.believes(5_900) and load.believes(4_500)
  expect load.empty_weights.total_kg == 14_000
}

type TrailerKg = Int where 19_500 <= it <= 21_000

// A wild reading is one that no wood could explain.
type Event = weigh(TrailerKg) | weigh_wildly | misreport | add_pile | turn_a_log

type Events = List<Event> where it.size <= 15

test "a reading is doubted just if it's over 500 kg under one that was believed of the same logs" (
  events: Events,
) {
  var load = empty_semi(), believed_kg = List<Int>()
  load.make(add("cylinders", 27, "middle"))
  for number, event in events {
    match event {
      :weigh(trailer_kg) => {
        load.read_scales([6_000, 14_000, trailer_kg])
        is_far_lighter = believed_kg.any(kg => kg - trailer_kg > 500)
        expect load.reading?.is_doubtful == is_far_lighter
        if not is_far_lighter { believed_kg.push(trailer_kg) }
      }
      :weigh_wildly => load.read_scales([6_000, 14_000, 90_000])
      :misreport => expect load.make(add("oak", 1, "middle")) fails :unknown_pile
      :add_pile => load.add_pile(Pile { ..spruce(), name: "{number}" })
      :turn_a_log => {
        load.make(:shift(Shift { from: "middle", logs: 1, to: "middle", thick_ends: :rear }))
        believed_kg.clear()
      }
    }
  }
}
