import random
import ./load_steps { add, load_of, make, read_scales, take_back }
import ./real_truck { RealTruck }
import ./samples { cylinders, drawbar, highway_route, semi, spruce, spruce_sized }
import ./truck { AxleGroup }
import ./units { PositionMm }

fn empty_semi() -> Load { load_of(semi(), [cylinders(), spruce()], 1_000) }

test "the estimate follows logs as they're added, shifted and removed" {
  var load = empty_semi()
  expect load.weights == Weights([5_000, 4_500, 4_500])

  make(edit load, add("cylinders", 4, "middle"))
  expect load.weights == Weights([5_160, 5_940, 6_900])

  make(edit load, :shift(Shift { from: "middle", logs: 2, to: "front", thick_ends: :rear }))
  expect load.weights == Weights([5_250, 6_750, 6_000])
  expect load.bundles().map(bundle => (bundle.bunk[..], Int(bundle.logs)))
    == [("front", 2), ("middle", 2)]

  make(edit load, :remove(Removal { from: "middle", logs: 2 }))
  expect load.weights == Weights([5_170, 6_030, 4_800])
  expect load.top_of("middle") is none and load.logs_left(cylinders()) == 58
}

test "thick ends to the rear put more weight on the trailer" {
  load = empty_semi()
  forward = load.predict(add("spruce", 8, "middle", :front), 1_000)
  rearward = load.predict(add("spruce", 8, "middle", :rear), 1_000)
  expect forward.total_kg == rearward.total_kg

  // 2,390 kg moves by 370 mm, between supports that are 10 m apart.
  expect rearward.axles_kg[2] - forward.axles_kg[2] == 88
}

test "a change that can't have been made is refused" {
  var load = empty_semi()
  make(edit load, add("cylinders", 58, "front"))
  make(edit load, add("spruce", 2, "front"))

  expect make(edit load, add("oak", 1, "front")) fails :unknown_pile
  expect make(edit load, add("spruce", 1, "roof")) fails :unknown_bunk
  expect make(edit load, :remove(Removal { from: "front", logs: 3 })) fails :not_enough_logs
  expect make(edit load, :remove(Removal { from: "rear", logs: 1 })) fails :not_enough_logs
  expect make(edit load, :shift(Shift {
    from: "front",
    logs: 1,
    to: "roof",
    thick_ends: :rear,
  })) fails :unknown_bunk

  expect load.apply(
    load.revision + each(-1, 1),
    add("spruce", 1, "rear"),
    highway_route(),
  ) fails :stale_revision
}

test "a load has at most 500 bundles" {
  var load = load_of(semi(), [Pile { ..spruce(), logs: 501 }], 1_000)
  for _ in 0..500 { make(edit load, add("spruce", 1, "front")) }
  expect make(edit load, add("spruce", 1, "front")) fails :too_many_bundles
}

test "the density is learned from the scales, above what the truck weighed empty" {
  var load = empty_semi()
  read_scales(edit load, [5_100, 4_700, 4_700])
  expect load.mean_density() == 1_000 and load.empty_weights.total_kg == 14_500

  // The wood really weighs 700 kg a cubic meter.
  make(edit load, add("cylinders", 2, "middle"))
  read_scales(edit load, [5_156, 5_204, 5_540])
  expect load.mean_density() == 760

  make(edit load, add("cylinders", 18, "middle"))
  expect load.weights.total_kg == 15_900 + 13_677  // That's 17.996 cubic meters at 760.
  read_scales(edit load, [5_660, 9_740, 13_100])
  expect load.mean_density() == 707 and load.weights == Weights([5_660, 9_740, 13_100])
}

test "a reading is refused if a change or another reading has come since it was taken" {
  var load = empty_semi()
  make(edit load, add("cylinders", 2, "middle"))
  expect load.weigh(0, [5_000, 4_500, 4_500], Moment.epoch(), samples.woods()) fails :stale_revision

  read_scales(edit load, [5_080, 5_220, 5_700])
  expect load.weigh(1, [5_080, 5_220, 5_000], Moment.epoch(), samples.woods()) fails :stale_revision
  expect read_scales(edit load, [5_080, 5_220]) fails :wrong_axles
}

fn is_doubted(logs: Int, axles_kg: [Kg]) -> Bool {
  var load = empty_semi()
  if LogCount.of(logs) is some(count) { make(edit load, add("cylinders", count, "middle")) }
  read_scales(edit load, axles_kg)
  is_doubtful = load.reading?.is_doubtful == true
  if is_doubtful {
    expect load.mean_density() == 1_000 and load.empty_weights.total_kg == 14_000
  }

  is_doubtful
}

test is_doubted {
  0, [5_000, 6_000, 4_500]    => false
  0, [5_000, 6_001, 4_500]    => true  // A bundle wasn't reported.
  0, [5_000, 4_500, 1]        => true
  0, [4_000, 3_500, 3_500]    => false
  10, [5_000, 4_500, 4_999]   => false  // The lightest wood would weigh 1,999 kg.
  10, [5_000, 4_500, 4_998]   => true
  30, [6_200, 15_300, 22_500] => false
  30, [6_200, 17_300, 20_500] => false  // The logs are a little forward.
  30, [6_200, 15_300, 4_500]  => true   // The trailer's sensor is stuck.
  30, [5_000, 4_500, 4_500]   => true   // All of them are.
  10, [6_200, 15_300, 22_500] => true   // No wood is that heavy.
}

test "a full truck's first reading is doubted if it shows an empty one" {
  var load = load_of(drawbar(), [cylinders()], 1_000)
  for bunk in drawbar().bunks { make(edit load, add("cylinders", 15, bunk.name)) }
  read_scales(edit load, [5_200, 6_000, 2_500, 2_500])
  expect load.reading?.is_doubtful == true
}

// Reads the scales with only the trailer's changed, and says whether that's believed.
fn Load.believes(edit self, trailer_kg: Kg) -> Bool {
  read_scales(edit self, [5_000, 4_500, trailer_kg])
  @reading?.is_doubtful == false
}

test "a scale has to move the way that the logs did, by more than 50 kg" {
  var load = empty_semi()
  expect load.believes(4_500)
  make(edit load, add("cylinders", 1, "rear"))
  for trailer_kg in [4_500, 4_550, 4_000] { expect not load.believes(trailer_kg) }
  expect load.mean_density() == 1_000 and load.believes(4_551)

  // A reading can be corrected either way while the logs stay as they are.
  expect load.believes(5_600) and load.believes(5_500)
  make(edit load, :remove(Removal { from: "rear", logs: 1 }))
  expect not load.believes(5_550) and not load.believes(5_450) and load.believes(5_449)
}

test "the scales may show each bundle before it's reported" {
  var load = empty_semi()
  make(edit load, add("cylinders", 1, "rear"))
  expect load.believes(5_550)
  for trailer_kg in [6_600, 7_650, 8_700] {
    expect load.believes(trailer_kg)
    make(edit load, add("cylinders", 1, "rear"))
    expect load.believes(trailer_kg)
  }

  make(edit load, add("cylinders", 1, "rear"))
  expect not load.believes(8_700)
}

// The lightest wood would put 209 kg on the trailer, and four fifths of that is 167.2.
test "a movement before a report passes for its logs if the lightest wood could have made it" {
  (moved_kg, is_believed) = each((167, false), (168, true))
  var load = empty_semi()
  expect load.believes(4_500) and load.believes(4_500 + moved_kg)
  make(edit load, add("cylinders", 1, "rear"))
  expect load.believes(4_500 + moved_kg) == is_believed
}

test "a movement before a report doesn't pass for logs of a wood that's heavier at its lightest" {
  (wood_id, is_stuck) = each(("pine", false), ("birch", true))
  var load = load_of(semi(), [spruce_sized(wood_id)], 1_000)
  for trailer_kg in [4_500, 5_300] { read_scales(edit load, [5_000, 4_500, trailer_kg]) }

  make(edit load, add(wood_id, 6, "rear"))
  expect load.takes_for_stuck([5_000, 4_500, 5_300]) == is_stuck
}

test "a movement the wrong way doesn't pass for the first of several small logs" {
  var load = empty_semi()
  expect load.believes(4_500) and load.believes(4_440)
  for logs in 1..=3 {
    make(edit load, add("spruce", 1, "rear"))
    expect load.believes(4_440) == (logs < 3)
  }
}

test "a scale that sticks at a first reading which is doubted is noticed" {
  var load = load_of(samples.flatbed(), [cylinders()], 1_000)
  read_scales(edit load, [4_000, 5_000])
  make(edit load, add("cylinders", 15, "bed"))
  read_scales(edit load, [4_000, 17_250])
  expect load.reading?.is_doubtful == true
}

test "a report that's doubted can still be put right by reporting a removal" {
  var load = empty_semi()
  expect load.believes(4_500)
  make(edit load, add("cylinders", 20, "rear"))
  expect not load.believes(6_600)
  make(edit load, :remove(Removal { from: "rear", logs: 18 }))
  expect load.believes(6_600)
}

// Each of these logs is sure to put 0.25 m³ on the trailer.
test "logs that are each too small to show add up" {
  var load = empty_semi()
  expect load.believes(4_500)
  for logs in 1..=3 {
    make(edit load, add("spruce", 1, "rear"))
    expect load.believes(4_500 + 15 * logs) == (logs < 3)
  }
}

test "after a wrong reading has been believed, undoing the next change clears the doubt" {
  var load = empty_semi()
  expect load.believes(5_900)  // The grapple is resting on the trailer.
  make(edit load, add("cylinders", 1, "rear"))
  expect not load.believes(5_550)
  make(edit load, :remove(Removal { from: "rear", logs: 1 }))
  expect load.believes(4_500)
  make(edit load, add("cylinders", 1, "rear"))
  expect load.believes(5_550)
}

// Each log is predicted to put 85 kg on the steering axle, but the hitch is really right over the
// drive axles.
test "a group that takes under a fifth of the wood needn't show it, up to a tonne" {
  (logs, is_doubtful) = each((11, false), (12, true), (15, true))
  var load = empty_semi()
  read_scales(edit load, [5_000, 4_500, 4_500])
  make(edit load, add("cylinders", logs, "front"))
  read_scales(edit load, [5_000, 4_500 + 850 * logs, 4_500 + 150 * logs])
  expect load.reading?.is_doubtful == is_doubtful
}

// Each of these logs is predicted to put 200 kg on the steering axle, which is a fifth of it.
fn is_steering_doubted(logs: [LogCount], steer_kg: Kg, guess: Density) -> Bool {
  var truck = samples.flatbed()
  truck.bunks[0].center_mm = 4_800
  var load = load_of(truck, [cylinders()], guess)
  read_scales(edit load, [6_000, 5_000])
  for count in logs { make(edit load, add("cylinders", count, "bed")) }
  read_scales(edit load, [steer_kg, load.weights.axles_kg[1]])
  load.reading?.is_doubtful == true
}

test is_steering_doubted {
  [5], 6_000, 1_000       => false
  [5], 6_000, 1_001       => true
  [2, 2, 2], 6_050, 1_000 => true
  [6], 5_950, 1_000       => true
  [6], 6_051, 1_000       => false
  [6], 5_949, 1_000       => false
}

test "a stuck scale is believed again once the logs that it missed have been moved back" {
  var load = load_of(samples.flatbed(), [cylinders()], 1_000)
  read_scales(edit load, [6_000, 5_000])
  make(edit load, add("cylinders", 6, "bed"))
  for _ in 0..2 {
    read_scales(edit load, [6_000, 9_900])
    expect load.reading?.is_doubtful == true
  }

  make(edit load, :remove(Removal { from: "bed", logs: 6 }))
  read_scales(edit load, [6_010, 5_000])
  expect load.reading?.is_doubtful == false
}

test "the margin on a proposal is rounded up" {
  expect load_of(semi(), [spruce()], 273).cautious_density(add("spruce", 1, "rear")) == 301
}

// One to four vehicles, each a semi-trailer or on its own two groups, with a bunk on each. Bunks
// and hitches go to the ends of their overhangs.
fn any_truck(edit rng: random.Rng) -> Truck {
  var groups = List<AxleGroup>(), bunks = List<Bunk>(), front_mm = 0, rear_mm = 3_000
  for vehicle in 0..rng.between(1, 4) {
    is_semi = vehicle > 0 and rng.chance(0.6)
    if is_semi {
      front_mm = somewhere_on(edit rng, front_mm, rear_mm)
    } else {
      front_mm = rear_mm + 1_000
      groups.push(group_at("front {vehicle}", front_mm, none))
    }

    rear_mm = max(front_mm, rear_mm) + rng.between(3_000, 7_000)
    name: Name = "rear {vehicle}"
    groups.push(group_at(name, rear_mm, if is_semi { front_mm } else { none }))
    center_mm = somewhere_on(edit rng, front_mm, rear_mm)
    bunks.push(Bunk { ..semi().bunks[0], name, rear_axles: name, center_mm })
  }

  Truck { name: "any", max_total_kg: 500_000, axle_groups: groups, bunks }
}

fn somewhere_on(edit rng: random.Rng, front_mm: Int, rear_mm: Int) -> PositionMm {
  overhang_mm = (rear_mm - front_mm) / 2
  rng.between(max(front_mm - overhang_mm, 0), rear_mm + overhang_mm)
}

fn group_at(name: Name, at_mm: PositionMm, hitch_mm: PositionMm?) -> AxleGroup {
  AxleGroup { name, kind: :tandem, at_mm, hitch_mm, empty_kg: 5_000, max_kg: 500_000 }
}

fn any_change(edit rng: random.Rng, load: Load) -> Change {
  bunks = load.truck.bunks
  (from, to) = (bunks[rng.below(bunks.size)].name, bunks[rng.below(bunks.size)].name)
  thick_ends = Facing.all[rng.below(2)]
  if load.top_of(from) is some(top) and rng.chance(0.5) {
    logs = rng.between(1, top.logs)
    if rng.chance(0.3) { return :remove(Removal { from, logs }) }
    return :shift(Shift { from, logs, to, thick_ends })
  }

  add(load.piles[rng.below(2)].name, rng.between(1, 3), to, thick_ends)
}

test "on a truck of any shape, each change is predicted to do what it really does" (
  seed: u32,
  density: Density,
) {
  var rng = random.new(seed)
  truck = any_truck(edit rng)
  var load = load_of(truck, [cylinders(), spruce()], density)
  var real = RealTruck(truck, load.piles, [density, density])
  for _ in 0..20 {
    change = any_change(edit rng, load)
    predicted = load.predict(change, density)
    real_before = real.axles_kg()
    real.make(change)

    // A bundle is rounded to a kilogram at each vehicle, and a chain of overhangs can triple that.
    for i, real_kg in real.axles_kg() {
      predicted_kg = predicted.axles_kg[i] - load.weights.axles_kg[i]
      expect (F64(predicted_kg) - (real_kg - real_before[i])).abs() <= 8.0
    }

    make(edit load, change)
  }
}

type HalfTheLightest = Int where 0 <= it <= 100

test "on a truck of any shape, scales that miss most of a large load are doubted" (
  seed: u32,
  shown_density: HalfTheLightest,
) {
  var rng = random.new(seed)
  truck = any_truck(edit rng)
  var load = load_of(truck, [cylinders(), spruce()], 1_000)
  var scales = RealTruck(truck, load.piles, [shown_density, shown_density])
  while load.volume_cm3() < 16 * cm3_per_m3 {
    change = any_change(edit rng, load)
    make(edit load, change)
    scales.make(change)
  }

  read_scales(edit load, scales.read_scales())
  expect load.reading?.is_doubtful == true
}

// ## Scales that stick, on a truck of any shape

// A load whose scales are true, apart from one. The wood is seldom what the service first guesses.
type Trial { load: Load, real: RealTruck, group: Int, predicted_kg: Int = 0 }

fn Trial.new(edit rng: random.Rng) -> Trial {
  (truck, piles) = (any_truck(edit rng), [cylinders(), spruce()])
  (guess, density) = (rng.between(200, 1_500), rng.between(200, 1_500))
  Trial {
    load: load_of(truck, piles, guess),
    real: RealTruck(truck, piles, [density, density]),
    group: rng.below(truck.axle_groups.size),
  }
}

// Reports a change, and adds up how far the service predicts that it moves the one scale.
fn Trial.report(edit self, change: Change) {
  before_kg = @load.weights.axles_kg[@group]
  make(edit @load, change)
  @predicted_kg += @load.weights.axles_kg[@group] - before_kg
}

fn Trial.make(edit self, change: Change) {
  @real.make(change)
  @report(change)
}

// A group that has left the ground shows 1 kg.
fn Trial.true_kg(self) -> List<Kg> {
  @real.axles_kg().map(real_kg => Kg(real_kg.round().to_int_clamped(1, 500_000)))
}

fn Load.takes_for_stuck(self, axles_kg: [Kg], saved: Woods = samples.woods()) -> Bool {
  @has_stuck_scale(@weighings_of(Weights(axles_kg.map(kg => Int(kg)))), saved)
}

// Reads the scales with the one showing `kg`. A wild reading has another that no wood explains.
fn Trial.believes(edit self, kg: Kg, is_wild: Bool = false) -> Bool {
  var axles_kg = @true_kg()
  axles_kg[@group] = kg
  if is_wild { axles_kg[(@group + 1) % axles_kg.size] = 500_000 }
  read_scales(edit @load, axles_kg)
  @load.reading?.is_doubtful == false
}

// The tonne may be counted from any reading that was believed, and not just the first or the last.
test "a scale that stays still while logs are predicted to move it by over a tonne is doubted" (
  seed: u32,
) {
  var rng = random.new(seed), trial = Trial(edit rng), believed_at_kg = List<Int>()
  for _ in 0..40 {
    if rng.chance(0.1) {
      expect not trial.believes(rng.between(1, 9_000), is_wild: true)
    }

    if trial.believes(5_000 + rng.between(0, 50)) {
      expect believed_at_kg.all(kg => (trial.predicted_kg - kg).abs() <= 1_000)
      believed_at_kg.push(trial.predicted_kg)
    }

    for _ in 0..rng.between(0, 2) {
      change = any_change(edit rng, trial.load)
      trial.make(change)
    }
  }
}

// The scale moves before the report, by too little or the wrong way, in a reading that may be
// doubted. After that it only wobbles, or drops back.
test "a movement that's too small for the logs of the next report doesn't pass for them" (
  seed: u32,
) {
  var rng = random.new(seed), trial = Trial(edit rng)
  bunk = trial.load.truck.bunks[rng.below(trial.load.truck.bunks.size)].name
  var lightest = RealTruck(trial.load.truck, trial.load.piles, [200, 200])
  trial.make(add("cylinders", 8, bunk))
  lightest.make(add("cylinders", 8, bunk))
  weighed_kg = trial.true_kg()[trial.group]
  if not trial.believes(weighed_kg) or weighed_kg < 2_000 { return }

  (logs, is_wild) = (each(1..=8), each(false, true))
  change = each(add("cylinders", logs, bunk), :remove(Removal { from: bunk, logs }))
  before_kg = lightest.axles_kg()[trial.group]
  lightest.make(change)
  signed_kg = (lightest.axles_kg()[trial.group] - before_kg).to_int() else panic("it's finite")
  (way, least_kg) = (signed_kg.sign(), signed_kg.abs())

  stuck_kg = weighed_kg + way * rng.between(-200, least_kg * 3 / 4)
  _ = trial.believes(stuck_kg, is_wild)
  trial.predicted_kg = 0
  trial.make(change)

  // A log is a cubic meter, so this is half of one more than the fifth that may lie elsewhere.
  is_sure_to_show = least_kg > 102 + 40 * logs
  if trial.predicted_kg.abs() > 1_000 or is_sure_to_show {
    for _ in 0..2 { expect not trial.believes(stuck_kg) }
  }
}

test "true scales aren't taken for stuck, whether a bundle is weighed or reported first" (
  seed: u32,
) {
  var rng = random.new(seed), trial = Trial(edit rng)
  read_scales(edit trial.load, trial.true_kg())
  for _ in 0..20 {
    change = any_change(edit rng, trial.load)
    trial.real.make(change)
    if trial.true_kg().has(1) { return }
    if rng.chance(0.5) { read_scales(edit trial.load, trial.true_kg()) }
    trial.report(change)
    expect not trial.load.takes_for_stuck(trial.true_kg())

    read_scales(edit trial.load, trial.true_kg())
    if trial.load.reading?.is_doubtful == true { return }
  }
}

test "true scales aren't taken for stuck, however many changes come between readings" (seed: u32) {
  var rng = random.new(seed), trial = Trial(edit rng)
  for _ in 0..20 {
    if trial.true_kg().has(1) { return }
    expect not trial.load.takes_for_stuck(trial.true_kg())
    read_scales(edit trial.load, trial.true_kg())
    for _ in 0..rng.between(1, 4) {
      change = any_change(edit rng, trial.load)
      trial.make(change)
    }
  }
}

test "scales that show just what's predicted are never taken for stuck" (seed: u32) {
  var rng = random.new(seed), saved = samples.woods()
  piles = [Pile { ..cylinders(), wood_id: each(none, "birch", "pine") }, spruce_sized("pine")]
  var load = Load(any_truck(edit rng), piles, rng.between(200, 1_500), saved)
  for _ in 0..80 {
    match rng.below(12) {
      0 => take_back(edit load) catch _ {}
      1 => load.refuse_report()
      2 => saved["pine"] = wood.Wood {
        name: "pine",
        density_kg_m3: 1_500,
        least_kg_m3: rng.between(200, 1_500),
      }
      3..=5 => {
        if not load.weights.is_grounded() { return }
        axles_kg = load.weights.axles_kg.map(kg => Kg(kg))
        expect not load.takes_for_stuck(axles_kg, saved)
        read_scales(edit load, axles_kg, saved)
      }
      else => {
        change = any_change(edit rng, load)
        make(edit load, change)
      }
    }
  }
}

// ## Several readings of the same logs

test "an empty truck's reading may be corrected by any amount" {
  var load = empty_semi()
  expect load.believes(5_900) and load.believes(4_500)
  expect load.empty_weights.total_kg == 14_000
}

type TrailerKg = Int where 19_500 <= it <= 21_000

// A wild reading is one that no wood could explain.
type Event = weigh(TrailerKg) | weigh_wildly | misreport | add_pile | turn_a_log

type Events = List<Event> where it.size <= 15

test "a reading is doubted just if it's over 500 kg under one that was believed of the same logs" (
  events: Events,
) {
  var load = empty_semi(), believed_kg = List<Int>()
  make(edit load, add("cylinders", 27, "middle"))
  for number, event in events {
    match event {
      :weigh(trailer_kg) => {
        read_scales(edit load, [6_000, 14_000, trailer_kg])
        is_far_lighter = believed_kg.any(kg => kg - trailer_kg > 500)
        expect load.reading?.is_doubtful == is_far_lighter
        if not is_far_lighter { believed_kg.push(trailer_kg) }
      }
      :weigh_wildly => read_scales(edit load, [6_000, 14_000, 90_000])
      :misreport => expect make(edit load, add("oak", 1, "middle")) fails :unknown_pile
      :add_pile => load.add_pile(Pile { ..spruce(), name: "{number}" }, samples.woods())
      :turn_a_log => {
        make(edit load, :shift(Shift { from: "middle", logs: 1, to: "middle", thick_ends: :rear }))
        believed_kg.clear()
      }
    }
  }
}

// ## Several woods

type Source = pine | birch | more_pine | spruce
type FewLogs = Int where 1 <= it <= 8
type ErrorKg = Int where -900 <= it <= 900
type Least = Int where 200 <= it <= 1_000

type Chore =
  | add(Source, FewLogs)
  | remove(FewLogs)
  | turn_a_log
  | misreport
  | weigh(ErrorKg)
  | set_birchs_least(Least)

type Chores = List<Chore> where it.size <= 25

// Checks what a load has just learned against NOTES.md's rules on estimates, worked out in floating
// point.
fn expect_lesson(load: Load, then: [Standing], cm3: [Int], starts: [Int], leasts: [Int]) {
  m3 = cm3.map(volume => F64(volume) / 1e6)
  var expected = [0.0, 0.0, 0.0], parts = [0.0, 0.0, 0.0]
  for i in 0..3 {
    if cm3[i] == 0 { continue }
    gained_m3 = F64(cm3[i] - then[i].cm3) / 1e6
    expected[i] = F64(then[i].kg) + gained_m3 * F64(then[i].density)
    parts[i] = gained_m3.abs()
  }

  if parts.sum() == 0.0 { parts = [m3[0], m3[1], m3[2]] }
  payload_kg = load.weights.total_kg - load.empty_weights.total_kg
  expect load.woods.sum(known => known.latest.kg) == payload_kg
  for i, known in load.woods {
    share = if cm3[i] == 0 { 0.0 } else { parts[i] / parts.sum() }
    kg = expected[i] + (F64(payload_kg) - expected.sum()) * share
    expect (F64(known.latest.kg) - kg).abs() < 3.0 and known.latest.cm3 == cm3[i]

    density = (F64(known.latest.kg) + F64(starts[i]) / 2.0) / (m3[i] + 0.5)
    expect F64(known.latest.density) == (density + 1e-9).floor().clamp(F64(leasts[i]), 1_500.0)
  }
}

test "each believable reading teaches the woods afresh from the last one before the latest change" (
  chores: Chores,
) {
  piles = [
    spruce_sized("pine"),
    spruce_sized("birch"),
    Pile { ..spruce_sized("pine"), name: "more_pine" },
    spruce(),
  ]
  var saved = samples.woods(), load = Load(semi(), piles, 800, saved)
  var real = RealTruck(semi(), piles, [560, 1_080, 600, 700])
  starts = [500, 1_000, 800]
  var believed = starts.map(density => Standing { cm3: 0, kg: 0, density }), then = copy believed
  for chore in chores {
    top_logs = load.top_of("middle")?.logs else 0
    change: Change? = match chore {
      :add(source, logs) => add(source.name, logs, "middle")
      :remove(logs) if top_logs > 0 =>
        :remove(Removal { from: "middle", logs: min(logs, top_logs) })
      :turn_a_log if top_logs > 0 =>
        :shift(Shift { from: "middle", logs: 1, to: "middle", thick_ends: :rear })
      else => none
    }

    if change is some(made) {
      make(edit load, made)
      real.make(made)
      then = believed
    }

    if chore is :misreport {
      expect make(edit load, add("oak", 1, "middle")) fails :unknown_pile
    }

    if chore is :set_birchs_least(least) {
      saved["birch"] = wood.Wood { ..samples.birch(), least_kg_m3: least }
    }

    if chore is :weigh(error_kg) {
      var axles_kg = real.read_scales()
      axles_kg[2] += error_kg
      read_scales(edit load, axles_kg, saved)
      if load.reading?.is_doubtful == false {
        cm3 = ["pine", "birch", "spruce"].map(name => {
          spruce().log_cm3() * load.bundles()
            .filter(bundle => bundle.pile.ends_with(name))
            .sum(bundle => Int(bundle.logs))
        })

        expect_lesson(load, then, cm3, starts, [400, wood.named(saved, "birch").least_kg_m3, 200])
        believed = load.woods.map(known => known.latest)
      }
    }

    expect load.woods.map(known => known.latest) == believed
  }
}

test "a wood starts at the density that was saved when the load first named it" {
  var saved = samples.woods(), load = Load(semi(), [spruce_sized("pine")], 800, saved)
  for id in ["pine", "birch"] {
    saved[id] = wood.Wood { ..wood.named(saved, id), density_kg_m3: 1_200 }
  }

  load.add_pile(Pile { ..spruce_sized("pine"), name: "more pine" }, saved)
  load.add_pile(spruce_sized("birch"), saved)
  load.add_pile(spruce(), saved)
  expect ["pine", "more pine", "birch", "spruce"].map(
    pile => Int(load.density_of(add(pile, 1, "rear")))
  ) == [500, 500, 1_200, 800]
}

// By the load's mean density, the drive axles would seem 7 t light and the trailer's 7 t heavy.
test "a reading is compared with each bundle at its own wood's density" {
  var saved = samples.woods()
  saved["birch"] = wood.Wood { ..samples.birch(), density_kg_m3: 1_400 }
  piles = [spruce_sized("pine"), spruce_sized("birch")]
  var load = Load(semi(), piles, 1_000, saved)
  is_swapped = each(false, true)
  var real = RealTruck(semi(), piles, if is_swapped { [1_400, 500] } else { [500, 1_400] })
  for change in [add("pine", 60, "front"), add("birch", 60, "rear")] {
    make(edit load, change)
    real.make(change)
  }

  read_scales(edit load, real.read_scales(), saved)
  expect load.reading?.is_doubtful == is_swapped
}

// Logs of one wood are swapped for those of the other, on top of 20 of pine that stay. Says whether
// the next reading is doubted, if the scales work or if they're stuck.
fn is_swap_doubted(off: (Name, LogCount), on: (Name, LogCount), are_stuck: Bool) -> Bool {
  (piles, saved) = ([spruce_sized("pine"), spruce_sized("birch")], samples.woods())
  var load = Load(semi(), piles, 1_000, saved), real = RealTruck(semi(), piles, [650, 1_050])
  for change in [add("pine", 20, "rear"), add(off.0, off.1, "rear")] {
    make(edit load, change)
    real.make(change)
    read_scales(edit load, real.read_scales(), saved)
  }

  for change in [:remove(Removal { from: "rear", logs: off.1 }), add(on.0, on.1, "rear")] {
    make(edit load, change)
    if not are_stuck { real.make(change) }
  }

  read_scales(edit load, real.read_scales(), saved)
  load.reading?.is_doubtful == true
}

test is_swap_doubted {
  ("birch", 12), ("pine", 16), false => false  // There's more wood, and it's lighter.
  ("pine", 16), ("birch", 12), false => false
  ("birch", 10), ("pine", 16), false => false  // It weighs about the same.
  ("pine", 10), ("birch", 10), true  => true   // There's as much wood, and it has to be heavier.
  ("birch", 10), ("pine", 10), true  => true
  ("birch", 1), ("pine", 6), true    => true
}

type SwappedLogs = Int where 1 <= it <= 30

test "scales that work are believed, whatever logs are swapped" (
  off: SwappedLogs,
  on: SwappedLogs,
) {
  (from, to): (Name, Name) = each(("pine", "birch"), ("birch", "pine"))
  expect not is_swap_doubted((from, off), (to, on), false)
}

// ## Retractions

test "a retraction goes back one step only, and past any refused reports" {
  var load = empty_semi()
  expect make(edit load, add("oak", 1, "middle")) fails :unknown_pile
  expect take_back(edit load) fails :nothing_to_retract

  make(edit load, add("cylinders", 4, "middle"))
  make(edit load, add("spruce", 2, "middle"))
  expect make(edit load, add("oak", 1, "middle")) fails :unknown_pile
  expect load.retract(load.revision + each(-1, 1)) fails :stale_revision

  take_back(edit load)
  expect load.weights == Weights([5_160, 5_940, 6_900]) and load.bundles().size == 1
  expect take_back(edit load) fails :nothing_to_retract
  expect load.retract(0) fails :stale_revision
}

test "a retraction doesn't let a far lighter reading replace a heavy one" {
  var load = empty_semi()
  make(edit load, add("cylinders", 2, "rear"))
  expect load.believes(7_000)
  make(edit load, :remove(Removal { from: "rear", logs: 1 }))
  expect load.believes(5_750)
  take_back(edit load)
  expect not load.believes(6_499) and load.believes(6_500)
}

test "a retraction doesn't excuse a scale that had stuck before the report" {
  var load = empty_semi()
  expect load.believes(4_500)
  make(edit load, add("cylinders", 1, "rear"))
  make(edit load, :remove(Removal { from: "rear", logs: 1 }))
  expect load.believes(4_500)
  take_back(edit load)
  expect not load.believes(4_500) and load.believes(5_550)
}

test "logs that were reported as gone aren't taken for part of the empty truck" {
  var load = empty_semi()
  make(edit load, add("cylinders", 1, "rear"))
  make(edit load, :remove(Removal { from: "rear", logs: 1 }))
  expect load.believes(5_550) and load.empty_weights.total_kg == 15_050
  take_back(edit load)
  expect load.empty_weights.total_kg == 14_000
}

test "a wood that was named after the report stays, at the density that it started at" {
  var saved = samples.woods(), load = load_of(semi(), [spruce()], 800)
  make(edit load, add("spruce", 8, "middle"))
  load.add_pile(spruce_sized("pine"), saved)
  saved["pine"] = wood.Wood { ..samples.pine(), density_kg_m3: 700, least_kg_m3: 600 }
  read_scales(edit load, [5_100, 5_300, 5_800], saved)
  expect load.density_of(add("pine", 1, "rear")) == 600

  take_back(edit load)
  expect load.density_of(add("pine", 1, "rear")) == 500
}

// What a load has been sent, with the fleet's woods as they were at the time.
type Sent = report(Change) | misreport | reading(List<Kg>, Woods) | pile(Pile, Woods)

// The total is over this route's limit with some 15 logs on, so that the margin often grows.
fn weak_route() -> Route {
  var route = highway_route()
  route.roads[0].limits.total_kg = 17_000
  route
}

fn Load.send(edit self, sent: Sent) {
  match sent {
    :report(change) => make(edit self, change, weak_route())
    :misreport => expect make(edit self, add("oak", 1, "middle")) fails :unknown_pile
    :reading(axles_kg, saved) => read_scales(edit self, axles_kg, saved)
    :pile(pile, saved) => @add_pile(pile, saved)
  }
}

// Readings are of the estimate, with an error that's sometimes too large to believe.
fn anything_to_send(edit rng: random.Rng, load: Load, saved: Woods) -> Sent {
  match rng.below(10) {
    0 => :misreport
    1 if load.piles.size < wood.max_piles =>
      :pile(Pile { ..spruce_sized("birch"), name: "{load.piles.size}" }, saved)
    2 => :report(add(load.piles[load.piles.size - 1].name, rng.between(1, 20), "middle"))
    3..=5 => :report(any_change(edit rng, load))
    else => {
      error_kg = if rng.chance(0.2) { 2_000 } else { 200 }
      axles_kg = load.weights.axles_kg.map(kg => Kg(max(kg + rng.between(-error_kg, error_kg), 1)))
      :reading(axles_kg, saved)
    }
  }
}

// The model never retracts. It starts again, and is sent the history with the report refused and
// the readings since left out.
test "after any steps, a load is just as if its retracted reports had been refused" (seed: u32) {
  var rng = random.new(seed), saved = samples.woods()
  fresh = Load(semi(), [spruce_sized("pine"), spruce()], 800, saved)
  var load = copy fresh, model = copy fresh, history = List<Sent>(), latest_report: Int? = none
  for _ in 0..40 {
    if rng.chance(0.1) {
      saved["birch"] = wood.Wood {
        name: "birch",
        density_kg_m3: 1_100,
        least_kg_m3: rng.between(200, 1_100),
      }
    }

    if rng.chance(0.8) {
      sent = anything_to_send(edit rng, load, saved)
      if sent is :report(_) { latest_report = history.size }
      load.send(sent)
      model.send(sent)
      history.push(sent)
    } else if latest_report.take() is some(at) {
      take_back(edit load)
      since = history.split_off(at + 1)
      history[at] = :misreport
      history += since.filter(sent => sent is not :reading(..))
      model = copy fresh
      for sent in history { model.send(sent) }
    } else {
      expect take_back(edit load) fails :nothing_to_retract
    }

    expect Load { ..load, revision: model.revision, checkpoint: model.checkpoint } == model
  }
}

// ## Loads that were saved before there were stays

fn Load.forget_stays(edit self) {
  @marks = @marks.map(mark => {
    ScaleMark { woods_cm3: mark.woods_cm3, least_kg: mark.least_kg, most_kg: mark.most_kg }
  })
}

test "an old load counts what's predicted from its next report on" {
  var load = load_of(samples.flatbed(), [cylinders()], 1_000)
  read_scales(edit load, [6_000, 5_000])
  if each(false, true) { read_scales(edit load, [9_000, 5_000]) }
  load.forget_stays()
  make(edit load, add("cylinders", 6, "bed"))
  read_scales(edit load, [6_000, 9_900])
  expect load.reading?.is_doubtful == true
}

test "an old load still notices a scale that missed the logs which were reported before" {
  var load = empty_semi()
  expect load.believes(4_500)
  make(edit load, add("cylinders", 1, "rear"))
  if each(false, true) { expect not load.believes(4_500) }
  load.forget_stays()
  if each(false, true) { make(edit load, add("spruce", 1, "front")) }
  expect not load.believes(4_550) and load.believes(4_551)
}

// ## Loads that were saved before there were woods

fn upgraded(load: Load) -> Load {
  with_unnamed_wood(LoadV1 {
    truck: load.truck,
    piles: load.piles,
    stacks: load.stacks,
    density: load.woods[0].latest.density,
    weights: load.weights,
    empty_weights: load.empty_weights,
    reading: load.reading,
    revision: load.revision,
    guessed_density: load.guessed_density,
    corrections: load.corrections,
    marks: load.marks,
    has_changed: load.has_changed,
    heaviest_past_kg: load.heaviest_past_kg,
  })
}

type SavedWhen = empty | unweighed | weighed | doubted | misreported

test "an old load reads as it did, and goes on with a new wood as a new load would" {
  when = each(SavedWhen.all)
  var load = empty_semi()
  read_scales(edit load, [5_000, 4_500, 4_500])
  if when is not :empty { make(edit load, add("cylinders", 10, "middle")) }
  if when is :weighed | :doubted | :misreported { read_scales(edit load, [5_280, 7_020, 8_700]) }
  if when is :doubted { read_scales(edit load, [5_280, 7_020, 90_000]) }
  if when is :misreported {
    expect make(edit load, add("oak", 1, "middle")) fails :unknown_pile
  }

  var old_load = upgraded(load)
  expect Load { ..old_load, woods: load.woods, checkpoint: load.checkpoint }
    == Load { ..load, may_lack_a_report: false }
  expect take_back(edit old_load) fails :nothing_to_retract
  expect old_load.mean_density() == load.mean_density()

  load.go_on_with_birch()
  old_load.go_on_with_birch()

  // After a doubtful reading, the wood's weight is worked back from its rounded density.
  rounding_kg = if when is :doubted { 10 } else { 0 }
  for i, known in load.woods {
    expect (old_load.woods[i].latest.kg - known.latest.kg).abs() <= rounding_kg
  }
}

fn Load.go_on_with_birch(edit self) {
  axles_kg: List<Kg> = if @is_empty() { [5_000, 4_200, 11_000] } else { [5_280, 6_700, 15_300] }
  @add_pile(spruce_sized("birch"), samples.woods())
  make(edit self, add("birch", 20, "rear"))
  read_scales(edit self, axles_kg)
  expect @reading?.is_doubtful == false
}
