import random
import ./load_steps { add, load_of, make, read_scales, take_back }
import ./real_truck { RealTruck }
import ./samples { cylinders, drawbar, semi, spruce, spruce_sized }

// ## Weights that the logs on record don't explain

fn is_doubted(logs: Int, axles_kg: [Kg]) -> Bool {
  var load = empty_semi()
  if LogCount.of(logs) is some(count) { make(edit load, add("cylinders", count, "middle")) }
  read_scales(edit load, axles_kg)
  is_doubtful = load.reading?.is_doubtful == true
  if is_doubtful {
    expect load.mean_density() == 1_000 and load.tally.empty_weights.total_kg == 14_000
  }

  is_doubtful
}

test is_doubted {
  0, [5_000, 6_000, 4_500]    => false
  0, [5_000, 6_001, 4_500]    => true  // A bundle wasn't reported.
  0, [5_000, 4_500, 1]        => true
  0, [4_000, 3_500, 3_500]    => false
  10, [5_000, 4_500, 4_999]   => false  // The lightest wood would weigh 1,999 kg.
  10, [5_000, 4_500, 4_998]   => true
  30, [6_200, 15_300, 22_500] => false
  30, [6_200, 17_300, 20_500] => false  // The logs are a little forward.
  30, [6_200, 15_300, 4_500]  => true   // The trailer's sensor is stuck.
  30, [5_000, 4_500, 4_500]   => true   // All of them are.
  10, [6_200, 15_300, 22_500] => true   // No wood is that heavy.
}

test "a full truck's first reading is doubted if it shows an empty one" {
  var load = load_of(drawbar(), [cylinders()], 1_000)
  for bunk in drawbar().bunks { make(edit load, add("cylinders", 15, bunk.name)) }
  read_scales(edit load, [5_200, 6_000, 2_500, 2_500])
  expect load.reading?.is_doubtful == true
}

// By the load's mean density, the drive axles would seem 7 t light and the trailer's 7 t heavy.
test "a reading is compared with each bundle at its own wood's density" {
  var saved = samples.woods()
  saved["birch"] = wood.Wood { ..samples.birch(), density_kg_m3: 1_400 }
  piles = [spruce_sized("pine"), spruce_sized("birch")]
  var load = Load(semi(), piles, 1_000, saved)
  is_swapped = each(false, true)
  var real = RealTruck(semi(), piles, if is_swapped { [1_400, 500] } else { [500, 1_400] })
  for change in [add("pine", 60, "front"), add("birch", 60, "rear")] {
    make(edit load, change)
    real.make(change)
  }

  read_scales(edit load, real.read_scales(), saved)
  expect load.reading?.is_doubtful == is_swapped
}

type HalfTheLightest = Int where 0 <= it <= 100

test "on a truck of any shape, scales that miss most of a large load are doubted" (
  seed: u32,
  shown_density: HalfTheLightest,
) {
  var rng = random.new(seed)
  truck = any_truck(edit rng)
  var load = load_of(truck, [cylinders(), spruce()], 1_000)
  var scales = RealTruck(truck, load.piles, [shown_density, shown_density])
  while load.volume_cm3() < 16 * cm3_per_m3 {
    change = any_change(edit rng, load)
    make(edit load, change)
    scales.make(change)
  }

  read_scales(edit load, scales.read_scales())
  expect load.reading?.is_doubtful == true
}

// ## Several readings of the same logs

test "an empty truck's reading may be corrected by any amount" {
  var load = empty_semi()
  expect load.believes(5_900) and load.believes(4_500)
  expect load.tally.empty_weights.total_kg == 14_000
}

type TrailerKg = Int where 19_500 <= it <= 21_000

// A wild reading is one that no wood could explain.
type Event = weigh(TrailerKg) | weigh_wildly | misreport | add_pile | turn_a_log

type Events = List<Event> where it.size <= 15

test "a reading is doubted just if it's over 500 kg under one that was believed of the same logs" (
  events: Events,
) {
  var load = empty_semi(), believed_kg = List<Int>()
  make(edit load, add("cylinders", 27, "middle"))
  for number, event in events {
    match event {
      :weigh(trailer_kg) => {
        read_scales(edit load, [6_000, 14_000, trailer_kg])
        is_far_lighter = believed_kg.any(kg => kg - trailer_kg > 500)
        expect load.reading?.is_doubtful == is_far_lighter
        if not is_far_lighter { believed_kg.push(trailer_kg) }
      }
      :weigh_wildly => read_scales(edit load, [6_000, 14_000, 90_000])
      :misreport => expect make(edit load, add("oak", 1, "middle")) fails :unknown_pile
      :add_pile => load.add_pile(Pile { ..spruce(), name: "{number}" }, samples.woods())
      :turn_a_log => {
        make(edit load, :shift(Shift { from: "middle", logs: 1, to: "middle", thick_ends: :rear }))
        believed_kg.clear()
      }
    }
  }
}

// ## Scales that stick

test "a scale has to move the way that the logs did, by more than 50 kg" {
  var load = empty_semi()
  expect load.believes(4_500)
  make(edit load, add("cylinders", 1, "rear"))
  for trailer_kg in [4_500, 4_550, 4_000] { expect not load.believes(trailer_kg) }
  expect load.mean_density() == 1_000 and load.believes(4_551)

  // A reading can be corrected either way while the logs stay as they are.
  expect load.believes(5_600) and load.believes(5_500)
  make(edit load, :remove(Removal { from: "rear", logs: 1 }))
  expect not load.believes(5_550) and not load.believes(5_450) and load.believes(5_449)
}

test "the scales may show each bundle before it's reported" {
  var load = empty_semi()
  make(edit load, add("cylinders", 1, "rear"))
  expect load.believes(5_550)
  for trailer_kg in [6_600, 7_650, 8_700] {
    expect load.believes(trailer_kg)
    make(edit load, add("cylinders", 1, "rear"))
    expect load.believes(trailer_kg)
  }

  make(edit load, add("cylinders", 1, "rear"))
  expect not load.believes(8_700)
}

// The lightest wood would put 209 kg on the trailer, and four fifths of that is 167.2.
test "a movement before a report passes for its logs if the lightest wood could have made it" {
  (moved_kg, is_believed) = each((167, false), (168, true))
  var load = empty_semi()
  expect load.believes(4_500) and load.believes(4_500 + moved_kg)
  make(edit load, add("cylinders", 1, "rear"))
  expect load.believes(4_500 + moved_kg) == is_believed
}

test "a movement before a report doesn't pass for logs of a wood that's heavier at its lightest" {
  (wood_id, is_stuck) = each(("pine", false), ("birch", true))
  var load = load_of(semi(), [spruce_sized(wood_id)], 1_000)
  for trailer_kg in [4_500, 5_300] { read_scales(edit load, [5_000, 4_500, trailer_kg]) }

  make(edit load, add(wood_id, 6, "rear"))
  expect load.takes_for_stuck([5_000, 4_500, 5_300]) == is_stuck
}

test "a movement the wrong way doesn't pass for the first of several small logs" {
  var load = empty_semi()
  expect load.believes(4_500) and load.believes(4_440)
  for logs in 1..=3 {
    make(edit load, add("spruce", 1, "rear"))
    expect load.believes(4_440) == (logs < 3)
  }
}

test "a scale that sticks at a first reading which is doubted is noticed" {
  var load = load_of(samples.flatbed(), [cylinders()], 1_000)
  read_scales(edit load, [4_000, 5_000])
  make(edit load, add("cylinders", 15, "bed"))
  read_scales(edit load, [4_000, 17_250])
  expect load.reading?.is_doubtful == true
}

test "a report that's doubted can still be put right by reporting a removal" {
  var load = empty_semi()
  expect load.believes(4_500)
  make(edit load, add("cylinders", 20, "rear"))
  expect not load.believes(6_600)
  make(edit load, :remove(Removal { from: "rear", logs: 18 }))
  expect load.believes(6_600)
}

// Each of these logs is sure to put 0.25 m³ on the trailer.
test "logs that are each too small to show add up" {
  var load = empty_semi()
  expect load.believes(4_500)
  for logs in 1..=3 {
    make(edit load, add("spruce", 1, "rear"))
    expect load.believes(4_500 + 15 * logs) == (logs < 3)
  }
}

test "after a wrong reading has been believed, undoing the next change clears the doubt" {
  var load = empty_semi()
  expect load.believes(5_900)  // The grapple is resting on the trailer.
  make(edit load, add("cylinders", 1, "rear"))
  expect not load.believes(5_550)
  make(edit load, :remove(Removal { from: "rear", logs: 1 }))
  expect load.believes(4_500)
  make(edit load, add("cylinders", 1, "rear"))
  expect load.believes(5_550)
}

// Each log is predicted to put 85 kg on the steering axle, but the hitch is really right over the
// drive axles.
test "a group that takes under a fifth of the wood needn't show it, up to a tonne" {
  (logs, is_doubtful) = each((11, false), (12, true), (15, true))
  var load = empty_semi()
  read_scales(edit load, [5_000, 4_500, 4_500])
  make(edit load, add("cylinders", logs, "front"))
  read_scales(edit load, [5_000, 4_500 + 850 * logs, 4_500 + 150 * logs])
  expect load.reading?.is_doubtful == is_doubtful
}

// Each of these logs is predicted to put 200 kg on the steering axle, which is a fifth of it.
fn is_steering_doubted(logs: [LogCount], steer_kg: Kg, guess: Density) -> Bool {
  var truck = samples.flatbed()
  truck.bunks[0].center_mm = 4_800
  var load = load_of(truck, [cylinders()], guess)
  read_scales(edit load, [6_000, 5_000])
  for count in logs { make(edit load, add("cylinders", count, "bed")) }
  read_scales(edit load, [steer_kg, load.tally.weights.axles_kg[1]])
  load.reading?.is_doubtful == true
}

test is_steering_doubted {
  [5], 6_000, 1_000       => false
  [5], 6_000, 1_001       => true
  [2, 2, 2], 6_050, 1_000 => true
  [6], 5_950, 1_000       => true
  [6], 6_051, 1_000       => false
  [6], 5_949, 1_000       => false
}

test "a stuck scale is believed again once the logs that it missed have been moved back" {
  var load = load_of(samples.flatbed(), [cylinders()], 1_000)
  read_scales(edit load, [6_000, 5_000])
  make(edit load, add("cylinders", 6, "bed"))
  for _ in 0..2 {
    read_scales(edit load, [6_000, 9_900])
    expect load.reading?.is_doubtful == true
  }

  make(edit load, :remove(Removal { from: "bed", logs: 6 }))
  read_scales(edit load, [6_010, 5_000])
  expect load.reading?.is_doubtful == false
}

// Logs of one wood are swapped for those of the other, on top of 20 of pine that stay. Says whether
// the next reading is doubted, if the scales work or if they're stuck.
fn is_swap_doubted(off: (Name, LogCount), on: (Name, LogCount), are_stuck: Bool) -> Bool {
  (piles, saved) = ([spruce_sized("pine"), spruce_sized("birch")], samples.woods())
  var load = Load(semi(), piles, 1_000, saved), real = RealTruck(semi(), piles, [650, 1_050])
  for change in [add("pine", 20, "rear"), add(off.0, off.1, "rear")] {
    make(edit load, change)
    real.make(change)
    read_scales(edit load, real.read_scales(), saved)
  }

  for change in [:remove(Removal { from: "rear", logs: off.1 }), add(on.0, on.1, "rear")] {
    make(edit load, change)
    if not are_stuck { real.make(change) }
  }

  read_scales(edit load, real.read_scales(), saved)
  load.reading?.is_doubtful == true
}

test is_swap_doubted {
  ("birch", 12), ("pine", 16), false => false  // There's more wood, and it's lighter.
  ("pine", 16), ("birch", 12), false => false
  ("birch", 10), ("pine", 16), false => false  // It weighs about the same.
  ("pine", 10), ("birch", 10), true  => true   // There's as much wood, and it has to be heavier.
  ("birch", 10), ("pine", 10), true  => true
  ("birch", 1), ("pine", 6), true    => true
}

type SwappedLogs = Int where 1 <= it <= 30

test "scales that work are believed, whatever logs are swapped" (
  off: SwappedLogs,
  on: SwappedLogs,
) {
  (from, to): (Name, Name) = each(("pine", "birch"), ("birch", "pine"))
  expect not is_swap_doubted((from, off), (to, on), false)
}

// ## Scales that stick, on a truck of any shape

// A load whose scales are true, apart from one. The wood is seldom what the service first guesses.
type Trial { load: Load, real: RealTruck, group: Int, predicted_kg: Int = 0 }

fn Trial.new(edit rng: random.Rng) -> Trial {
  (truck, piles) = (any_truck(edit rng), [cylinders(), spruce()])
  (guess, density) = (rng.between(200, 1_500), rng.between(200, 1_500))
  Trial {
    load: load_of(truck, piles, guess),
    real: RealTruck(truck, piles, [density, density]),
    group: rng.below(truck.axle_groups.size),
  }
}

// Reports a change, and adds up how far the service predicts that it moves the one scale.
fn Trial.report(edit self, change: Change) {
  before_kg = @load.tally.weights.axles_kg[@group]
  make(edit @load, change)
  @predicted_kg += @load.tally.weights.axles_kg[@group] - before_kg
}

fn Trial.make(edit self, change: Change) {
  @real.make(change)
  @report(change)
}

// A group that has left the ground shows 1 kg.
fn Trial.true_kg(self) -> List<Kg> {
  @real.axles_kg().map(real_kg => Kg(real_kg.round().to_int_clamped(1, 500_000)))
}

fn Load.takes_for_stuck(self, axles_kg: [Kg], saved: Woods = samples.woods()) -> Bool {
  weighings = @weighings_of(Weights(axles_kg.map(kg => Int(kg))))
  @judge_scales(weighings, saved).any(scale => scale.is_stuck)
}

// Reads the scales with the one showing `kg`. A wild reading has another that no wood explains.
fn Trial.believes(edit self, kg: Kg, is_wild: Bool = false) -> Bool {
  var axles_kg = @true_kg()
  axles_kg[@group] = kg
  if is_wild { axles_kg[(@group + 1) % axles_kg.size] = 500_000 }
  read_scales(edit @load, axles_kg)
  @load.reading?.is_doubtful == false
}

// The tonne may be counted from any reading that was believed, and not just the first or the last.
test "a scale that stays still while logs are predicted to move it by over a tonne is doubted" (
  seed: u32,
) {
  var rng = random.new(seed), trial = Trial(edit rng), believed_at_kg = List<Int>()
  for _ in 0..40 {
    if rng.chance(0.1) {
      expect not trial.believes(rng.between(1, 9_000), is_wild: true)
    }

    if trial.believes(5_000 + rng.between(0, 50)) {
      expect believed_at_kg.all(kg => (trial.predicted_kg - kg).abs() <= 1_000)
      believed_at_kg.push(trial.predicted_kg)
    }

    for _ in 0..rng.between(0, 2) {
      change = any_change(edit rng, trial.load)
      trial.make(change)
    }
  }
}

// The scale moves before the report, by too little or the wrong way, in a reading that may be
// doubted. After that it only wobbles, or drops back.
test "a movement that's too small for the logs of the next report doesn't pass for them" (
  seed: u32,
) {
  var rng = random.new(seed), trial = Trial(edit rng)
  bunk = trial.load.truck.bunks[rng.below(trial.load.truck.bunks.size)].name
  var lightest = RealTruck(trial.load.truck, trial.load.piles, [200, 200])
  trial.make(add("cylinders", 8, bunk))
  lightest.make(add("cylinders", 8, bunk))
  weighed_kg = trial.true_kg()[trial.group]
  if not trial.believes(weighed_kg) or weighed_kg < 2_000 { return }

  (logs, is_wild) = (each(1..=8), each(false, true))
  change = each(add("cylinders", logs, bunk), :remove(Removal { from: bunk, logs }))
  before_kg = lightest.axles_kg()[trial.group]
  lightest.make(change)
  signed_kg = (lightest.axles_kg()[trial.group] - before_kg).to_int() else panic("it's finite")
  (way, least_kg) = (signed_kg.sign(), signed_kg.abs())

  stuck_kg = weighed_kg + way * rng.between(-200, least_kg * 3 / 4)
  _ = trial.believes(stuck_kg, is_wild)
  trial.predicted_kg = 0
  trial.make(change)

  // A log is a cubic meter, so this is half of one more than the fifth that may lie elsewhere.
  is_sure_to_show = least_kg > 102 + 40 * logs
  if trial.predicted_kg.abs() > 1_000 or is_sure_to_show {
    for _ in 0..2 { expect not trial.believes(stuck_kg) }
  }
}

test "true scales aren't taken for stuck, whether a bundle is weighed or reported first" (
  seed: u32,
) {
  var rng = random.new(seed), trial = Trial(edit rng)
  read_scales(edit trial.load, trial.true_kg())
  for _ in 0..20 {
    change = any_change(edit rng, trial.load)
    trial.real.make(change)
    if trial.true_kg().has(1) { return }
    if rng.chance(0.5) { read_scales(edit trial.load, trial.true_kg()) }
    trial.report(change)
    expect not trial.load.takes_for_stuck(trial.true_kg())

    read_scales(edit trial.load, trial.true_kg())
    if trial.load.reading?.is_doubtful == true { return }
  }
}

test "true scales aren't taken for stuck, however many changes come between readings" (seed: u32) {
  var rng = random.new(seed), trial = Trial(edit rng)
  for _ in 0..20 {
    if trial.true_kg().has(1) { return }
    expect not trial.load.takes_for_stuck(trial.true_kg())
    read_scales(edit trial.load, trial.true_kg())
    for _ in 0..rng.between(1, 4) {
      change = any_change(edit rng, trial.load)
      trial.make(change)
    }
  }
}

test "scales that show just what's predicted are never taken for stuck" (seed: u32) {
  var rng = random.new(seed), saved = samples.woods()
  piles = [Pile { ..cylinders(), wood_id: each(none, "birch", "pine") }, spruce_sized("pine")]
  var load = Load(any_truck(edit rng), piles, rng.between(200, 1_500), saved)
  for _ in 0..80 {
    match rng.below(12) {
      0 => take_back(edit load) catch _ {}
      1 => load.refuse_report()
      2 => saved["pine"] = wood.Wood {
        name: "pine",
        density_kg_m3: 1_500,
        least_kg_m3: rng.between(200, 1_500),
      }
      3..=5 => {
        if not load.tally.weights.is_grounded() { return }
        axles_kg = load.tally.weights.axles_kg.map(kg => Kg(kg))
        expect not load.takes_for_stuck(axles_kg, saved)
        read_scales(edit load, axles_kg, saved)
      }
      else => {
        change = any_change(edit rng, load)
        make(edit load, change)
      }
    }
  }
}
