import ./load_steps { add, make, read_scales }
import ./real_truck { RealTruck }
import ./samples { semi, spruce, spruce_sized }

test "the density is learned from the scales, above what the truck weighed empty" {
  var load = empty_semi()
  read_scales(edit load, [5_100, 4_700, 4_700])
  expect load.mean_density() == 1_000 and load.tally.empty_weights.total_kg == 14_500

  // The wood really weighs 700 kg a cubic meter.
  make(edit load, add("cylinders", 2, "middle"))
  read_scales(edit load, [5_156, 5_204, 5_540])
  expect load.mean_density() == 760

  make(edit load, add("cylinders", 18, "middle"))
  expect load.tally.weights.total_kg == 15_900 + 13_677  // That's 17.996 cubic meters at 760.
  read_scales(edit load, [5_660, 9_740, 13_100])
  expect load.mean_density() == 707 and load.tally.weights == Weights([5_660, 9_740, 13_100])
}

test "a reading is refused if a change or another reading has come since it was taken" {
  var load = empty_semi()
  make(edit load, add("cylinders", 2, "middle"))
  expect load.weigh(0, [5_000, 4_500, 4_500], Moment.epoch(), samples.woods()) fails :stale_revision

  read_scales(edit load, [5_080, 5_220, 5_700])
  expect load.weigh(1, [5_080, 5_220, 5_000], Moment.epoch(), samples.woods()) fails :stale_revision
  expect read_scales(edit load, [5_080, 5_220]) fails :wrong_axles
}

// ## Several woods

type Source = pine | birch | more_pine | spruce
type FewLogs = Int where 1 <= it <= 8
type ErrorKg = Int where -900 <= it <= 900
type Least = Int where 200 <= it <= 1_000

type Chore =
  | add(Source, FewLogs)
  | remove(FewLogs)
  | turn_a_log
  | misreport
  | weigh(ErrorKg)
  | set_birchs_least(Least)

type Chores = List<Chore> where it.size <= 25

// Checks what a load has just learned against NOTES.md's rules on estimates, worked out in floating
// point.
fn expect_lesson(load: Load, then: [Standing], cm3: [Int], starts: [Int], leasts: [Int]) {
  m3 = cm3.map(volume => F64(volume) / 1e6)
  var expected = [0.0, 0.0, 0.0], parts = [0.0, 0.0, 0.0]
  for i in 0..3 {
    if cm3[i] == 0 { continue }
    gained_m3 = F64(cm3[i] - then[i].cm3) / 1e6
    expected[i] = F64(then[i].kg) + gained_m3 * F64(then[i].density)
    parts[i] = gained_m3.abs()
  }

  if parts.sum() == 0.0 { parts = [m3[0], m3[1], m3[2]] }
  payload_kg = load.tally.weights.total_kg - load.tally.empty_weights.total_kg
  expect load.tally.woods.sum(known => known.latest.kg) == payload_kg
  for i, known in load.tally.woods {
    share = if cm3[i] == 0 { 0.0 } else { parts[i] / parts.sum() }
    kg = expected[i] + (F64(payload_kg) - expected.sum()) * share
    expect (F64(known.latest.kg) - kg).abs() < 3.0 and known.latest.cm3 == cm3[i]

    density = (F64(known.latest.kg) + F64(starts[i]) / 2.0) / (m3[i] + 0.5)
    expect F64(known.latest.density) == (density + 1e-9).floor().clamp(F64(leasts[i]), 1_500.0)
  }
}

test "each believable reading teaches the woods afresh from the last one before the latest change" (
  chores: Chores,
) {
  piles = [
    spruce_sized("pine"),
    spruce_sized("birch"),
    Pile { ..spruce_sized("pine"), name: "more_pine" },
    spruce(),
  ]
  var saved = samples.woods(), load = Load(semi(), piles, 800, saved)
  var real = RealTruck(semi(), piles, [560, 1_080, 600, 700])
  starts = [500, 1_000, 800]
  var believed = starts.map(density => Standing { cm3: 0, kg: 0, density }), then = copy believed
  for chore in chores {
    top_logs = load.top_of("middle")?.logs else 0
    change: Change? = match chore {
      :add(source, logs) => add(source.name, logs, "middle")
      :remove(logs) if top_logs > 0 =>
        :remove(Removal { from: "middle", logs: min(logs, top_logs) })
      :turn_a_log if top_logs > 0 =>
        :shift(Shift { from: "middle", logs: 1, to: "middle", thick_ends: :rear })
      else => none
    }

    if change is some(made) {
      make(edit load, made)
      real.make(made)
      then = believed
    }

    if chore is :misreport {
      expect make(edit load, add("oak", 1, "middle")) fails :unknown_pile
    }

    if chore is :set_birchs_least(least) {
      saved["birch"] = wood.Wood { ..samples.birch(), least_kg_m3: least }
    }

    if chore is :weigh(error_kg) {
      var axles_kg = real.read_scales()
      axles_kg[2] += error_kg
      read_scales(edit load, axles_kg, saved)
      if load.reading?.is_doubtful == false {
        cm3 = ["pine", "birch", "spruce"].map(name => {
          spruce().log_cm3() * load.bundles()
            .filter(bundle => bundle.pile.ends_with(name))
            .sum(bundle => Int(bundle.logs))
        })

        expect_lesson(load, then, cm3, starts, [400, wood.named(saved, "birch").least_kg_m3, 200])
        believed = load.tally.woods.map(known => known.latest)
      }
    }

    expect load.tally.woods.map(known => known.latest) == believed
  }
}
