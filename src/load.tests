import ./samples { cylinders, semi, spruce }

fn empty_semi() -> Load { Load(semi(), [cylinders(), spruce()], 1_000) }

fn add(pile: Name, logs: LogCount, bunk: Name, thick_ends: Facing = :front) -> Change {
  :add(Bundle { pile, logs, bunk, thick_ends })
}

fn Load.make(edit self, change: Change) { @apply(@revision, change) }

test "the estimate follows logs as they're added, shifted and removed" {
  var load = empty_semi()
  expect load.weights == Weights([5_000, 4_500, 4_500])

  load.make(add("cylinders", 4, "middle"))
  expect load.weights == Weights([5_160, 5_940, 6_900])

  load.make(:shift(Shift { from: "middle", logs: 2, to: "front", thick_ends: :rear }))
  expect load.weights == Weights([5_250, 6_750, 6_000])
  expect load.bundles().map(bundle => (bundle.bunk[..], Int(bundle.logs)))
    == [("front", 2), ("middle", 2)]

  load.make(:remove(Removal { from: "middle", logs: 2 }))
  expect load.weights == Weights([5_170, 6_030, 4_800])
  expect load.top_of("middle") is none and load.logs_left(cylinders()) == 58
}

test "thick ends to the rear put more weight on the trailer" {
  load = empty_semi()
  forward = load.predict(add("spruce", 8, "middle", :front), 1_000)
  rearward = load.predict(add("spruce", 8, "middle", :rear), 1_000)
  expect forward.total_kg == rearward.total_kg

  // 2,390 kg moves by 370 mm, between supports that are 10 m apart.
  expect rearward.axles_kg[2] - forward.axles_kg[2] == 88
}

test "a change that can't have been made is refused" {
  var load = empty_semi()
  load.make(add("cylinders", 58, "front"))
  load.make(add("spruce", 2, "front"))

  expect load.make(add("oak", 1, "front")) fails :unknown_pile
  expect load.make(add("spruce", 1, "roof")) fails :unknown_bunk
  expect load.make(add("cylinders", 3, "rear")) fails :not_enough_logs
  expect load.make(:remove(Removal { from: "front", logs: 3 })) fails :not_enough_logs
  expect load.make(:remove(Removal { from: "rear", logs: 1 })) fails :not_enough_logs
  expect load.make(:shift(Shift {
    from: "front",
    logs: 1,
    to: "roof",
    thick_ends: :rear,
  })) fails :unknown_bunk

  expect load.apply(each(1, 3), add("spruce", 1, "rear")) fails :stale_revision
}

test "a load has at most 500 bundles" {
  var load = Load(semi(), [Pile { ..spruce(), logs: 501 }], 1_000)
  for _ in 0..500 { load.make(add("spruce", 1, "front")) }
  expect load.make(add("spruce", 1, "front")) fails :too_many_bundles
}

fn Load.read_scales(edit self, axles_kg: [Kg]) { @weigh(@revision, axles_kg, Moment.epoch()) }

test "the density is learned from the scales, above what the truck weighed empty" {
  var load = empty_semi()
  load.read_scales([5_100, 4_700, 4_700])
  expect load.density == 1_000 and load.empty_weights.total_kg == 14_500

  // The wood really weighs 700 kg a cubic meter.
  load.make(add("cylinders", 2, "middle"))
  load.read_scales([5_156, 5_204, 5_540])
  expect load.density == 760

  load.make(add("cylinders", 18, "middle"))
  expect load.weights.total_kg == 15_900 + 13_677  // That's 17.996 cubic meters at 760.
  load.read_scales([5_660, 9_740, 13_100])
  expect load.density == 707 and load.weights == Weights([5_660, 9_740, 13_100])
}

test "a reading is refused if a change or another reading has come since it was taken" {
  var load = empty_semi()
  load.make(add("cylinders", 2, "middle"))
  expect load.weigh(0, [5_000, 4_500, 4_500], Moment.epoch()) fails :stale_revision

  load.read_scales([5_080, 5_220, 5_700])
  expect load.weigh(1, [5_080, 5_220, 5_000], Moment.epoch()) fails :stale_revision
  expect load.read_scales([5_080, 5_220]) fails :wrong_axles
}

fn is_doubted(logs: Int, axles_kg: [Kg]) -> Bool {
  var load = empty_semi()
  if LogCount.of(logs) is some(count) { load.make(add("cylinders", count, "middle")) }
  load.read_scales(axles_kg)
  is_doubtful = load.reading?.is_doubtful == true
  if is_doubtful {
    expect load.density == 1_000 and load.empty_weights.total_kg == 14_000
  }

  is_doubtful
}

test is_doubted {
  0, [5_000, 6_000, 4_500]    => false
  0, [5_000, 6_001, 4_500]    => true  // A bundle wasn't reported.
  0, [5_000, 4_500, 1]        => true
  30, [6_200, 15_300, 22_500] => false
  30, [6_200, 17_300, 20_500] => false  // The logs are a little forward.
  30, [6_200, 15_300, 4_500]  => true   // The trailer's sensor is stuck.
  30, [5_000, 4_500, 4_500]   => true   // All of them are.
  10, [6_200, 15_300, 22_500] => true   // No wood is that heavy.
}

test "the margin on a proposal is rounded up" {
  expect Load(semi(), [spruce()], 273).cautious_density() == 301
}
