import ./samples { cylinders, semi, spruce }

fn empty_semi() -> Load { Load(semi(), [cylinders(), spruce()], 1_000) }

fn add(pile: Name, logs: LogCount, bunk: Name, thick_ends: Facing = :front) -> Change {
  :add(Bundle { pile, logs, bunk, thick_ends })
}

fn Load.make(edit self, change: Change) { @apply(@revision, change) }

test "the estimate follows logs as they're added, shifted and removed" {
  var load = empty_semi()
  expect load.weights == Weights([5_000, 4_500, 4_500])

  load.make(add("cylinders", 4, "middle"))
  expect load.weights == Weights([5_160, 5_940, 6_900])

  load.make(:shift(Shift { from: "middle", logs: 2, to: "front", thick_ends: :rear }))
  expect load.weights == Weights([5_250, 6_750, 6_000])
  expect load.bundles.map(bundle => (bundle.bunk[..], Int(bundle.logs)))
    == [("middle", 2), ("front", 2)]

  load.make(:remove(Removal { from: "middle", logs: 2 }))
  expect load.weights == Weights([5_170, 6_030, 4_800])
  expect load.top_of("middle") is none and load.logs_left(cylinders()) == 58
}

test "thick ends to the rear put more weight on the trailer" {
  load = empty_semi()
  forward = load.predict(add("spruce", 8, "middle", :front), 1_000)
  rearward = load.predict(add("spruce", 8, "middle", :rear), 1_000)
  expect forward.total_kg == rearward.total_kg

  // 2,390 kg moves by 370 mm, between supports that are 10 m apart.
  expect rearward.axles_kg[2] - forward.axles_kg[2] == 88
}

test "a change that can't have been made is refused" {
  var load = empty_semi()
  load.make(add("cylinders", 58, "front"))
  load.make(add("spruce", 2, "front"))

  expect load.make(add("oak", 1, "front")) fails :unknown_pile
  expect load.make(add("spruce", 1, "roof")) fails :unknown_bunk
  expect load.make(add("cylinders", 3, "rear")) fails :not_enough_logs
  expect load.make(:remove(Removal { from: "front", logs: 3 })) fails :not_enough_logs
  expect load.make(:remove(Removal { from: "rear", logs: 1 })) fails :not_enough_logs
  expect load.make(:shift(Shift {
    from: "front",
    logs: 1,
    to: "roof",
    thick_ends: :rear,
  })) fails :unknown_bunk

  expect load.apply(each(1, 3), add("spruce", 1, "rear")) fails :stale_revision
}

test "a load has at most 500 bundles" {
  var load = Load(semi(), [Pile { ..spruce(), logs: 501 }], 1_000)
  for _ in 0..500 { load.make(add("spruce", 1, "front")) }
  expect load.make(add("spruce", 1, "front")) fails :too_many_bundles
}
