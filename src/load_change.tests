import ./load_steps { add, load_of, make }
import ./samples { cylinders, highway_route, semi, spruce }

test "the estimate follows logs as they're added, shifted and removed" {
  var load = empty_semi()
  expect load.tally.weights == Weights([5_000, 4_500, 4_500])

  make(edit load, add("cylinders", 4, "middle"))
  expect load.tally.weights == Weights([5_160, 5_940, 6_900])

  make(edit load, :shift(Shift { from: "middle", logs: 2, to: "front", thick_ends: :rear }))
  expect load.tally.weights == Weights([5_250, 6_750, 6_000])
  expect load.bundles().map(bundle => (bundle.bunk[..], Int(bundle.logs)))
    == [("front", 2), ("middle", 2)]

  make(edit load, :remove(Removal { from: "middle", logs: 2 }))
  expect load.tally.weights == Weights([5_170, 6_030, 4_800])
  expect load.top_of("middle") is none and load.logs_left(cylinders()) == 58
}

test "a change that can't have been made is refused" {
  var load = empty_semi()
  make(edit load, add("cylinders", 58, "front"))
  make(edit load, add("spruce", 2, "front"))

  expect make(edit load, add("oak", 1, "front")) fails :unknown_pile
  expect make(edit load, add("spruce", 1, "roof")) fails :unknown_bunk
  expect make(edit load, :remove(Removal { from: "front", logs: 3 })) fails :not_enough_logs
  expect make(edit load, :remove(Removal { from: "rear", logs: 1 })) fails :not_enough_logs
  expect make(edit load, :shift(Shift {
    from: "front",
    logs: 1,
    to: "roof",
    thick_ends: :rear,
  })) fails :unknown_bunk

  expect load.apply(
    load.revision + each(-1, 1),
    add("spruce", 1, "rear"),
    highway_route(),
  ) fails :stale_revision
}

test "a load has at most 500 bundles" {
  var load = load_of(semi(), [Pile { ..spruce(), logs: 501 }], 1_000)
  for _ in 0..500 { make(edit load, add("spruce", 1, "front")) }
  expect make(edit load, add("spruce", 1, "front")) fails :too_many_bundles
}
