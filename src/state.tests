// These tests break each rule in `State.rules` on purpose. The routes never do, so nothing else
// would notice if a rule were weakened or removed.
import ./samples

// Ann's fleet, with one of each kind of row.
fn anns_fleet() -> State {
  var state = State {}
  state.roads.put(("ann", "road"), Private("ann", samples.highway()))
  state.trucks.put(("ann", "truck"), Private("ann", samples.semi()))
  state
}

fn is_allowed(user_id: Str, make_edit: fn(edit State)) -> Bool {
  before = anns_fleet()
  var after = copy before, tx = saved_state.fake_tx(user_id, Moment.epoch())
  make_edit(edit after)
  saved_state.run_rules(before, after, edit tx)
  tx.broken_rule is none
}

test "only its manager changes a fleet's roads and trucks" {
  expect is_allowed("ann", state => state.trucks.remove(("ann", "truck")))
  expect not is_allowed("bo", state => state.trucks.remove(("ann", "truck")))
  expect is_allowed("ann", state => state.roads.remove(("ann", "road")))
  expect not is_allowed("bo", state => state.roads.remove(("ann", "road")))

  road = Private("ann", samples.highway())
  expect not is_allowed("bo", state => state.roads.put(("bo", "1"), road))
}

test "a fleet has at most 10,000 roads" {
  road = Private("ann", samples.highway())
  expect is_allowed("ann", state => for i in 1..10_000 { state.roads.put(("ann", "{i}"), road) })
  expect not is_allowed(
    "ann",
    state => for i in 0..10_000 { state.roads.put(("ann", "{i}"), road) },
  )
}

test "a fleet has at most 1,000 trucks" {
  truck = Private("ann", samples.semi())
  expect is_allowed("ann", state => for i in 1..1_000 { state.trucks.put(("ann", "{i}"), truck) })
  expect not is_allowed(
    "ann",
    state => for i in 0..1_000 { state.trucks.put(("ann", "{i}"), truck) },
  )
}
