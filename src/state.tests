// These tests break each rule in `State.rules` on purpose. The routes never do, so nothing else
// would notice if a rule were weakened or removed.
import ./load { Bundle, Change, Load, Removal }
import ./load_steps { add, load_of, make, read_scales }
import ./open_load { Trip }
import ./samples
import ./units

fn weighed_load(trailer_kg: units.Kg = 5_800) -> Load {
  var load = load_of(samples.semi(), [samples.spruce()], 900)
  make(edit load, add("spruce", 8, "middle")) catch _ { panic("it fits") }

  read_scales(edit load, [5_100, 5_300, trailer_kg]) catch _ { panic("it's on time") }
  load
}

fn sheet_of(load: Load, route: Route = samples.highway_route()) -> Private<Sheet> {
  Private("ann", sheet.issue(load, route, Moment.epoch(), "ann", samples.woods()) catch _ {
    panic("it's legal")
  })
}

fn open_load() -> OpenLoad {
  OpenLoad {
    truck_id: "busy",
    trip: Trip { road_ids: ["busy"], days: samples.highway_route().days },
    load: weighed_load(),
  }
}

// Ann's fleet. Its load uses the truck and the road called "busy".
fn anns_fleet() -> State {
  var state = State {}
  state.roads.put(("ann", "road"), Private("ann", samples.highway()))
  state.trucks.put(("ann", "truck"), Private("ann", samples.semi()))
  state.roads.put(("ann", "busy"), Private("ann", samples.highway()))
  state.trucks.put(("ann", "busy"), Private("ann", samples.semi()))
  state.woods.put(("ann", "pine"), Private("ann", samples.pine()))
  state.loads.put(("ann", "load"), Private("ann", open_load()))
  state.sheets.put(("ann", "sheet"), sheet_of(weighed_load()))
  state.loaders.put(("ann", "lee"), Private("ann", Loader { name: "lee" }))
  state
}

fn is_allowed(user_id: Str, make_edit: fn(edit State)) -> Bool {
  is_allowed_from(anns_fleet(), user_id, Moment.epoch(), make_edit)
}

fn is_allowed_from(before: State, user_id: Str, now: Moment, make_edit: fn(edit State)) -> Bool {
  var after = copy before, tx = saved_state.fake_tx(user_id, now)
  make_edit(edit after)
  saved_state.run_rules(before, after, edit tx)
  tx.broken_rule is none
}

test "only its manager changes a fleet's roads and trucks" {
  expect is_allowed("ann", state => state.trucks.remove(("ann", "truck")))
  expect not is_allowed("bo", state => state.trucks.remove(("ann", "truck")))
  expect is_allowed("ann", state => state.roads.remove(("ann", "road")))
  expect not is_allowed("bo", state => state.roads.remove(("ann", "road")))

  road = Private("ann", samples.highway())
  expect not is_allowed("bo", state => state.roads.put(("bo", "1"), road))
}

test "a fleet has at most 10,000 roads" {
  road = Private("ann", samples.highway())
  expect is_allowed("ann", state => for i in 2..10_000 { state.roads.put(("ann", "{i}"), road) })
  expect not is_allowed(
    "ann",
    state => for i in 1..10_000 { state.roads.put(("ann", "{i}"), road) },
  )
}

test "a fleet has at most 1,000 trucks" {
  truck = Private("ann", samples.semi())
  expect is_allowed("ann", state => for i in 2..1_000 { state.trucks.put(("ann", "{i}"), truck) })
  expect not is_allowed(
    "ann",
    state => for i in 1..1_000 { state.trucks.put(("ann", "{i}"), truck) },
  )
}

test "only its manager adds or removes a fleet's woods" {
  (user_id, pine) = (each("ann", "lee", "bo"), Private("ann", samples.pine()))
  expect is_allowed(user_id, state => state.woods.remove(("ann", "pine"))) == (user_id == "ann")
  expect is_allowed(user_id, state => state.woods.put(("ann", "1"), pine)) == (user_id == "ann")
}

test "a fleet has at most 1,000 woods" {
  pine = Private("ann", samples.pine())
  expect is_allowed("ann", state => for i in 1..1_000 { state.woods.put(("ann", "{i}"), pine) })
  expect not is_allowed("ann", state => for i in 0..1_000 { state.woods.put(("ann", "{i}"), pine) })
}

test "only a fleet's own people change its loads" {
  expect is_allowed("ann", state => state.loads.remove(("ann", "load")))
  expect not is_allowed("bo", state => state.loads.remove(("ann", "load")))
}

test "an open load's truck and roads can't be deleted" {
  expect not is_allowed("ann", state => state.trucks.remove(("ann", "busy")))
  expect not is_allowed("ann", state => state.roads.remove(("ann", "busy")))
}

const one_log = add("spruce", 1, "front")

// Each state that Ann's load goes through, an hour apart. The last has the same logs and weights as
// the first.
fn history() -> List<Load> {
  var load = weighed_load(), states: List<Load> = [load]
  make(edit load, one_log)
  states.push(load)
  read_scales(edit load, [5_100, 5_500, 5_850], now: Moment.epoch() + 2h)
  states.push(load)
  make(edit load, :remove(Removal { from: "front", logs: 1 }))
  states.push(load)
  read_scales(edit load, [5_100, 5_300, 5_800], now: Moment.epoch() + 4h)
  states + [load]
}

fn save_load(edit state: State, id: Str, load: Load, truck_id: Str = "busy") {
  state.loads.put(("ann", id), Private("ann", OpenLoad { ..open_load(), truck_id, load }))
}

fn may_replace(saved: Load, next: Load, now: Moment) -> Bool {
  var before = anns_fleet()
  save_load(edit before, "load", saved)
  is_allowed_from(before, "ann", now, state => save_load(edit state, "load", next))
}

test "a load can take its next step, and can't be put back as it was" {
  states = history()
  at = each(1..5)
  now = Moment.epoch() + 1h * at
  expect may_replace(states[at - 1], states[at], now)
  for earlier in states[..at] { expect not may_replace(states[at], earlier, now) }
}

test "an old copy of a load can't be weighed until its revision catches up" {
  states = history()
  var old_copy = copy states[0]
  now = Moment.epoch() + 1h
  for _ in 0..each(1, 2) { read_scales(edit old_copy, [5_100, 5_300, 5_800], now: now) }

  expect not may_replace(states[1], old_copy, now)

  // This one has the same logs, but a reading that's late for it could be sent again.
  expect not may_replace(states[4], old_copy, now)
}

test "a revision stands for one set of logs, even if another would weigh the same" {
  var forward = load_of(samples.semi(), [samples.cylinders()], 900), rearward = copy forward
  make(edit forward, add("cylinders", 1, "front"))
  make(edit rearward, add("cylinders", 1, "front", :rear))
  expect forward.tally.weights == rearward.tally.weights
  expect not may_replace(forward, rearward, Moment.epoch())
}

test "a reading is saved only by the change that makes it" {
  states = history()
  expect not may_replace(states[1], states[2], Moment.epoch() + 3h)
  expect not may_replace(weighed_load(), weighed_load(5_801), Moment.epoch())
}

fn new_load(truck: Truck) -> Load { load_of(truck, [samples.spruce()], 900) }

test "a new load has no history" {
  expect is_allowed("ann", state => save_load(edit state, "new", new_load(samples.semi()), "truck"))
  copied = history()[each(0, 1)]
  expect not is_allowed("ann", state => save_load(edit state, "new", copied, "truck"))
}

test "a load has its truck's own ratings, from start to finish" {
  stronger = Truck { ..samples.semi(), max_total_kg: 60_000 }
  expect not is_allowed("ann", state => save_load(edit state, "new", new_load(stronger), "truck"))
  expect not is_allowed(
    "ann",
    state => save_load(edit state, "new", new_load(samples.semi()), "none"),
  )
  expect not is_allowed("ann", state => save_load(edit state, "load", weighed_load(), "truck"))
  expect not may_replace(new_load(samples.semi()), new_load(stronger), Moment.epoch())
}

test "a sheet can't be edited or removed" {
  expect not is_allowed("ann", state => state.sheets.remove(("ann", "sheet")))
  expect not is_allowed(
    "ann",
    state => state.sheets.put(("ann", "sheet"), sheet_of(weighed_load(5_801))),
  )
}

fn clear_as(edit state: State, load: Load, route: Route = samples.highway_route()) {
  state.loads.remove(("ann", "load"))
  state.sheets.put(("ann", "load"), sheet_of(load, route))
}

test "a sheet has to close its load, and show that load's reading" {
  expect is_allowed("ann", state => clear_as(edit state, weighed_load()))
  expect not is_allowed("bo", state => clear_as(edit state, weighed_load()))
  expect not is_allowed("ann", state => clear_as(edit state, weighed_load(5_801)))
  expect not is_allowed(
    "ann",
    state => state.sheets.put(("ann", each("load", "other")), sheet_of(weighed_load())),
  )
}

test "a sheet can't come from an earlier reading with the same weights" {
  var open = open_load(), before = anns_fleet()
  read_scales(edit open.load, [5_100, 5_300, 5_800], now: Moment.epoch() + 1h)
  before.loads.put(("ann", "load"), Private("ann", open))

  now = Moment.epoch() + 2h
  expect is_allowed_from(before, "ann", now, state => clear_as(edit state, open.load))
  expect not is_allowed_from(before, "ann", now, state => clear_as(edit state, weighed_load()))
}

type Mismatch = nothing | other_truck | other_logs | doubtful

test "a sheet needs more in common with its load than the weights" {
  mismatch = each(Mismatch.all)
  name = if mismatch is :other_truck { "Other" } else { "Semi" }
  var saved = new_load(Truck { ..samples.semi(), name })

  // A trailer that weighed more when it was empty makes the last reading doubtful.
  if mismatch is :doubtful { read_scales(edit saved, [5_000, 4_500, 6_000]) }
  logs = if mismatch is :other_logs { 7 } else { 8 }
  make(edit saved, add("spruce", logs, "middle"))

  read_scales(edit saved, [5_100, 5_300, 4_400])

  var before = anns_fleet()
  save_load(edit before, "load", saved)
  is_cleared = is_allowed_from(
    before,
    "ann",
    Moment.epoch(),
    state => clear_as(edit state, weighed_load(4_400)),
  )
  expect is_cleared == (mismatch is :nothing)
}

type Slip = no_road | other_road | extra_road | other_day | extra_day | other_total | other_tandem

test "a sheet has to be checked against its trip's roads and days, as they're saved" {
  var route = samples.highway_route()
  match each(Slip.all) {
    :no_road => route.roads = []
    :other_road => route.roads[0].name = "Highway 17"
    :extra_road => route.roads.push(samples.highway())
    :other_day => route.days = [samples.date("2027-07-02")]
    :extra_day => route.days.push(samples.date("2027-07-02"))
    :other_total => route.roads[0].limits.total_kg += 1
    :other_tandem => route.roads[0].limits.tandem_kg += 1
  }

  expect not is_allowed("ann", state => clear_as(edit state, weighed_load(), route))
}

test "a sheet can't be saved once its trip is over" {
  end = samples.date("2027-07-02").start_of_day() + 12h
  expect is_allowed_from(
    anns_fleet(),
    "ann",
    end - 1s,
    state => clear_as(edit state, weighed_load()),
  )
  expect not is_allowed_from(
    anns_fleet(),
    "ann",
    end,
    state => clear_as(edit state, weighed_load()),
  )
}

test "a loader changes their fleet's loads, and nothing else" {
  expect is_allowed("lee", state => clear_as(edit state, weighed_load()))
  expect not is_allowed("lee", state => state.roads.remove(("ann", "road")))
  expect not is_allowed("lee", state => state.trucks.remove(("ann", "truck")))
  expect not is_allowed(each("lee", "bo"), state => state.loaders.remove(("ann", "lee")))
  expect is_allowed("ann", state => state.loaders.remove(("ann", "lee")))
}

// 8 cubic meters of pine, which have turned out to weigh 594 kg each.
fn pine_load() -> Load {
  pile = wood.Pile { ..samples.cylinders(), wood_id: "pine" }
  var load = load_of(samples.semi(), [pile], 900)
  make(edit load, add("cylinders", 8, "middle"))
  read_scales(edit load, [5_200, 6_200, 7_400])
  load
}

type Meddling = nothing | no_sheet | other_density | other_least | other_wood

test "a loader changes a wood only as a new sheet says" {
  meddling = each(Meddling.all)
  var before = anns_fleet(), pine = Wood { ..samples.pine(), density_kg_m3: 547 }
  save_load(edit before, "load", pine_load())
  before.woods.put(("ann", "fir"), Private("ann", samples.pine()))
  issued = sheet.issue(pine_load(), samples.highway_route(), Moment.epoch(), "lee", samples.woods())

  if meddling is :other_density { pine.density_kg_m3 = 548 }
  if meddling is :other_least { pine.least_kg_m3 = 399 }
  is_saved = is_allowed_from(before, "lee", Moment.epoch(), state => {
    state.woods.put(
      ("ann", if meddling is :other_wood { "fir" } else { "pine" }),
      Private("ann", pine),
    )
    if meddling is not :no_sheet {
      state.loads.remove(("ann", "load"))
      state.sheets.put(("ann", "load"), Private("ann", issued))
    }
  })

  expect is_saved == (meddling is :nothing)
}
