// Checks the built server on the largest load that its limits allow, and that a kill loses nothing.
import error
import exec
import json
import unix
import web
import ./built_server { Guidance, Saved, sign_up, start }

// The names are as long as they may be, and differ only at the end.
fn name(number: Int) -> Text { "{number}".pad_start(80, 'x') }

// Fills in a template whose holes are $0, $1 and so on.
fn fill(template: Str, values: [Text]) -> Text {
  var text = Text(template)
  for i, value in values { text = text.replace("${i}", value) }
  text
}

fn list_of(size: Size, item: fn(Int) -> Text) -> Text {
  List.filled_by(size, i => item(i)).join(",")
}

fn road(tandem_kg: Int) -> Text {
  limits = fill(`{"total_kg":500000,"steer_kg":1,"single_kg":1,"tandem_kg":$0,"tridem_kg":1}`, [
    "{tandem_kg}",
  ])
  seasons = list_of(24, i => fill(`{"name":"$0","from":"01-01","through":"12-31","limits":$1}`, [
    name(i),
    limits,
  ]))
  fill(`{"name":"$0","limits":$1,"seasons":[$2]}`, [name(0), limits, seasons])
}

// A tractor and six semi-trailers, with every bunk on the last of them.
fn truck() -> Text {
  groups = list_of(8, i => {
    hitch = if i < 2 { "null" } else { "{i * 5_000 - 5_500}" }
    fill(`{"name":"$0","kind":"tandem","at_mm":$1,"hitch_mm":$2,"empty_kg":5000,"max_kg":90000}`, [
      name(i),
      "{i * 5_000}",
      hitch,
    ])
  })

  bunks = list_of(8, i => {
    fill(
      `{"name":"$0","rear_axles":"$1","center_mm":$2,"width_mm":10000,"height_mm":10000,"min_log_mm":1000,"max_log_mm":30000}`,
      [name(i), name(7), "{30_000 + i * 600}"],
    )
  })

  fill(`{"name":"$0","max_total_kg":500000,"axle_groups":[$1],"bunks":[$2]}`, [
    name(0),
    groups,
    bunks,
  ])
}

// Each pile names its own wood, unless there are none.
fn new_load(truck_id: Str, road_ids: [Text], wood_ids: [Text]) -> Text {
  days = list_of(14, i => json.quote("9999-01-{(i + 1).zero_pad(2)}"))
  piles = list_of(20, i => {
    fill(
      `{"name":"$0","logs":100000,"logs_per_grab":100,"length_mm":1000,"thick_end_mm":50,"thin_end_mm":40,"wood_id":$1}`,
      [name(i), if wood_ids.is_empty() { "null" } else { json.quote(wood_ids[i]) }],
    )
  })

  fill(`{"truck_id":"$0","trip":{"road_ids":$1,"days":[$2]},"piles":[$3]}`, [
    truck_id,
    json.encode(road_ids),
    days,
    piles,
  ])
}

// Each bunk ends up with 100 logs on top, which gives the most ways to shift them. Every pile is
// drawn on, and most bundles are of the last, which takes the longest to find.
fn addition(revision: Int) -> Text {
  logs = if revision < 7 or revision >= 498 { 100 } else { 1 }
  pile = if 7 <= revision < 26 { revision - 7 } else { 19 }
  fill(
    `{"revision":$0,"change":{"type":"add","pile":"$1","logs":$2,"bunk":"$3","thick_ends":"front"}}`,
    ["{revision}", name(pile), "{logs}", name(min(revision, 7))],
  )
}

fn reading(revision: Int) -> Text {
  axles =
    list_of(8, i => fill(`"$0":$1`, [name(i), "{if i < 6 { 5_000 } else { i * 400 + 3_400 }}"]))
  fill(`{"revision":$0,"axles_kg":{$1}}`, ["{revision}", axles])
}

fn expect_advice(action: Str, call: fn() -> Guidance fails error.Error) {
  started = Clock.monotonic()
  guidance = call()
  Console.print("{guidance.next.action} took {Clock.monotonic() - started}")
  if guidance.next.action != action { panic("the advice is wrong") }
}

fn main() {
  options = exec.Start { error: :inherit }
  var server = start(options)
  api = sign_up("ann")

  var road_ids = List<Text>()
  for _ in 0..50 {
    road_ids.push(api.post_json<Saved>("/roads", road(90_000)).id)
  }

  var wood_ids = List<Text>()
  for i in 0..1_000 {
    wood = fill(`{"name":"$0","density_kg_m3":1000,"least_kg_m3":900}`, [name(i)])
    wood_ids.push(api.post_json<Saved>("/woods", wood).id)
  }

  ids = [fill_truck(api, road_ids, []), fill_truck(api, road_ids, wood_ids)]

  // The loads and their readings are really on the disk.
  _ = exec.stop(server, :kill, 0s)
  server = start(options)
  set_limit(api, road_ids[49], 6_200)
  for id in ids {
    retract_twice(api, id)
    _ = api.post_json<Saved>("/loads/{id}/clear", "\{}")
    _ = api.get("/sheets/{id}/text")
  }

  // On Windows, :term is a kill.
  stopped = exec.stop(server, :term, 10s)
  if stopped is not :exited(0) and Process.system() is not :windows {
    panic("the server didn't stop cleanly")
  }
}

// Returns the id of an open load that's just over a limit.
fn fill_truck(api: web.Client, road_ids: [Text], wood_ids: [Text]) -> Text {
  set_limit(api, road_ids[49], 90_000)
  truck_id = api.post_json<Saved>("/trucks", truck()).id
  id = api.post_json<Saved>("/loads", new_load(truck_id, road_ids, wood_ids)).id
  for revision in 0..499 {
    _ = api.post_json<Guidance>("/loads/{id}/changes", addition(revision))
  }

  expect_advice("add", () => api.post_json<Guidance>("/loads/{id}/readings", reading(499)))

  set_limit(api, road_ids[49], 6_100)
  expect_advice("shift", () => api.post_json<Guidance>("/loads/{id}/readings", reading(500)))
  expect_advice("shift", () => api.get_json<Guidance>("/loads/{id}"))
  id
}

// Takes back a report from before the kill, and then one that made the most bundles that a load may
// have. The load ends up with the logs and the reading that it had.
fn retract_twice(api: web.Client, id: Str) {
  expect_advice("weigh", () => api.post_json<Guidance>("/loads/{id}/retract", `{"revision":501}`))
  for revision in [502, 503] {
    _ = api.post_json<Guidance>("/loads/{id}/changes", addition(revision))
  }

  expect_advice("weigh", () => api.post_json<Guidance>("/loads/{id}/retract", `{"revision":504}`))
  _ = api.post_json<Guidance>("/loads/{id}/readings", reading(505))
}

fn set_limit(api: web.Client, road_id: Str, tandem_kg: Int) {
  body = road(tandem_kg)
  _ = api.request("/roads/{road_id}", web.Request {
    method: "PUT",
    body: :bytes("application/json", body),
  })
}
