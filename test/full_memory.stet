// Checks that a report isn't overlooked when the built server's memory is full. A scene has no
// memory limit, so it can't show that.
import exec
import json
import web
import ./built_server { Guidance, Saved, sign_up }

const limits =
  `{"total_kg":46000,"steer_kg":7000,"single_kg":9100,"tandem_kg":17000,"tridem_kg":24000}`

// The truck and the pile in README.md.
const truck = `{"name":"Semi 7","max_total_kg":52000,"axle_groups":[{"name":"steer","kind":"steer","at_mm":0,"empty_kg":5000,"max_kg":6500},{"name":"drive","kind":"tandem","at_mm":5000,"empty_kg":4500,"max_kg":21000},{"name":"trailer","kind":"tridem","at_mm":14500,"hitch_mm":4500,"empty_kg":4500,"max_kg":27000}],"bunks":[{"name":"front","rear_axles":"trailer","center_mm":7500,"width_mm":2300,"height_mm":2800,"min_log_mm":3000,"max_log_mm":6000},{"name":"rear","rear_axles":"trailer","center_mm":13500,"width_mm":2300,"height_mm":2800,"min_log_mm":3000,"max_log_mm":6000}]}`
const pile = `{"name":"spruce","logs":300,"logs_per_grab":6,"length_mm":5500,"thick_end_mm":340,"thin_end_mm":260}`

fn start_with(memory: Setting) -> exec.Child {
  built_server.start(exec.Start { settings: [exec.EnvVar { name: "STET_MEMORY", value: memory }] })
}

// Returns the reply's status.
fn post(api: web.Client, path: Url, body: Str) -> Int {
  call = web.Request { method: "POST", body: :bytes("application/json", body) }
  :response(reply) = api.send(path, call) else panic("the server didn't answer")
  reply.status
}

fn road(seasons: Size) -> Text {
  name = "x".repeat(80)
  season = "\{\"name\":\"{name}\",\"from\":\"01-01\",\"through\":\"12-31\",\"limits\":{limits}}"
  "\{\"name\":\"{name}\",\"limits\":{limits},\"seasons\":[{List.filled(seasons, season).join(",")}]}"
}

fn report(revision: Int, change: Str) -> Text { "\{\"revision\":{revision},\"change\":{change}}" }

fn addition(logs: Int, bunk: Str) -> Text {
  `{"type":"add","pile":"spruce","logs":LOGS,"bunk":"BUNK","thick_ends":"front"}`
    .replace("LOGS", "{logs}")
    .replace("BUNK", bunk)
}

fn reading(revision: Int, steer: Int, drive: Int, trailer: Int) -> Text {
  axles_kg = json.object().put("steer", steer).put("drive", drive).put("trailer", trailer)
  json.object().put("revision", revision).object("axles_kg", axles_kg).finish()
}

// Returns the id of a load that could be cleared, and is at revision 4.
fn seventy_logs(api: web.Client) -> Text {
  body = `{"truck_id":"TRUCK","trip":{"road_ids":["ROAD"],"days":["9999-01-01"]},"piles":[PILE]}`
    .replace("TRUCK", api.post_json<Saved>("/trucks", truck).id)
    .replace("ROAD", api.post_json<Saved>("/roads", road(0)).id)
    .replace("PILE", pile)
  id = api.post_json<Saved>("/loads", body).id
  _ = api.post_json<Saved>("/loads/{id}/readings", reading(0, 5_000, 4_500, 4_500))
  _ = api.post_json<Saved>("/loads/{id}/changes", report(1, addition(35, "front")))
  _ = api.post_json<Saved>("/loads/{id}/changes", report(2, addition(35, "rear")))
  _ = api.post_json<Saved>("/loads/{id}/readings", reading(3, 6_160, 14_950, 20_260))
  id
}

fn fill_memory() {
  strangers = List.filled_by(5, i => sign_up("stranger{i}"))
  var status = 201
  for stranger in strangers {
    for body in [road(24), road(0)] {
      status = 201
      while status == 201 { status = post(stranger, "/roads", body) }
    }
  }

  if status != 507 { panic("memory isn't full") }
}

// Reports that add to a load's row or don't, and that it would accept or refuse.
fn reports() -> List<Text> {
  [
    report(4, addition(20, "rear")),
    report(4, `{"type":"shift","from":"rear","logs":5,"to":"front","thick_ends":"front"}`),
    report(4, `{"type":"remove","from":"rear","logs":5}`),
    report(4, `{"type":"remove","from":"rear","logs":36}`),
    report(4, addition(20, "roof")),
    report(3, addition(20, "rear")),
  ]
}

// Neither the reading that it had, nor one that was taken before the report, can clear a load.
fn expect_unweighed(api: web.Client, id: Str) {
  if post(api, "/loads/{id}/readings", reading(4, 6_160, 14_950, 20_260)) == 200 {
    panic("a reading from before a report was saved")
  }

  if post(api, "/loads/{id}/clear", "\{}") == 201 { panic("a load was cleared after a report") }
  if api.get_json<Guidance>("/loads/{id}").next.action != "weigh" {
    panic("a load isn't waiting to be weighed")
  }
}

fn main() {
  var server = start_with("64M")  // More only takes longer to fill.
  (ann, bo) = (sign_up("ann"), sign_up("bo"))
  ids = List.filled_by(2 * reports().size, _ => seventy_logs(ann))
  unreported_id = seventy_logs(ann)
  fill_memory()

  // Each report is sent to one load without a key, and to another with one.
  for i, id in ids {
    var sender = copy ann
    if i % 2 == 1 { sender.headers.push(("idempotency-key", id)) }
    _ = post(sender, "/loads/{id}/changes", reports()[i / 2])
    expect_unweighed(ann, id)
  }

  // Another fleet's report does nothing, even now.
  _ = post(bo, "/loads/{unreported_id}/changes", reports()[0])

  // The readings don't come back with a restart, or once there's room.
  _ = exec.stop(server, :kill, 0s)
  server = start_with("1G")
  for id in ids {
    expect_unweighed(ann, id)
    revision = ann.get_json<Guidance>("/loads/{id}").revision
    _ = ann.post_json<Saved>("/loads/{id}/readings", reading(revision, 6_160, 14_950, 20_260))
  }

  _ = ann.post_json<Saved>("/loads/{unreported_id}/clear", "\{}")
  _ = exec.stop(server, :kill, 0s)
}
