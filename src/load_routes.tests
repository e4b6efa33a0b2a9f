import server/scenarios
import ./samples { highway_json, long_spruce_json, semi_json, spruce_json }
import ./scenes {
  add_row, load_json, nearly_full_landing, one_grab, open_landing, rigid_landing, sign_up,
  trip_json, with_server,
}

with scenarios

test "a new load starts from the truck's empty weights, and asks for a reading" {
  with_server(() => {
    landing = open_landing(sign_up("ann"))
    reply = landing.client.get("/loads/{landing.id}")
    expect reply.text_at("next.action") == "weigh" and reply.int_at("revision") == 0
    expect reply.int_at("estimate.total_kg") == 14_000
    expect reply.json_at("estimate.total_limit") == `{"kg":46000,"set_by":"Highway 16"}`
    expect landing.client.get("/loads").text_at("items.0.truck") == "Semi"
  })
}

test "a load needs a truck and roads of its own fleet" {
  with_server(() => {
    anns = open_landing(sign_up("ann"))
    bo = sign_up("bo")
    (truck_id, road_id) = (add_row(bo, "/trucks", semi_json), add_row(bo, "/roads", highway_json))
    expect bo.post("/loads", load_json(anns.truck_id, road_id)).text_at("error") == "unknown_truck"
    expect bo.post("/loads", load_json(truck_id, anns.road_id)).text_at("error") == "unknown_road"
    expect bo.get("/loads").int_at("items.size") == 0
  })
}

test "a load holds its truck and roads until it's abandoned" {
  with_server(() => {
    ann = sign_up("ann")
    landing = open_landing(ann)
    expect ann.post("/loads", load_json(landing.truck_id, landing.road_id)).status() == 409
    expect ann.put("/trucks/{landing.truck_id}", semi_json.replace("52000", "9")).status() == 409
    expect ann.delete("/trucks/{landing.truck_id}").status() == 409
    expect ann.delete("/roads/{landing.road_id}").status() == 409

    expect ann.delete("/loads/{landing.id}").status() == 204
    expect ann.delete("/trucks/{landing.truck_id}").status() == 204
    expect ann.delete("/roads/{landing.road_id}").status() == 204
  })
}

test "a trip may use a road twice" {
  with_server(() => {
    ann = sign_up("ann")
    (truck_id, road_id) = (add_row(ann, "/trucks", semi_json), add_row(ann, "/roads", highway_json))
    id = add_row(ann, "/loads", load_json(truck_id, "{road_id}\",\"{road_id}"))
    expect ann.delete("/loads/{id}").status() == 204
    expect ann.delete("/roads/{road_id}").status() == 204
  })
}

test "a proposal is made, weighed and learned from" {
  with_server(() => {
    landing = open_landing(sign_up("ann"))
    proposal = landing.weigh(0, 5_000, 4_500, 4_500)
    expect proposal.text_at("next.action") == "add"

    made = landing.report(1, proposal.json_at("next.change"))
    expect made.text_at("next.action") == "weigh"
    expect made.json_at("estimate") == proposal.json_at("next.predicted")
    expect made.int_at("estimate.total_kg") == 16_390 and made.int_at("piles.0.logs_left") == 392

    weighed = landing.weigh(2, 5_080, 5_220, 5_610)
    expect weighed.int_at("estimate.total_kg") == 15_910
    expect weighed.int_at("density_kg_m3") == 834 and weighed.text_at("next.action") == "add"
  })
}

test "following the advice leaves half of the steering axle's weight on it" {
  with_server(() => {
    landing = rigid_landing(sign_up("ann"))
    var reply = landing.look()
    while reply.text_at("next.action") == "add" {
      made = landing.report(reply.int_at("revision"), reply.json_at("next.change"))
      (steer, drive) =
        (made.int_at("estimate.axle_groups.0.kg"), made.int_at("estimate.axle_groups.1.kg"))
      reply = landing.weigh(made.int_at("revision"), steer, drive)
    }

    expect reply.text_at("next.action") == "stop"
    expect 2_000 <= reply.int_at("estimate.axle_groups.0.kg") < 2_150
  })
}

test "a report that doesn't fit the load is refused, and records no logs" {
  with_server(() => {
    landing = open_landing(sign_up("ann"))
    before = landing.report(0, one_grab).body
    expect landing.report(0, one_grab).body
      == `{"error":"stale_revision","message":"The load isn't at that revision. Look at it again.","revision":2}`
    expect landing.report(2, one_grab.replace("middle", "roof")).text_at("error") == "unknown_bunk"
    expect landing.report(3, `{"type":"remove","from":"middle","logs":9}`).status() == 409
    expect landing.look().body == before.replace(`"revision":1`, `"revision":4`)
  })
}

test "a reading that doesn't fit the load is refused, and changes nothing" {
  with_server(() => {
    landing = open_landing(sign_up("ann"))
    before = landing.report(0, one_grab).body
    expect landing.weigh(0, 5_000, 4_500, 4_500).text_at("error") == "stale_revision"
    expect landing.weigh(1, 5_000, 4_500, 0).status() == 400

    for axles in [
      `"steer":1,"drive":1`,
      `"steer":1,"drive":1,"pup":1`,
      `"steer":1,"drive":1,"trailer":1,"pup":1`,
    ] {
      body = `{"revision":1,"axles_kg":{AXLES}}`.replace("AXLES", axles)
      expect landing.client.post("/loads/{landing.id}/readings", body).text_at("error")
        == "wrong_axles"
    }

    expect landing.look().body == before
  })
}

test "a pile may turn out to have more logs than were counted" {
  with_server(() => {
    landing = nearly_full_landing(sign_up("ann"), long_spruce_json.replace("300", "82"))
    added = landing.add(4, 6, "rear")
    expect added.status() == 200
    expect added.int_at("piles.0.logs_left") == 0 and added.text_at("next.action") == "weigh"
    expect landing.clear().text_at("error") == "not_weighed"

    removed = landing.report(5, `{"type":"remove","from":"rear","logs":5}`)
    expect removed.int_at("piles.0.logs_left") == 1
  })
}

test "turning logs on a legal truck doesn't stop its load early" {
  with_server(() => {
    landing = nearly_full_landing(sign_up("ann"))
    expect landing.look().int_at("next.change.logs") == 1
    turn = `{"type":"shift","from":"rear","logs":1,"to":"rear","thick_ends":"front"}`
    for revision in 4..14 { expect landing.report(revision, turn).status() == 200 }

    reply = landing.weigh(14, 6_300, 16_400, 22_500)
    expect reply.text_at("next.action") == "add" and reply.int_at("next.change.logs") == 1
  })
}

test "a lowered limit or a new trip applies to an open load at once" {
  with_server(() => {
    ann = sign_up("ann")
    landing = open_landing(ann)
    _ = landing.report(0, one_grab)
    expect landing.weigh(1, 5_100, 5_400, 5_900).text_at("next.action") == "add"

    expect ann.put("/roads/{landing.road_id}", highway_json.replace("17000", "5300")).status()
      == 200
    expect landing.look().text_at("next.action") == "shift"

    forest = add_row(ann, "/roads", samples.forest_road_json)
    reply = ann.put("/loads/{landing.id}/trip", trip_json(forest, "2027-03-15"))
    expect reply.text_at("estimate.axle_groups.1.limit.set_by") == "Forest road (thaw)"
    expect reply.text_at("next.action") == "add"
    expect ann.put("/loads/{landing.id}/trip", trip_json("nowhere")).status() == 422
  })
}

test "piles can be added, up to 20" {
  with_server(() => {
    landing = open_landing(sign_up("ann"))
    path = "/loads/{landing.id}/piles"
    expect landing.client.post(path, spruce_json).text_at("error") == "pile_exists"
    for n in 2..=20 {
      expect landing.client.post(path, spruce_json.replace("spruce", "{n}")).int_at("piles.size")
        == n
    }

    expect landing.client.post(path, spruce_json.replace("spruce", "21")).status() == 409
  })
}
