import server/scenarios { kill, start }
import ./samples { birch_json, highway_json, long_spruce_json, pine_json, semi_json, spruce_json }
import ./scenes {
  add_row, load_json, mixed_landing, nearly_full_landing, of_each_wood, one_grab, open_landing,
  Landing, hire, pile_of, rigid_landing, saved_densities, sign_up, trip_json, two_woods_landing,
  with_server,
}

with scenarios

test "a new load starts from the truck's empty weights, and asks for a reading" {
  with_server(() => {
    landing = open_landing(sign_up("ann"))
    reply = landing.client.get("/loads/{landing.id}")
    expect reply.text_at("next.action") == "weigh" and reply.int_at("revision") == 0
    expect reply.int_at("estimate.total_kg") == 14_000
    expect reply.json_at("estimate.total_limit") == `{"kg":46000,"set_by":"Highway 16"}`
    expect landing.client.get("/loads").text_at("items.0.truck") == "Semi"
  })
}

test "a load needs a truck and roads of its own fleet" {
  with_server(() => {
    anns = open_landing(sign_up("ann"))
    bo = sign_up("bo")
    (truck_id, road_id) = (add_row(bo, "/trucks", semi_json), add_row(bo, "/roads", highway_json))
    expect bo.post("/loads", load_json(anns.truck_id, road_id)).text_at("error") == "unknown_truck"
    expect bo.post("/loads", load_json(truck_id, anns.road_id)).text_at("error") == "unknown_road"
    expect bo.get("/loads").int_at("items.size") == 0
  })
}

test "a load holds its truck and roads until it's abandoned" {
  with_server(() => {
    ann = sign_up("ann")
    landing = open_landing(ann)
    expect ann.post("/loads", load_json(landing.truck_id, landing.road_id)).status() == 409
    expect ann.put("/trucks/{landing.truck_id}", semi_json.replace("52000", "9")).status() == 409
    expect ann.delete("/trucks/{landing.truck_id}").status() == 409
    expect ann.delete("/roads/{landing.road_id}").status() == 409

    expect ann.delete("/loads/{landing.id}").status() == 204
    expect ann.delete("/trucks/{landing.truck_id}").status() == 204
    expect ann.delete("/roads/{landing.road_id}").status() == 204
  })
}

test "a trip may use a road twice" {
  with_server(() => {
    ann = sign_up("ann")
    (truck_id, road_id) = (add_row(ann, "/trucks", semi_json), add_row(ann, "/roads", highway_json))
    id = add_row(ann, "/loads", load_json(truck_id, "{road_id}\",\"{road_id}"))
    expect ann.delete("/loads/{id}").status() == 204
    expect ann.delete("/roads/{road_id}").status() == 204
  })
}

test "a proposal is made, weighed and learned from" {
  with_server(() => {
    landing = open_landing(sign_up("ann"))
    proposal = landing.weigh(5_000, 4_500, 4_500, revision: 0)
    expect proposal.text_at("next.action") == "add"

    made = landing.report(proposal.json_at("next.change"), revision: 1)
    expect made.text_at("next.action") == "weigh"
    expect made.json_at("estimate") == proposal.json_at("next.predicted")
    expect made.int_at("estimate.total_kg") == 16_390 and made.int_at("piles.0.logs_left") == 392

    weighed = landing.weigh(5_080, 5_220, 5_610, revision: 2)
    expect weighed.int_at("estimate.total_kg") == 15_910
    expect weighed.int_at("density_kg_m3") == 834 and weighed.text_at("next.action") == "add"
  })
}

test "following the advice leaves half of the steering axle's weight on it" {
  with_server(() => {
    landing = rigid_landing(sign_up("ann"))
    var reply = landing.look()
    while reply.text_at("next.action") == "add" {
      made = landing.report(reply.json_at("next.change"), revision: reply.int_at("revision"))
      (steer, drive) =
        (made.int_at("estimate.axle_groups.0.kg"), made.int_at("estimate.axle_groups.1.kg"))
      reply = landing.weigh(steer, drive, revision: made.int_at("revision"))
    }

    expect reply.text_at("next.action") == "stop"
    expect 2_000 <= reply.int_at("estimate.axle_groups.0.kg") < 2_150
  })
}

test "a reading that doesn't fit the load is refused, and changes nothing" {
  with_server(() => {
    landing = open_landing(sign_up("ann"))
    before = landing.report(one_grab, revision: 0).body
    expect landing.weigh(5_000, 4_500, 4_500, revision: 0).text_at("error") == "stale_revision"
    expect landing.weigh(5_000, 4_500, 0, revision: 1).status() == 400

    for axles in [
      `"steer":1,"drive":1`,
      `"steer":1,"drive":1,"pup":1`,
      `"steer":1,"drive":1,"trailer":1,"pup":1`,
    ] {
      body = `{"revision":1,"axles_kg":{AXLES}}`.replace("AXLES", axles)
      expect landing.client.post("/loads/{landing.id}/readings", body).text_at("error")
        == "wrong_axles"
    }

    expect landing.look().body == before
  })
}

test "a pile may turn out to have more logs than were counted" {
  with_server(() => {
    landing = nearly_full_landing(sign_up("ann"), long_spruce_json.replace("300", "82"))
    added = landing.add(6, "spruce", "rear", revision: 4)
    expect added.status() == 200
    expect added.int_at("piles.0.logs_left") == 0 and added.text_at("next.action") == "weigh"
    expect landing.clear().text_at("error") == "not_weighed"

    removed = landing.report(`{"type":"remove","from":"rear","logs":5}`, revision: 5)
    expect removed.int_at("piles.0.logs_left") == 1
  })
}

test "turning logs on a legal truck doesn't stop its load early" {
  with_server(() => {
    landing = nearly_full_landing(sign_up("ann"))
    expect landing.look().int_at("next.change.logs") == 1
    turn = `{"type":"shift","from":"rear","logs":1,"to":"rear","thick_ends":"front"}`
    for revision in 4..14 {
      expect landing.report(turn, revision: revision).status() == 200
    }

    reply = landing.weigh(6_300, 16_400, 22_500, revision: 14)
    expect reply.text_at("next.action") == "add" and reply.int_at("next.change.logs") == 1
  })
}

test "a lowered limit or a new trip applies to an open load at once" {
  with_server(() => {
    ann = sign_up("ann")
    landing = open_landing(ann)
    _ = landing.report(one_grab, revision: 0)
    expect landing.weigh(5_100, 5_400, 5_900, revision: 1).text_at("next.action") == "add"

    expect ann.put("/roads/{landing.road_id}", highway_json.replace("17000", "5300")).status()
      == 200
    expect landing.look().text_at("next.action") == "shift"

    forest = add_row(ann, "/roads", samples.forest_road_json)
    reply = ann.put("/loads/{landing.id}/trip", trip_json(forest, "2027-03-15"))
    expect reply.text_at("estimate.axle_groups.1.limit.set_by") == "Forest road (thaw)"
    expect reply.text_at("next.action") == "add"
    expect ann.put("/loads/{landing.id}/trip", trip_json("nowhere")).status() == 422
  })
}

test "piles can be added, up to 20" {
  with_server(() => {
    landing = open_landing(sign_up("ann"))
    path = "/loads/{landing.id}/piles"
    expect landing.client.post(path, spruce_json).text_at("error") == "pile_exists"
    for n in 2..=20 {
      expect landing.client.post(path, spruce_json.replace("spruce", "{n}")).int_at("piles.size")
        == n
    }

    expect landing.client.post(path, spruce_json.replace("spruce", "21")).status() == 409
  })
}

// ## Several woods

fn densities(reply: scenarios.Reply) -> List<Int> { of_each_wood(reply, "density_kg_m3") }

test "a reply has each wood's volume and density, and their mean" {
  with_server(() => {
    landing = two_woods_landing(sign_up("ann"))
    reply = landing.look()
    expect reply.json_at("woods")
      == `[{"wood_id":"PINE","name":"pine","volume_m3":15.643,"density_kg_m3":573},{"wood_id":"BIRCH","name":"birch","volume_m3":15.643,"density_kg_m3":1084}]`
        .replace("PINE", reply.text_at("piles.0.wood_id"))
        .replace("BIRCH", reply.text_at("piles.1.wood_id"))
    expect reply.int_at("density_kg_m3") == 828

    edited = pine_json.replace("pine", "fir").replace("500", "700")
    expect landing.client.put(landing.wood_path(0), edited).status() == 200
    expect landing.look().body == reply.body.replace(`"name":"pine","vol`, `"name":"fir","vol`)
  })
}

test "woods are listed once each, in the order of the piles, and only if a pile names one" {
  with_server(() => {
    ann = sign_up("ann")
    (landing, pine) = (scenes.weighed_landing(ann), add_row(ann, "/woods", pine_json))
    expect not landing.look().contains("wood")

    _ = landing.add_pile(pile_of("a", pine))
    _ = landing.add_pile(spruce_json.replace("spruce", "b"))
    reply = landing.add_pile(pile_of("c", pine))
    expect densities(reply) == [934, 500] and reply.int_at("density_kg_m3") == 934
    expect reply.json_at("woods.0") == `{"volume_m3":2.389,"density_kg_m3":934}`

    emptied = landing.report(`{"type":"remove","from":"middle","logs":8}`)
    expect emptied.int_at("density_kg_m3") == 934
  })
}

test "with no logs on and no unnamed pile, a load's density is its first guess" {
  with_server(() => {
    ann = sign_up("ann")
    (truck_id, road_id) = (add_row(ann, "/trucks", semi_json), add_row(ann, "/roads", highway_json))
    body = load_json(truck_id, road_id, pile_of("pine", add_row(ann, "/woods", pine_json)))
    reply = ann.post("/loads", body.replace(`"piles"`, `"density_kg_m3":750,"piles"`))
    expect reply.int_at("density_kg_m3") == 750 and densities(reply) == [500]
  })
}

test "a log of light wood is proposed where one of heavy wood wouldn't fit" {
  with_server(() => {
    landing = two_woods_landing(sign_up("ann"))
    road = "/roads/{landing.road_id}"
    _ = landing.client.put(road, highway_json.replace("46000", "40300"))
    reply = landing.look()
    expect reply.text_at("next.action") == "add" and reply.text_at("next.change.pile") == "pine"
    expect reply.int_at("next.change.logs") == 1
    expect reply.int_at("next.predicted.total_kg") == 40_225

    _ = landing.client.put(road, highway_json.replace("46000", "40200"))
    expect landing.look().text_at("next.action") == "stop"
    expect landing.report(`{"type":"remove","from":"rear","logs":6}`).int_at("estimate.total_kg")
      == 40_000 - 2_544
  })
}

test "a reading is judged once, by the least densities that are saved at the time" {
  is_lowered = each(false, true)
  with_server(() => {
    landing = mixed_landing(sign_up("ann"))
    for bunk in ["front", "rear"] { _ = landing.add(40, "birch", bunk) }
    expect landing.weigh(6_300, 16_400, 17_900).text_at("next.action") == "check_scales"
    if is_lowered {
      expect landing.client.put(landing.wood_path(1), birch_json.replace("900", "800")).status()
        == 200
    }

    expect landing.look().text_at("next.action") == "check_scales"
    expect landing.clear().status() == 409
      and landing.clear().text_at("error") == "doubtful_reading"

    reply = landing.weigh(6_300, 16_400, if is_lowered { 17_900 } else { 18_000 })
    expect reply.text_at("next.action") == "add"
    expect densities(reply)[1] == if is_lowered { 852 } else { 900 }
  })
}

// ## Retractions

fn axles_kg(reply: scenarios.Reply) -> List<Int> {
  List.filled_by(3, i => reply.int_at("estimate.axle_groups.{i}.kg"))
}

// Whether a reply has the logs, the estimate and the woods that an earlier one had.
fn is_back_at(reply: scenarios.Reply, earlier: scenarios.Reply) -> Bool {
  ["bundles", "piles", "estimate", "woods", "volume_m3", "density_kg_m3"].all(field => {
    reply.json_at(field) == earlier.json_at(field)
  })
}

test "birch that was reported as pine and weighed leaves no trace once that's retracted" {
  with_server(() => {
    ann = sign_up("ann")
    landing = Landing { ..two_woods_landing(ann), client: hire(ann, "lee").1 }
    before = landing.look()
    _ = landing.add(6, "pine", "front")
    expect densities(landing.weigh(6_070, 14_100, 22_380))[0] == 638

    reply = landing.retract(revision: 7)
    expect reply.status() == 200 and reply.int_at("revision") == 8 and is_back_at(reply, before)
    expect reply.int_at("bundles.size") == 2
    for i in 0..2 {
      expect reply.int_at("bundles.{i}.logs") == 40 and reply.int_at("piles.{i}.logs_left") == 260
    }

    expect densities(reply) == [573, 1_084] and axles_kg(reply) == [5_890, 12_450, 21_660]

    _ = landing.add(6, "birch", "front")
    _ = landing.weigh(6_070, 14_100, 22_380)
    expect of_each_wood(landing.clear(), "kg") == [9_000, 19_550]
    expect saved_densities(ann) == [536, 1_042]
  })
}

test "retracting a removal or a shift makes its bundle whole again" {
  with_server(() => {
    landing = two_woods_landing(sign_up("ann"))
    before = landing.look()
    for change in [
      `{"type":"remove","from":"rear","logs":10}`,
      `{"type":"shift","from":"rear","logs":10,"to":"front","thick_ends":"front"}`,
    ] {
      expect landing.report(change).status() == 200
      reply = landing.retract()
      expect is_back_at(reply, before) and reply.int_at("bundles.size") == 2
      expect reply.int_at("bundles.1.logs") == 40 and reply.int_at("piles.1.logs_left") == 260
    }
  })
}

test "a retraction goes back one report, and the one before it is still to be weighed" {
  with_server(() => {
    landing = mixed_landing(sign_up("ann"))
    _ = landing.add(30, "pine", "front")
    _ = landing.add(100, "birch", "rear")
    expect landing.retract().int_at("estimate.total_kg") == 19_867  // The pine is rounded up.

    again = landing.retract()
    expect again.status() == 409 and again.text_at("error") == "nothing_to_retract"

    _ = landing.add(10, "birch", "rear")
    expect densities(landing.weigh(5_550, 9_400, 9_630)) == [549, 1_045]
  })
}

test "a retraction takes back the wider margin, and adding the log back doesn't" {
  is_retracted = each(true, false)
  with_server(() => {
    landing = two_woods_landing(sign_up("ann"))
    road = "/roads/{landing.road_id}"
    _ = landing.client.put(road, highway_json.replace("46000", "39900"))
    _ = landing.report(`{"type":"remove","from":"rear","logs":1}`)
    _ = if is_retracted { landing.retract() } else { landing.add(1, "birch", "rear") }
    _ = landing.client.put(road, highway_json.replace("46000", "40270"))

    reply = landing.weigh(5_890, 12_450, 21_660)
    expect reply.text_at("next.action") == if is_retracted { "add" } else { "stop" }
    if is_retracted {
      expect reply.text_at("next.change.pile") == "pine" and reply.int_at("next.change.logs") == 1
    }
  })
}

test "a reading after a retraction is judged and learned from as if there had been no report" {
  with_server(() => {
    landing = two_woods_landing(sign_up("ann"))
    _ = landing.add(6, "pine", "front")
    _ = landing.weigh(6_070, 14_100, 22_380)
    _ = landing.retract()
    reply = landing.weigh(5_890, 12_450, 21_960)
    expect reply.text_at("next.action") == "add" and densities(reply) == [573, 1_102]
  })
}

test "a retraction keeps later piles and trips, works after a restart, and isn't repeated" {
  with_server(() => {
    landing = two_woods_landing(sign_up("ann"))
    bundles = landing.look().json_at("bundles")
    _ = landing.add(6, "pine", "front")
    _ = landing.add_pile(long_spruce_json)
    tomorrow = trip_json(landing.road_id, "2027-03-02")
    _ = landing.client.put("/loads/{landing.id}/trip", tomorrow)
    expect landing.add(6, "pine", "roof").int_at("revision") == 7

    kill()
    start([])
    reply = landing.with_key("oops").retract(revision: 7)
    expect reply.json_at("bundles") == bundles and reply.json_at("trip") == tomorrow
    expect reply.int_at("piles.size") == 3 and densities(reply) == [573, 1_084, 1_000]

    expect landing.with_key("oops").retract(revision: 7).body == reply.body
    expect landing.look().body == reply.body and reply.int_at("revision") == 8
  })
}

test "a retraction that's refused changes nothing" {
  with_server(() => {
    landing = mixed_landing(sign_up("ann"))
    unloaded = landing.look()
    for (revision, code) in [(1, "nothing_to_retract"), (0, "stale_revision")] {
      refused = landing.retract(revision: revision)
      expect refused.status() == 409 and refused.text_at("error") == code
    }

    expect landing.look().body == unloaded.body and unloaded.int_at("revision") == 1

    _ = landing.add(40, "pine", "front")
    weighed = landing.weigh(5_650, 10_300, 7_050)
    expect landing.retract(revision: 2).text_at("error") == "stale_revision"
    expect Landing { ..landing, client: sign_up("bo") }.retract(revision: 3).status() == 404
    expect landing.look().body == weighed.body and landing.clear().status() == 201
    expect landing.retract(revision: 3).status() == 409
      and landing.retract(revision: 3).text_at("error") == "cleared"
  })
}

test "no reading from before a retraction can clear the load" {
  is_weighed_since = each(false, true)
  with_server(() => {
    landing = two_woods_landing(sign_up("ann"))
    _ = landing.add(6, "pine", "front")
    if is_weighed_since { _ = landing.weigh(6_070, 14_100, 22_380) }
    reply = landing.retract()
    expect reply.text_at("next.action") == "weigh"

    late = landing.weigh(5_890, 12_450, 21_660, revision: reply.int_at("revision") - 1)
    expect late.text_at("error") == "stale_revision"
    expect landing.clear().text_at("error") == "not_weighed"

    _ = landing.weigh(5_890, 12_450, 21_660)
    expect of_each_wood(landing.clear(), "kg") == [9_000, 17_000]
  })
}
