import server/scenarios { day, wait }
import ./samples { highway_json }
import ./scenes { one_grab, open_landing, sign_up, trip_json, weighed_landing, with_server }

with scenarios

test "a sheet shows the reading, closes the load and frees the truck" {
  with_server(() => {
    ann = sign_up("ann")
    landing = weighed_landing(ann)
    issued = landing.clear()
    expect issued.status() == 201 and issued.text_at("cleared_by") == "ann"
    expect issued.int_at("weights.total_kg") == 16_200 and issued.int_at("payload_kg") == 2_200
    expect issued.int_at("weights.axle_groups.2.kg") == 5_800
    expect issued.json_at("volume_m3") == "2.389"

    for reply in [landing.clear(), landing.report(2, one_grab), landing.look()] {
      expect reply.text_at("error") == "cleared"
    }

    expect ann.delete("/trucks/{landing.truck_id}").status() == 204
    expect ann.delete("/roads/{landing.road_id}").status() == 204
    expect ann.get("/sheets/{landing.id}").body == issued.body
    expect ann.get("/sheets/{landing.id}/text").body.starts_with("LOAD SHEET {landing.id}\n")
    expect ann.get("/sheets").text_at("items.0.id") == landing.id
  })
}

test "any change needs a new reading before the load is cleared" {
  change = each(
    one_grab,
    `{"type":"shift","from":"middle","logs":1,"to":"middle","thick_ends":"front"}`,
    `{"type":"remove","from":"middle","logs":1}`,
  )

  with_server(() => {
    landing = weighed_landing(sign_up("ann"))
    expect landing.report(2, change).status() == 200
    expect landing.clear().text_at("error") == "not_weighed"

    // This was taken before the change, and arrives after it.
    expect landing.weigh(2, 5_100, 5_300, 5_800).status() == 409
    expect landing.clear().text_at("error") == "not_weighed"

    expect landing.weigh(3, 5_100, 5_400, 6_000).status() == 200
    expect landing.clear().status() == 201
  })
}

test "an empty truck isn't cleared, and nor is one whose latest reading is doubtful" {
  with_server(() => {
    ann = sign_up("ann")
    unloaded = open_landing(ann)
    _ = unloaded.weigh(0, 5_000, 4_500, 4_500)
    expect unloaded.clear().text_at("error") == "empty"

    landing = weighed_landing(ann)
    expect landing.weigh(2, 5_100, 5_300, 1).text_at("next.action") == "check_scales"
    expect landing.clear().text_at("error") == "doubtful_reading"
  })
}

test "a load is cleared at today's limit, and not a kilogram over it" {
  (listed, exact) = each(("17000", 5_300), ("46000", 16_200))
  with_server(() => {
    landing = weighed_landing(sign_up("ann"))
    road = "/roads/{landing.road_id}"
    _ = landing.client.put(road, highway_json.replace(listed, "{exact - 1}"))
    expect landing.clear().text_at("error") == "overloaded"

    _ = landing.client.put(road, highway_json.replace(listed, "{exact}"))
    expect landing.clear().status() == 201
  })
}

test "a load that has missed its days needs new ones" {
  with_server(() => {
    landing = weighed_landing(sign_up("ann"))
    wait(day * 2)
    expect landing.look().text_at("next.action") == "change_trip"
    expect landing.clear().text_at("error") == "trip_over"

    _ = landing.client.put("/loads/{landing.id}/trip", trip_json(landing.road_id, "2027-03-03"))
    expect landing.clear().text_at("days.0") == "2027-03-03"
  })
}
