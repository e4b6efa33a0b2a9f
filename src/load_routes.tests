import server/scenarios
import ./samples { highway_json, semi_json }
import ./scenes { add_row, load_json, open_landing, sign_up, with_server }

with scenarios

test "a new load starts from the truck's empty weights, and asks for a reading" {
  with_server(() => {
    landing = open_landing(sign_up("ann"))
    reply = landing.client.get("/loads/{landing.id}")
    expect reply.text_at("next.action") == "weigh" and reply.int_at("revision") == 0
    expect reply.int_at("estimate.total_kg") == 14_000
    expect reply.json_at("estimate.total_limit") == `{"kg":46000,"set_by":"Highway 16"}`
    expect landing.client.get("/loads").text_at("items.0.truck") == "Semi"
  })
}

test "a load needs a truck and roads of its own fleet" {
  with_server(() => {
    anns = open_landing(sign_up("ann"))
    bo = sign_up("bo")
    (truck_id, road_id) = (add_row(bo, "/trucks", semi_json), add_row(bo, "/roads", highway_json))
    expect bo.post("/loads", load_json(anns.truck_id, road_id)).text_at("error") == "unknown_truck"
    expect bo.post("/loads", load_json(truck_id, anns.road_id)).text_at("error") == "unknown_road"
    expect bo.get("/loads").int_at("items.size") == 0
  })
}

test "a load holds its truck and roads until it's abandoned" {
  with_server(() => {
    ann = sign_up("ann")
    landing = open_landing(ann)
    expect ann.post("/loads", load_json(landing.truck_id, landing.road_id)).status() == 409
    expect ann.put("/trucks/{landing.truck_id}", semi_json.replace("52000", "9")).status() == 409
    expect ann.delete("/trucks/{landing.truck_id}").status() == 409
    expect ann.delete("/roads/{landing.road_id}").status() == 409

    expect ann.delete("/loads/{landing.id}").status() == 204
    expect ann.delete("/trucks/{landing.truck_id}").status() == 204
    expect ann.delete("/roads/{landing.road_id}").status() == 204
  })
}

test "a trip may use a road twice" {
  with_server(() => {
    ann = sign_up("ann")
    (truck_id, road_id) = (add_row(ann, "/trucks", semi_json), add_row(ann, "/roads", highway_json))
    id = add_row(ann, "/loads", load_json(truck_id, "{road_id}\",\"{road_id}"))
    expect ann.delete("/loads/{id}").status() == 204
    expect ann.delete("/roads/{road_id}").status() == 204
  })
}
