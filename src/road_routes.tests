import server/scenarios
import ./samples { forest_road_json, highway_json }
import ./scenes { add_row, sign_up, with_server }

with scenarios

test "a road is saved with its seasons" {
  with_server(() => {
    reply = sign_up("ann").post("/roads", forest_road_json)
    expect reply.status() == 201
    expect reply.text_at("seasons.0.from") == "03-15"
    expect reply.int_at("seasons.0.limits.tandem_kg") == 13_500
  })
}

test "a road with a bad or missing limit or date is refused" {
  with_server(() => {
    ann = sign_up("ann")
    for (good, bad, field) in [
      ("50000", "0", "limits.total_kg"),
      ("50000", "50000.5", "limits.total_kg"),
      (`"tandem_kg":18000,`, "", "limits.tandem_kg"),
      ("05-15", "04-31", "seasons[0].through"),
    ] {
      reply = ann.post("/roads", forest_road_json.replace(good, bad))
      expect reply.status() == 400 and reply.text_at("field") == field
    }
  })
}

test "a road can be read, replaced and deleted" {
  with_server(() => {
    ann = sign_up("ann")
    id = add_row(ann, "/roads", forest_road_json)
    expect ann.get("/roads/{id}").text_at("name") == "Forest road"
    expect ann.put("/roads/{id}", highway_json).status() == 200
    expect ann.get("/roads/{id}").int_at("seasons.size") == 0
    expect ann.delete("/roads/{id}").status() == 204
    expect ann.get("/roads/{id}").status() == 404
    expect ann.put("/roads/{id}", highway_json).status() == 404
  })
}

test "roads are listed in pages, newest first" {
  with_server(() => {
    ann = sign_up("ann")
    ids = [forest_road_json, highway_json].map(road => add_row(ann, "/roads", road))
    first = ann.get("/roads?limit=1")
    expect first.int_at("items.size") == 1 and first.text_at("items.0.id") == ids[1]
    second = ann.get("/roads?limit=1&from={first.text_at("next")}")
    expect second.text_at("items.0.id") == ids[0] and second.json_at("next") == "null"
  })
}

test "a loader pages through roads, trucks and woods, and can't edit even one that's gone" {
  (path, body) =
    each(("/roads", highway_json), ("/trucks", samples.semi_json), ("/woods", samples.pine_json))
  with_server(() => {
    ann = sign_up("ann")
    (_, lee) = scenes.hire(ann, "lee")
    ids = [0, 1, 2].map(_ => add_row(ann, path, body))
    page = lee.get("{path}?limit=2")
    expect page.int_at("items.size") == 2
    expect page.text_at("items.0.id") == ids[2] and page.text_at("items.1.id") == ids[1]
    last = lee.get("{path}?limit=2&from={page.text_at("next")}")
    expect last.int_at("items.size") == 1 and last.text_at("items.0.id") == ids[0]
    expect last.json_at("next") == "null"

    gone = "{path}/{ids[0]}"
    expect ann.delete(gone).status() == 204
    for (client, status, code) in [(ann, 404, "not_found"), (lee, 403, "not_manager")] {
      for reply in [client.put(gone, body), client.delete(gone)] {
        expect reply.status() == status and reply.text_at("error") == code
      }
    }
  })
}
