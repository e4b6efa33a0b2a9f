import server/scenarios
import ./samples { birch_json, forest_road_json, highway_json, pine_json, rigid_json, semi_json }
import ./scenes { add_row, hire, load_json, open_landing, pile_of, sign_up, with_server }

with scenarios

test "a loader pages through roads, trucks and woods, and can't edit even one that's gone" {
  (path, body) = each(("/roads", highway_json), ("/trucks", semi_json), ("/woods", pine_json))
  with_server(() => {
    ann = sign_up("ann")
    (_, lee) = hire(ann, "lee")
    ids = [0, 1, 2].map(_ => add_row(ann, path, body))
    page = lee.get("{path}?limit=2")
    expect page.int_at("items.size") == 2
    expect page.text_at("items.0.id") == ids[2] and page.text_at("items.1.id") == ids[1]
    last = lee.get("{path}?limit=2&from={page.text_at("next")}")
    expect last.int_at("items.size") == 1 and last.text_at("items.0.id") == ids[0]
    expect last.json_at("next") == "null"

    gone = "{path}/{ids[0]}"
    expect ann.delete(gone).status() == 204
    for (client, status, code) in [(ann, 404, "not_found"), (lee, 403, "not_manager")] {
      for reply in [client.put(gone, body), client.delete(gone)] {
        expect reply.status() == status and reply.text_at("error") == code
      }
    }
  })
}

// ## Roads

test "a road is saved with its seasons" {
  with_server(() => {
    reply = sign_up("ann").post("/roads", forest_road_json)
    expect reply.status() == 201
    expect reply.text_at("seasons.0.from") == "03-15"
    expect reply.int_at("seasons.0.limits.tandem_kg") == 13_500
  })
}

test "a road with a bad or missing limit or date is refused" {
  with_server(() => {
    ann = sign_up("ann")
    for (good, bad, field) in [
      ("50000", "0", "limits.total_kg"),
      ("50000", "50000.5", "limits.total_kg"),
      (`"tandem_kg":18000,`, "", "limits.tandem_kg"),
      ("05-15", "04-31", "seasons[0].through"),
    ] {
      reply = ann.post("/roads", forest_road_json.replace(good, bad))
      expect reply.status() == 400 and reply.text_at("field") == field
    }
  })
}

test "a road can be read, replaced and deleted" {
  with_server(() => {
    ann = sign_up("ann")
    id = add_row(ann, "/roads", forest_road_json)
    expect ann.get("/roads/{id}").text_at("name") == "Forest road"
    expect ann.put("/roads/{id}", highway_json).status() == 200
    expect ann.get("/roads/{id}").int_at("seasons.size") == 0
    expect ann.delete("/roads/{id}").status() == 204
    expect ann.get("/roads/{id}").status() == 404
    expect ann.put("/roads/{id}", highway_json).status() == 404
  })
}

test "roads are listed in pages, newest first" {
  with_server(() => {
    ann = sign_up("ann")
    ids = [forest_road_json, highway_json].map(road => add_row(ann, "/roads", road))
    first = ann.get("/roads?limit=1")
    expect first.int_at("items.size") == 1 and first.text_at("items.0.id") == ids[1]
    second = ann.get("/roads?limit=1&from={first.text_at("next")}")
    expect second.text_at("items.0.id") == ids[0] and second.json_at("next") == "null"
  })
}

// ## Trucks

test "a truck can be saved, listed, replaced and deleted" {
  with_server(() => {
    ann = sign_up("ann")
    id = add_row(ann, "/trucks", semi_json)
    expect ann.get("/trucks").int_at("items.0.axle_groups.2.hitch_mm") == 4_500
    expect ann.put("/trucks/{id}", semi_json.replace("52000", "48000")).status() == 200
    expect ann.get("/trucks/{id}").int_at("max_total_kg") == 48_000
    expect ann.delete("/trucks/{id}").status() == 204
    expect ann.get("/trucks/{id}").status() == 404
  })
}

test "the manager is told what's wrong with a truck's geometry" {
  with_server(() => {
    ann = sign_up("ann")
    reply = ann.post("/trucks", semi_json.replace(`"hitch_mm":4500,`, ""))
    expect reply.status() == 400 and reply.contains("must make vehicles")
    expect ann.post("/trucks", semi_json.replace("15000", "25000")).contains("each bunk must")
  })
}

test "a group's least weight is from 1 kg to its empty weight" {
  with_server(() => {
    ann = sign_up("ann")
    for (min_kg, status) in [("0", 400), ("1", 201), ("4000", 201), ("4001", 400), ("1.5", 400)] {
      reply = ann.post("/trucks", rigid_json.replace(`"at_mm":0`, `"at_mm":0,"min_kg":` + min_kg))
      expect reply.status() == status
      if status == 201 { expect reply.json_at("axle_groups.0.min_kg") == min_kg }
    }
  })
}

// ## Woods

test "a wood can be read, replaced and deleted" {
  with_server(() => {
    ann = sign_up("ann")
    id = add_row(ann, "/woods", pine_json)
    expect ann.get("/woods/{id}").body == pine_json.replace(`{`, `{"id":"ID",`).replace("ID", id)
    expect ann.put("/woods/{id}", birch_json).status() == 200
    expect ann.get("/woods/{id}").int_at("least_kg_m3") == 900
    expect ann.delete("/woods/{id}").status() == 204
    expect ann.get("/woods/{id}").status() == 404
    expect ann.put("/woods/{id}", birch_json).status() == 404
  })
}

test "a wood's least density is from 200 to its density, which is at most 1,500" {
  with_server(() => {
    ann = sign_up("ann")
    for (density, least, status) in [
      (500, 500, 201),
      (500, 501, 400),
      (200, 200, 201),
      (500, 199, 400),
      (1_500, 400, 201),
      (1_501, 400, 400),
    ] {
      body = `{"name":"fir","density_kg_m3":D,"least_kg_m3":L}`
        .replace("D", "{density}")
        .replace("L", "{least}")
      expect ann.post("/woods", body).status() == status
    }
  })
}

test "a loader can only read the fleet's woods, and another fleet can't find them" {
  with_server(() => {
    ann = sign_up("ann")
    path = "/woods/{add_row(ann, "/woods", pine_json)}"
    (_, lee) = hire(ann, "lee")
    expect lee.get("/woods").text_at("items.0.name") == "pine" and lee.get(path).status() == 200
    for reply in [lee.post("/woods", birch_json), lee.put(path, birch_json), lee.delete(path)] {
      expect reply.status() == 403
    }

    bo = sign_up("bo")
    expect bo.get("/woods").int_at("items.size") == 0
    for reply in [bo.get(path), bo.put(path, birch_json), bo.delete(path)] {
      expect reply.status() == 404
    }
  })
}

test "a new load or a new pile can only name a wood of its own fleet" {
  with_server(() => {
    anns_pine = add_row(sign_up("ann"), "/woods", pine_json)
    landing = open_landing(sign_up("bo"))
    before = landing.look().body
    for wood_id in [anns_pine, "", "x".repeat(60_000)] {
      pile = pile_of("pine", wood_id)
      for reply in [
        landing.client.post("/loads", load_json(landing.truck_id, landing.road_id, pile)),
        landing.add_pile(pile),
      ] {
        expect reply.status() == 422 and reply.text_at("error") == "unknown_wood"
      }
    }

    expect landing.look().body == before
  })
}

test "a wood can be edited, but not deleted, while an open load names it" {
  with_server(() => {
    ann = sign_up("ann")
    (pine, birch) = (add_row(ann, "/woods", pine_json), add_row(ann, "/woods", birch_json))
    landing = open_landing(ann, pile_json: pile_of("a", pine))
    expect landing.add_pile(pile_of("b", pine)).status() == 200
    expect landing.add_pile(pile_of("c", birch)).text_at("piles.2.wood_id") == birch
    for id in [pine, birch] {
      expect ann.delete("/woods/{id}").status() == 409
      expect ann.put("/woods/{id}", pine_json.replace("500", "700")).status() == 200
    }

    expect ann.delete("/loads/{landing.id}").status() == 204
    for id in [pine, birch] { expect ann.delete("/woods/{id}").status() == 204 }
  })
}
