import server/scenarios
import ./samples { birch_json, pine_json }
import ./scenes { add_row, hire, load_json, open_landing, pile_of, sign_up, with_server }

with scenarios

test "a wood can be read, replaced and deleted" {
  with_server(() => {
    ann = sign_up("ann")
    id = add_row(ann, "/woods", pine_json)
    expect ann.get("/woods/{id}").body == pine_json.replace(`{`, `{"id":"ID",`).replace("ID", id)
    expect ann.put("/woods/{id}", birch_json).status() == 200
    expect ann.get("/woods/{id}").int_at("least_kg_m3") == 900
    expect ann.delete("/woods/{id}").status() == 204
    expect ann.get("/woods/{id}").status() == 404
    expect ann.put("/woods/{id}", birch_json).status() == 404
  })
}

test "a wood's least density is from 200 to its density, which is at most 1,500" {
  with_server(() => {
    ann = sign_up("ann")
    for (density, least, status) in [
      (500, 500, 201),
      (500, 501, 400),
      (200, 200, 201),
      (500, 199, 400),
      (1_500, 400, 201),
      (1_501, 400, 400),
    ] {
      body = `{"name":"fir","density_kg_m3":D,"least_kg_m3":L}`
        .replace("D", "{density}")
        .replace("L", "{least}")
      expect ann.post("/woods", body).status() == status
    }
  })
}

test "a loader can only read the fleet's woods, and another fleet can't find them" {
  with_server(() => {
    ann = sign_up("ann")
    path = "/woods/{add_row(ann, "/woods", pine_json)}"
    (_, lee) = hire(ann, "lee")
    expect lee.get("/woods").text_at("items.0.name") == "pine" and lee.get(path).status() == 200
    for reply in [lee.post("/woods", birch_json), lee.put(path, birch_json), lee.delete(path)] {
      expect reply.status() == 403
    }

    bo = sign_up("bo")
    expect bo.get("/woods").int_at("items.size") == 0
    for reply in [bo.get(path), bo.put(path, birch_json), bo.delete(path)] {
      expect reply.status() == 404
    }
  })
}

test "a new load or a new pile can only name a wood of its own fleet" {
  with_server(() => {
    anns_pine = add_row(sign_up("ann"), "/woods", pine_json)
    landing = open_landing(sign_up("bo"))
    before = landing.look().body
    for wood_id in [anns_pine, "", "x".repeat(60_000)] {
      pile = pile_of("pine", wood_id)
      for reply in [
        landing.client.post("/loads", load_json(landing.truck_id, landing.road_id, pile)),
        landing.add_pile(pile),
      ] {
        expect reply.status() == 422 and reply.text_at("error") == "unknown_wood"
      }
    }

    expect landing.look().body == before
  })
}

test "a wood can be edited, but not deleted, while an open load names it" {
  with_server(() => {
    ann = sign_up("ann")
    (pine, birch) = (add_row(ann, "/woods", pine_json), add_row(ann, "/woods", birch_json))
    landing = open_landing(ann, pile_json: pile_of("a", pine))
    expect landing.add_pile(pile_of("b", pine)).status() == 200
    expect landing.add_pile(pile_of("c", birch)).text_at("piles.2.wood_id") == birch
    for id in [pine, birch] {
      expect ann.delete("/woods/{id}").status() == 409
      expect ann.put("/woods/{id}", pine_json.replace("500", "700")).status() == 200
    }

    expect ann.delete("/loads/{landing.id}").status() == 204
    for id in [pine, birch] { expect ann.delete("/woods/{id}").status() == 204 }
  })
}
