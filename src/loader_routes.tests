import server/scenarios { anonymous }
import ./samples { highway_json }
import ./scenes { Landing, hire, sign_up, weighed_landing, with_server }

with scenarios

test "a loader clears the fleet's loads, but can't change its limits" {
  with_server(() => {
    ann = sign_up("ann")
    (id, lee) = hire(ann, "lee")
    landing = Landing { ..weighed_landing(ann), client: lee }
    expect lee.get("/roads/{landing.road_id}").status() == 200
    expect lee.put("/roads/{landing.road_id}", highway_json).text_at("error") == "not_manager"
    expect landing.clear().text_at("cleared_by") == "lee"
    expect ann.get("/loaders").text_at("items.0.id") == id
  })
}

test "a loader who is removed loses their account, and only their manager can do that" {
  with_server(() => {
    ann = sign_up("ann")
    (id, lee) = hire(ann, "lee")
    expect sign_up("bo").delete("/loaders/{id}").status() == 404
    expect ann.delete("/loaders/{id}").status() == 204
    expect lee.get("/loads").status() == 401
    expect anonymous().post("/login", "name=lee&password=lee+password", :form).status() == 401
  })
}

test "a manager can't take over someone else's account" {
  with_server(() => {
    _ = sign_up("bo")
    reply = sign_up("ann").post("/loaders", `{"name":"bo","password":"a new password"}`)
    expect reply.status() == 409
  })
}

test "a new account's reply isn't replayed" {
  with_server(() => {
    (client, path, status) = each((anonymous(), "/join", 200), (sign_up("ann"), "/loaders", 201))
    sender = client.with_header("idempotency-key", "a")
    login = `{"name":"lee","password":"a long password"}`
    expect sender.post(path, login).status() == status
    expect sender.post(path, login).status() == 409
  })
}
