// Steps that the tests of the routes share.
import json
import server/scenarios { Reply, TestClient, anonymous, as_user }
import ./main
import ./samples { highway_json, semi_json, spruce_json }

pub fn with_server(scene: fn()) { scenarios.run(main.main, scene) }

pub fn sign_up(name: Str) -> TestClient {
  as_user(name).with_login(anonymous().post("/join", "name={name}&password={name}+password", :form))
}

pub fn log_in(name: Str) -> TestClient {
  as_user(name)
    .with_login(anonymous().post("/login", "name={name}&password={name}+password", :form))
}

// Adds a row, and returns its id.
pub fn add_row(client: TestClient, path: Str, body: Str) -> Text {
  reply = client.post(path, body)
  expect reply.status() == 201
  reply.text_at("id")
}

pub fn trip_json(road_id: Str, day: Str = "2027-03-01") -> Text {
  `{"road_ids":["ROAD"],"days":["DAY"]}`.replace("ROAD", road_id).replace("DAY", day)
}

pub fn load_json(truck_id: Str, road_id: Str) -> Text {
  `{"truck_id":"TRUCK","trip":TRIP,"piles":[PILE]}`
    .replace("TRUCK", truck_id)
    .replace("TRIP", trip_json(road_id))
    .replace("PILE", spruce_json)
}

// A fleet whose semi is about to be loaded with spruce, for a trip on the highway.
pub data Landing { client: TestClient, truck_id: Text, road_id: Text, id: Text }

pub fn open_landing(client: TestClient) -> Landing {
  truck_id = add_row(client, "/trucks", semi_json)
  road_id = add_row(client, "/roads", highway_json)
  Landing { client, truck_id, road_id, id: add_row(client, "/loads", load_json(truck_id, road_id)) }
}

pub fn Landing.look(self) -> Reply { @client.get("/loads/{@id}") }

pub fn Landing.weigh(self, revision: Int, steer: Int, drive: Int, trailer: Int) -> Reply {
  axles_kg = json.object().put("steer", steer).put("drive", drive).put("trailer", trailer)
  body = json.object().put("revision", revision).object("axles_kg", axles_kg).finish()
  @client.post("/loads/{@id}/readings", body)
}

pub fn Landing.report(self, revision: Int, change_json: Str) -> Reply {
  @client.post("/loads/{@id}/changes", "\{\"revision\":{revision},\"change\":{change_json}}")
}

pub const one_grab = `{"type":"add","pile":"spruce","logs":8,"bunk":"middle","thick_ends":"front"}`

pub fn Landing.clear(self) -> Reply { @client.post("/loads/{@id}/clear", "") }

// A landing whose truck has one grab on it, and has been weighed since. It's at revision 2.
pub fn weighed_landing(client: TestClient) -> Landing {
  landing = open_landing(client)
  expect landing.report(0, one_grab).status() == 200
  expect landing.weigh(1, 5_100, 5_300, 5_800).status() == 200
  landing
}

// Has the manager add a loader, and returns their id and a client for them.
pub fn hire(manager: TestClient, name: Str) -> (Text, TestClient) {
  login = json.object().put("name", name).put("password", "{name} password").finish()
  id = add_row(manager, "/loaders", login)
  (id, log_in(name))
}
