// Steps that the tests of the routes share.
import json
import server/scenarios { Reply, TestClient, anonymous, as_user }
import ./main
import ./samples {
  birch_json, highway_json, long_spruce_json, pine_json, rigid_json, semi_json, spruce_json,
  two_bunk_semi_json,
}

pub fn with_server(scene: fn()) { scenarios.run(main.main, scene) }

pub fn sign_up(name: Str) -> TestClient {
  as_user(name).with_login(anonymous().post("/join", "name={name}&password={name}+password", :form))
}

pub fn log_in(name: Str) -> TestClient {
  as_user(name)
    .with_login(anonymous().post("/login", "name={name}&password={name}+password", :form))
}

// Adds a row, and returns its id.
pub fn add_row(client: TestClient, path: Str, body: Str) -> Text {
  reply = client.post(path, body)
  expect reply.status() == 201
  reply.text_at("id")
}

pub fn trip_json(road_id: Str, day: Str = "2027-03-01") -> Text {
  `{"road_ids":["ROAD"],"days":["DAY"]}`.replace("ROAD", road_id).replace("DAY", day)
}

pub fn load_json(truck_id: Str, road_id: Str, pile_json: Str = spruce_json) -> Text {
  `{"truck_id":"TRUCK","trip":TRIP,"piles":[PILE]}`
    .replace("TRUCK", truck_id)
    .replace("TRIP", trip_json(road_id))
    .replace("PILE", pile_json)
}

// A pile like the one in README.md.
pub fn pile_of(name: Str, wood_id: Str) -> Text {
  long_spruce_json.replace(`"spruce"`, "\"{name}\",\"wood_id\":\"{wood_id}\"")
}

// A fleet whose truck is about to be loaded with spruce, for a trip on the highway.
pub data Landing { client: TestClient, truck_id: Text, road_id: Text, id: Text }

pub fn open_landing(
  client: TestClient,
  truck_json: Str = semi_json,
  pile_json: Str = spruce_json,
) -> Landing {
  truck_id = add_row(client, "/trucks", truck_json)
  road_id = add_row(client, "/roads", highway_json)
  id = add_row(client, "/loads", load_json(truck_id, road_id, pile_json))
  Landing { client, truck_id, road_id, id }
}

pub fn Landing.with_key(self, key: Str) -> Landing {
  Landing { ..self, client: @client.with_header("idempotency-key", key) }
}

pub fn Landing.look(self) -> Reply { @client.get("/loads/{@id}") }

// A reading, a report or a retraction names the load's current revision, unless it's given another.
fn Landing.revision_or_current(self, revision: Int?) -> Int {
  revision else @look().int_at("revision")
}

pub fn Landing.weigh(
  self,
  steer: Int,
  drive: Int,
  trailer: Int? = none,
  revision: Int? = none,
) -> Reply {
  var axles_kg = json.object().put("steer", steer).put("drive", drive)
  if trailer is some(kg) { axles_kg = axles_kg.put("trailer", kg) }
  body = json.object().put("revision", @revision_or_current(revision)).object("axles_kg", axles_kg)
  @client.post("/loads/{@id}/readings", body.finish())
}

pub fn Landing.report(self, change_json: Str, revision: Int? = none) -> Reply {
  body = "\{\"revision\":{@revision_or_current(revision)},\"change\":{change_json}}"
  @client.post("/loads/{@id}/changes", body)
}

// Reports a bundle whose thick ends are to the front.
pub fn Landing.add(self, logs: Int, pile: Str, bunk: Str, revision: Int? = none) -> Reply {
  bundle = json.object().put("type", "add").put("pile", pile).put("logs", logs)
  @report(bundle.put("bunk", bunk).put("thick_ends", "front").finish(), revision)
}

pub fn Landing.retract(self, revision: Int? = none) -> Reply {
  body = json.object().put("revision", @revision_or_current(revision))
  @client.post("/loads/{@id}/retract", body.finish())
}

pub const one_grab = `{"type":"add","pile":"spruce","logs":8,"bunk":"middle","thick_ends":"front"}`

pub fn Landing.add_pile(self, pile_json: Str) -> Reply {
  @client.post("/loads/{@id}/piles", pile_json)
}

pub fn Landing.clear(self) -> Reply { @client.post("/loads/{@id}/clear", "") }

// A landing whose truck has one grab on it, and has been weighed since. It's at revision 2.
pub fn weighed_landing(client: TestClient) -> Landing {
  landing = open_landing(client)
  expect landing.report(one_grab, revision: 0).status() == 200
  expect landing.weigh(5_100, 5_300, 5_800, revision: 1).status() == 200
  landing
}

// A landing whose truck has 80 logs on it, and is 800 kg under the road's total. It's at
// revision 4.
pub fn nearly_full_landing(client: TestClient, pile_json: Str = long_spruce_json) -> Landing {
  landing = open_landing(client, two_bunk_semi_json, pile_json)
  expect landing.weigh(5_000, 4_500, 4_500, revision: 0).status() == 200
  expect landing.add(40, "spruce", "front", revision: 1).status() == 200
  expect landing.add(40, "spruce", "rear", revision: 2).status() == 200
  expect landing.weigh(6_300, 16_400, 22_500, revision: 3).text_at("next.action") == "add"
  landing
}

// A landing whose truck has 70 logs on it, and has been weighed with them.
pub fn seventy_logs_landing(client: TestClient) -> Landing {
  landing = open_landing(client, two_bunk_semi_json, long_spruce_json)
  _ = landing.weigh(5_000, 4_500, 4_500)
  for bunk in ["front", "rear"] { _ = landing.add(35, "spruce", bunk) }
  expect landing.weigh(6_160, 14_950, 20_260).text_at("next.action") == "add"
  landing
}

// A landing whose rigid truck has been weighed empty, for a road that allows its full rating.
pub fn rigid_landing(client: TestClient, truck_json: Str = rigid_json) -> Landing {
  landing = open_landing(client, truck_json, long_spruce_json)
  expect client.put("/roads/{landing.road_id}", highway_json.replace("17000", "21000")).status()
    == 200
  expect landing.weigh(4_000, 5_300, revision: 0).status() == 200
  landing
}

// A landing with a pile each of pine and birch, whose truck has been weighed empty.
pub fn mixed_landing(client: TestClient) -> Landing {
  (pine, birch) = (add_row(client, "/woods", pine_json), add_row(client, "/woods", birch_json))
  piles = "{pile_of("pine", pine)},{pile_of("birch", birch)}"
  landing = open_landing(client, two_bunk_semi_json, piles)
  expect landing.weigh(5_000, 4_500, 4_500).status() == 200
  landing
}

// The same, with 40 logs of each that were weighed in turn.
pub fn two_woods_landing(client: TestClient) -> Landing {
  landing = mixed_landing(client)
  expect landing.add(40, "pine", "front").int_at("estimate.total_kg") == 21_822
  expect landing.weigh(5_650, 10_300, 7_050).status() == 200
  expect landing.add(40, "birch", "rear").int_at("estimate.total_kg") == 38_643
  expect landing.weigh(5_890, 12_450, 21_660).status() == 200
  landing
}

// What `weigh` says when logs may have moved without being on record.
pub const report_first =
  "If any logs have moved and aren't on record, report them first. Then read the scales."

// The path of an open load's wood.
pub fn Landing.wood_path(self, at: Int) -> Text { "/woods/{@look().text_at("woods.{at}.wood_id")}" }

// The saved densities of the fleet's woods, oldest first.
pub fn saved_densities(client: TestClient) -> List<Int> {
  reply = client.get("/woods")
  List
    .filled_by(reply.int_at("items.size"), i => reply.int_at("items.{i}.density_kg_m3"))
    .reversed()
}

// One field of each of the woods in a reply or on a sheet.
pub fn of_each_wood(reply: Reply, field: Str) -> List<Int> {
  List.filled_by(reply.int_at("woods.size"), i => reply.int_at("woods.{i}.{field}"))
}

// Has the manager add a loader, and returns their id and a client for them.
pub fn hire(manager: TestClient, name: Str) -> (Text, TestClient) {
  login = json.object().put("name", name).put("password", "{name} password").finish()
  id = add_row(manager, "/loaders", login)
  (id, log_in(name))
}
