// Steps that the tests of the routes share.
import server/scenarios { TestClient, anonymous, as_user }
import ./main

pub fn with_server(scene: fn()) { scenarios.run(main.main, scene) }

pub fn sign_up(name: Str) -> TestClient {
  as_user(name).with_login(anonymous().post("/join", "name={name}&password={name}+password", :form))
}

pub fn log_in(name: Str) -> TestClient {
  as_user(name)
    .with_login(anonymous().post("/login", "name={name}&password={name}+password", :form))
}

// Adds a row, and returns its id.
pub fn add_row(client: TestClient, path: Str, body: Str) -> Text {
  reply = client.post(path, body)
  expect reply.status() == 201
  reply.text_at("id")
}
