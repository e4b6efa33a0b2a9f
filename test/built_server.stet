// What the scripts in this folder share: starting the built server, and talking to it.
import exec
import json { Json }
import settings
import web

data Login is Json { name: Text, password: Text }
data Joined is Json { token: Text }
pub data Saved is Json { id: Text }
pub data NextStep is Json { action: Text }
pub data Guidance is Json { revision: Int, next: NextStep }

// Starts the server, and waits until it says that it's ready.
pub fn start(options: exec.Start) -> exec.Child {
  program = settings.program("PROGRAM") else panic("PROGRAM isn't set")
  piped = exec.Start { ..options, output: :pipe, overrides: exec.any_environment() }
  :started(server) = exec.start(program, piped) else panic("the server didn't start")
  if Exec.stream(server, :output)?.next() is none { panic("the server didn't start") }
  server
}

// Returns a client for the manager of a new fleet.
pub fn sign_up(name: Str) -> web.Client {
  url = settings.url("URL") else panic("URL isn't set")
  var api = web.Client { site: web.site(url) }
  login = Login { name, password: "a long password" }
  token = api.post_json<Joined>("/join", json.encode(login)).token
  api.auth = web.bearer_from_secret(copy token, url)
  api
}
