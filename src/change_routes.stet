// The route by which a loader reports a change, and all that happens to a report that's refused.
//
// Logs may have moved even if their report is refused. So a refusal, which saves nothing on any
// other route, here has to save the load without its reading. There are two kinds:
// - The load refuses the report, as for an unknown bunk. The refusal is saved like a success, under
//   the request's idempotency key, so that a repeat doesn't discard a later reading.
// - The store has no room for the report, or for its key. That write is undone, so a second one
//   discards the reading, and the key stays unused.
import json { Json }
import server/http { Request, Response, SignedIn }
import server/verbs { Verbs }
import ./access { Viewer }
import ./load { Change, Refusal }
import ./load_routes { error_for, replacement, reply_for, route_of }
import ./open_load { OpenLoad }
import ./state { State, database }

pub fn add_routes(edit router: http.Router<Text>) {
  // allow(mass-assignment): a change's fields are all the loader's to report.
  router.write("POST /loads/:id/changes", report)
}

data ChangeMade is Json { revision: Int, change: Change }

fn report(caller: SignedIn<Text>, request: Request, id: Str, made: ChangeMade) -> Response {
  saved = save_report(caller, request, id, made) catch failure {
    has_no_room = failure.cause is :no_memory or failure.server_kind() is :too_many_keys
    if has_no_room { discard_reading(caller, id) }
    fail failure
  }

  with_real_status(saved)
}

fn save_report(caller: SignedIn<Text>, request: Request, id: Str, made: ChangeMade) -> Response {
  database.write(request, caller, (state, tx) => {
    viewer = access.writer_for(state, tx)
    (open, refusal) = apply_in(edit state, viewer, id, made, tx.now)
    if refusal is some(reason) { return with_false_status(reason, open.load.revision) }
    http.json_of(200, reply_for(state, viewer, id, open, tx.now))
  })
}

// ## When the load refuses a report

// The refusal is returned, since failing would undo the save and bring the reading back.
fn apply_in(
  edit state: State,
  viewer: Viewer,
  id: Str,
  made: ChangeMade,
  now: Moment,
) -> (OpenLoad, Refusal?) {
  claim if succeeds { has_counted_report(old state, state, viewer, id, now) }

  var open = access.find_load(state, viewer, id), refusal: Refusal? = none
  route = route_of(state, viewer, open.trip)
  open.load.apply(made.revision, made.change, route) catch reason { refusal = reason }
  state.loads.put(viewer.key(id), viewer.own(open))
  (open, refusal)
}

data RefusedReport is Json { error: Refusal, message: Text, revision: Int }

// The store undoes a write that replies with a 4xx, even one that's marked `as_saved_refusal`. So a
// refusal is saved under this status, and gets its real one on the way out, as does each repeat.
// Replies that are already saved have this status too, so it mustn't change.
const refusal_status = 202

fn with_false_status(reason: Refusal, revision: Int) -> Response {
  message = error_for(reason).public_message()
  http.json_of(refusal_status, RefusedReport { error: reason, message, revision })
}

fn with_real_status(take saved: Response) -> Response {
  if saved.status != refusal_status { return saved }

  body = saved.bytes() else panic("a refusal has no secret in it")
  refused = json.decode<RefusedReport>(body)
  http.json(error_for(refused.error).status, json.encode(refused))
}

// ## When the store has no room for a report

// A clearance gets through when memory is full, so this has to as well. It stores no logs and no
// reply, so a caller can't use it to fill what's left.
fn discard_reading(caller: SignedIn<Text>, id: Str) {
  database.change(caller, (state, tx) => {
    tx.allow_when_full()
    viewer = access.writer_for(state, tx)
    refuse_in(edit state, viewer, id, tx.now)
  })
}

fn refuse_in(edit state: State, viewer: Viewer, id: Str, now: Moment) {
  claim if succeeds { has_counted_report(old state, state, viewer, id, now) }

  var open = access.find_load(state, viewer, id)
  open.load.refuse_report()
  state.loads.put(viewer.key(id), viewer.own(open))
}

// ## What every report does

// Whether the load has been saved without its reading, at the next revision.
spec fn has_counted_report(
  before: State,
  after: State,
  viewer: Viewer,
  id: Str,
  now: Moment,
) -> Bool {
  replacement(before, after, viewer, id) is some((earlier, saved))
    and saved.can_follow(earlier, now)
    and saved.load.reading is none
    and saved.load.revision == earlier.load.revision + 1
}
