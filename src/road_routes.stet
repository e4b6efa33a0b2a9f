// The routes for a fleet's roads.
import format { Flat }
import json { Json }
import server/http { Created, Request, Response, SignedIn }
import server/verbs { Verbs }
import ./access
import ./paging { Page, PageQuery }
import ./road { Road }
import ./state { database }

pub fn add_routes(edit router: http.Router<Text>) {
  // allow(mass-assignment): the manager sets every field of a road.
  router.write("POST /roads", create)

  // allow(mass-assignment): the same goes for an edit.
  router.write("PUT /roads/:id", update)
  router.write("DELETE /roads/:id", delete)
  router.read("GET /roads", list)
  router.read("GET /roads/:id", show)
}

data RoadReply is Json { id: Text, road: Flat<Road> }

fn create(caller: SignedIn<Text>, request: Request, road: Road) -> Response {
  database.write(request, caller, (state, tx) => {
    viewer = access.manager_for(state, tx)
    id = tx.new_id()
    state.roads.insert(viewer.key(id), viewer.own(road))
    Created(RoadReply { id, road: Flat(road) }).respond()
  })
}

fn update(caller: SignedIn<Text>, request: Request, id: Str, road: Road) -> Response {
  database.write(request, caller, (state, tx) => {
    viewer = access.manager_for(state, tx)
    _ = viewer.find(state.roads, id)
    state.roads.put(viewer.key(id), viewer.own(road))
    http.json_of(200, RoadReply { id, road: Flat(road) })
  })
}

fn delete(caller: SignedIn<Text>, request: Request, id: Str) -> Response {
  database.write(request, caller, (state, tx) => {
    viewer = access.manager_for(state, tx)
    _ = viewer.find(state.roads, id)
    state.roads.remove(viewer.key(id))
    http.empty(204)
  })
}

fn list(caller: SignedIn<Text>, request: Request, query: PageQuery) -> Page<RoadReply> {
  database.read(request, state => {
    viewer = access.viewer_for(state, caller)
    paging.newest_first(viewer, state.roads, query, (id, road) => RoadReply {
      id,
      road: Flat(road),
    })
  })
}

fn show(caller: SignedIn<Text>, request: Request, id: Str) -> RoadReply {
  database.read(request, state => {
    RoadReply { id, road: Flat(access.viewer_for(state, caller).find(state.roads, id)) }
  })
}
