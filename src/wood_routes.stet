// The routes for a fleet's woods.
import format { Flat }
import json { Json }
import server/http { Created, Request, Response, SignedIn }
import server/verbs { Verbs }
import ./access
import ./paging { Page, PageQuery }
import ./state { database }
import ./wood { Wood }

pub fn add_routes(edit router: http.Router<Text>) {
  // allow(mass-assignment): the manager sets every field of a wood.
  router.write("POST /woods", create)

  // allow(mass-assignment): the same goes for an edit.
  router.write("PUT /woods/:id", update)
  router.write("DELETE /woods/:id", delete)
  router.read("GET /woods", list)
  router.read("GET /woods/:id", show)
}

data WoodReply is Json { id: Text, wood: Flat<Wood> }

fn create(caller: SignedIn<Text>, request: Request, wood: Wood) -> Response {
  database.write(request, caller, (state, tx) => {
    viewer = access.manager_for(state, tx)
    id = tx.new_id()
    state.woods.insert(viewer.key(id), viewer.own(wood))
    Created(WoodReply { id, wood: Flat(wood) }).respond()
  })
}

fn update(caller: SignedIn<Text>, request: Request, id: Str, wood: Wood) -> Response {
  database.write(request, caller, (state, tx) => {
    viewer = access.manager_for(state, tx)
    _ = viewer.find(state.woods, id)
    state.woods.put(viewer.key(id), viewer.own(wood))
    http.json_of(200, WoodReply { id, wood: Flat(wood) })
  })
}

fn delete(caller: SignedIn<Text>, request: Request, id: Str) -> Response {
  database.write(request, caller, (state, tx) => {
    viewer = access.manager_for(state, tx)
    _ = viewer.find(state.woods, id)
    state.woods.remove(viewer.key(id))
    http.empty(204)
  })
}

fn list(caller: SignedIn<Text>, request: Request, query: PageQuery) -> Page<WoodReply> {
  database.read(request, state => {
    viewer = access.viewer_for(state, caller)
    paging.newest_first(viewer, state.woods, query, (id, wood) => WoodReply {
      id,
      wood: Flat(wood),
    })
  })
}

fn show(caller: SignedIn<Text>, request: Request, id: Str) -> WoodReply {
  database.read(request, state => {
    WoodReply { id, wood: Flat(access.viewer_for(state, caller).find(state.woods, id)) }
  })
}
