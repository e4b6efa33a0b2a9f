// The routes for a fleet's trucks.
import format { Flat }
import json { Json }
import server/http { Created, Request, Response, SignedIn }
import server/verbs { Verbs }
import ./access
import ./paging { Page, PageQuery }
import ./truck { Truck }
import ./state { database }

pub fn add_routes(edit router: http.Router<Text>) {
  // allow(mass-assignment): the manager sets every field of a truck.
  router.write("POST /trucks", create)

  // allow(mass-assignment): the same goes for an edit.
  router.write("PUT /trucks/:id", update)
  router.write("DELETE /trucks/:id", delete)
  router.read("GET /trucks", list)
  router.read("GET /trucks/:id", show)
}

data TruckReply is Json { id: Text, truck: Flat<Truck> }

fn create(caller: SignedIn<Text>, request: Request, truck: Truck) -> Response {
  database.write(request, caller, (state, tx) => {
    viewer = access.manager_for(state, tx)
    id = tx.new_id()
    state.trucks.insert(viewer.key(id), viewer.own(truck))
    Created(TruckReply { id, truck: Flat(truck) }).respond()
  })
}

fn update(caller: SignedIn<Text>, request: Request, id: Str, truck: Truck) -> Response {
  database.write(request, caller, (state, tx) => {
    viewer = access.manager_for(state, tx)
    _ = viewer.find(state.trucks, id)
    state.trucks.put(viewer.key(id), viewer.own(truck))
    http.json_of(200, TruckReply { id, truck: Flat(truck) })
  })
}

fn delete(caller: SignedIn<Text>, request: Request, id: Str) -> Response {
  database.write(request, caller, (state, tx) => {
    viewer = access.manager_for(state, tx)
    _ = viewer.find(state.trucks, id)
    state.trucks.remove(viewer.key(id))
    http.empty(204)
  })
}

fn list(caller: SignedIn<Text>, request: Request, query: PageQuery) -> Page<TruckReply> {
  database.read(request, state => {
    viewer = access.viewer_for(state, caller)
    paging.newest_first(viewer, state.trucks, query, (id, truck) => TruckReply {
      id,
      truck: Flat(truck),
    })
  })
}

fn show(caller: SignedIn<Text>, request: Request, id: Str) -> TruckReply {
  database.read(request, state => {
    TruckReply { id, truck: Flat(access.viewer_for(state, caller).find(state.trucks, id)) }
  })
}
