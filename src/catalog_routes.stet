// The routes for a fleet's catalog: its roads, trucks and woods. The manager edits them, and anyone
// in the fleet can read them. State.rules protects those that an open load depends on.
import format { Flat }
import json { Json }
import server/http { Created, Request, Response, SignedIn }
import server/verbs { Verbs }
import ./access
import ./paging { Page, PageQuery }
import ./road { Road }
import ./state { FleetTable, State, database }
import ./truck { Truck }
import ./wood { Wood }

// A route has to be written out whole, with a handler that isn't generic. So each has a closure
// here, which only names the item's type.
pub fn add_routes(edit router: http.Router<Text>) {
  // allow(mass-assignment): the manager sets every field of a road.
  router.write("POST /roads", (by: Caller, r: Request, item: Road) => create(by, r, item))

  // allow(mass-assignment): the same goes for an edit.
  router.write(
    "PUT /roads/:id",
    (by: Caller, r: Request, id: Str, item: Road) => update(by, r, id, item),
  )
  router.write("DELETE /roads/:id", (by: Caller, r: Request, id: Str) => delete<Road>(by, r, id))
  router.read("GET /roads", (by: Caller, r: Request, query: PageQuery) => list<Road>(by, r, query))
  router.read("GET /roads/:id", (by: Caller, r: Request, id: Str) => show<Road>(by, r, id))

  // allow(mass-assignment): the manager sets every field of a truck.
  router.write("POST /trucks", (by: Caller, r: Request, item: Truck) => create(by, r, item))

  // allow(mass-assignment): the same goes for an edit.
  router.write(
    "PUT /trucks/:id",
    (by: Caller, r: Request, id: Str, item: Truck) => update(by, r, id, item),
  )
  router.write("DELETE /trucks/:id", (by: Caller, r: Request, id: Str) => delete<Truck>(by, r, id))
  router.read(
    "GET /trucks",
    (by: Caller, r: Request, query: PageQuery) => list<Truck>(by, r, query),
  )
  router.read("GET /trucks/:id", (by: Caller, r: Request, id: Str) => show<Truck>(by, r, id))

  // allow(mass-assignment): the manager sets every field of a wood.
  router.write("POST /woods", (by: Caller, r: Request, item: Wood) => create(by, r, item))

  // allow(mass-assignment): the same goes for an edit.
  router.write(
    "PUT /woods/:id",
    (by: Caller, r: Request, id: Str, item: Wood) => update(by, r, id, item),
  )
  router.write("DELETE /woods/:id", (by: Caller, r: Request, id: Str) => delete<Wood>(by, r, id))
  router.read("GET /woods", (by: Caller, r: Request, query: PageQuery) => list<Wood>(by, r, query))
  router.read("GET /woods/:id", (by: Caller, r: Request, id: Str) => show<Wood>(by, r, id))
}

type Caller = SignedIn<Text>

// Where each kind of item is kept. Nothing else differs between them.
trait Item: Json + Copy + Owned {
  rows(state: State) -> read FleetTable<Self>
  edit_rows(edit state: State, change: fn(edit FleetTable<Self>))
}

Road is Item {
  fn rows(state: State) -> read FleetTable<Road> { state.roads }
  fn edit_rows(edit state: State, change: fn(edit FleetTable<Road>)) { change(edit state.roads) }
}

Truck is Item {
  fn rows(state: State) -> read FleetTable<Truck> { state.trucks }
  fn edit_rows(edit state: State, change: fn(edit FleetTable<Truck>)) { change(edit state.trucks) }
}

Wood is Item {
  fn rows(state: State) -> read FleetTable<Wood> { state.woods }
  fn edit_rows(edit state: State, change: fn(edit FleetTable<Wood>)) { change(edit state.woods) }
}

data ItemReply<T> { id: Text, item: Flat<T> }
ItemReply<T: Json> is Json

fn create<T: Item>(caller: Caller, request: Request, item: T) -> Response {
  database.write(request, caller, (state, tx) => {
    viewer = access.manager_for(state, tx)
    id = tx.new_id()
    T.edit_rows(edit state, rows => rows.insert(viewer.key(id), viewer.own(item)))
    Created(ItemReply { id, item: Flat(item) }).respond()
  })
}

fn update<T: Item>(caller: Caller, request: Request, id: Str, item: T) -> Response {
  database.write(request, caller, (state, tx) => {
    viewer = access.manager_for(state, tx)
    _ = viewer.find(T.rows(state), id)
    T.edit_rows(edit state, rows => rows.put(viewer.key(id), viewer.own(item)))
    http.json_of(200, ItemReply { id, item: Flat(item) })
  })
}

fn delete<T: Item>(caller: Caller, request: Request, id: Str) -> Response {
  database.write(request, caller, (state, tx) => {
    viewer = access.manager_for(state, tx)
    _ = viewer.find(T.rows(state), id)
    T.edit_rows(edit state, rows => rows.remove(viewer.key(id)))
    http.empty(204)
  })
}

fn list<T: Item>(caller: Caller, request: Request, query: PageQuery) -> Page<ItemReply<T>> {
  database.read(request, state => {
    viewer = access.viewer_for(state, caller)
    paging.newest_first(viewer, T.rows(state), query, (id, item) => ItemReply {
      id,
      item: Flat(item),
    })
  })
}

fn show<T: Item>(caller: Caller, request: Request, id: Str) -> ItemReply<T> {
  database.read(request, state => {
    ItemReply { id, item: Flat(access.viewer_for(state, caller).find(T.rows(state), id)) }
  })
}
