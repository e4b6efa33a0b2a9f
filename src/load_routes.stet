// The routes that a loader uses while filling a truck.
import error
import format { Flat }
import json { Json }
import server/http { Created, Request, Response, SignedIn }
import server/verbs { Verbs }
import ./access { Viewer }
import ./guidance { Guidance, guidance_for }
import ./load { Load }
import ./open_load { OpenLoad, Trip }
import ./paging { Page, PageQuery }
import ./route { Route }
import ./state { database, State }
import ./wood { Density, Piles }

pub fn add_routes(edit router: http.Router<Text>) {
  router.write("POST /loads", begin)
  router.write("DELETE /loads/:id", abandon)
  router.read("GET /loads", list)
  router.read("GET /loads/:id", show)
}

data LoadReply is Json { id: Text, truck_id: Text, trip: Trip, guidance: Flat<Guidance> }

fn reply_for(state: State, viewer: Viewer, id: Str, open: OpenLoad, now: Moment) -> LoadReply {
  guidance = guidance_for(open.load, route_of(state, viewer, open.trip), now)
  LoadReply { id, truck_id: open.truck_id, trip: open.trip, guidance: Flat(guidance) }
}

// Looks up a trip's roads as they are now.
pub fn route_of(state: State, viewer: Viewer, trip: Trip) -> Route {
  roads = trip.road_ids.map(id => {
    viewer.get(state.roads, id)
      else fail error.new(422, "There's no road with that id.", code: "unknown_road")
  })

  Route { roads, days: trip.days }
}

// The first guess at the density is on the heavy side, as green wood is.
data NewLoad is Json { truck_id: Text, trip: Trip, piles: Piles, density_kg_m3: Density = 1_000 }

fn begin(caller: SignedIn<Text>, request: Request, new: NewLoad) -> Response {
  database.write(request, caller, (state, tx) => {
    viewer = access.writer_for(tx)
    truck = viewer.get(state.trucks, new.truck_id)
      else fail error.new(422, "There's no truck with that id.", code: "unknown_truck")

    if state.is_truck_in_use(viewer.key(new.truck_id)) {
      fail error.conflict("That truck already has an open load.", code: "truck_in_use")
    }

    id = tx.new_id()
    load = Load(truck, new.piles, new.density_kg_m3)
    open = OpenLoad { truck_id: new.truck_id, trip: new.trip, load }
    state.loads.insert(viewer.key(id), viewer.own(open))
    Created(reply_for(state, viewer, id, open, tx.now)).respond()
  })
}

fn abandon(caller: SignedIn<Text>, request: Request, id: Str) -> Response {
  database.write(request, caller, (state, tx) => {
    viewer = access.writer_for(tx)
    _ = viewer.find(state.loads, id)
    state.loads.remove(viewer.key(id))
    http.empty(204)
  })
}

data LoadSummary is Json { id: Text, truck_id: Text, truck: Text, total_kg: Int }

fn list(caller: SignedIn<Text>, request: Request, query: PageQuery) -> Page<LoadSummary> {
  database.read(request, state => {
    paging.newest_first(access.viewer_for(caller), state.loads, query, (id, open) => LoadSummary {
      id,
      truck_id: open.truck_id,
      truck: open.load.truck.name,
      total_kg: open.load.weights.total_kg,
    })
  })
}

fn show(caller: SignedIn<Text>, request: Request, id: Str) -> LoadReply {
  now = Clock.now()
  database.read(request, state => {
    viewer = access.viewer_for(caller)
    reply_for(state, viewer, id, viewer.find(state.loads, id), now)
  })
}
