// The routes that a loader uses while filling a truck. Reports are in change_routes.stet.
import error
import format { Flat }
import json { Json }
import server/http { Created, Request, Response, SignedIn }
import server/verbs { Verbs }
import ./access { Viewer }
import ./guidance { Guidance, guidance_for }
import ./load { Load, Refusal }
import ./open_load { Entry, OpenLoad, Retraction, ScaleReading, Trip }
import ./paging { Page, PageQuery }
import ./route { Route }
import ./state { database, State }
import ./wood { Density, Pile, Piles, Woods }

pub fn add_routes(edit router: http.Router<Text>) {
  router.write("POST /loads", begin)
  router.write("POST /loads/:id/retract", retract)
  router.write("POST /loads/:id/readings", record_reading)

  // allow(mass-assignment): a trip's fields are all the loader's to set.
  router.write("PUT /loads/:id/trip", set_trip)

  // allow(mass-assignment): so are a pile's.
  router.write("POST /loads/:id/piles", add_pile)
  router.write("DELETE /loads/:id", abandon)
  router.read("GET /loads", list)
  router.read("GET /loads/:id", show)
}

pub data LoadReply is Json { id: Text, truck_id: Text, trip: Trip, guidance: Flat<Guidance> }

pub fn reply_for(state: State, viewer: Viewer, id: Str, open: OpenLoad, now: Moment) -> LoadReply {
  claim if succeeds {
    route_of(state, viewer, open.trip) returns route
      and woods_of(state, viewer, open.load.piles) returns woods
      and result.guidance == Flat(guidance_for(open.load, route, now, woods))
  }

  route = route_of(state, viewer, open.trip)
  guidance = guidance_for(open.load, route, now, woods_of(state, viewer, open.load.piles))
  LoadReply { id, truck_id: open.truck_id, trip: open.trip, guidance: Flat(guidance) }
}

// Looks up a trip's roads as they are now.
pub fn route_of(state: State, viewer: Viewer, trip: Trip) -> Route {
  claim if succeeds { state.is_route_of(viewer.fleet(), trip, result) }

  roads = trip.road_ids.map(id => {
    viewer.get(state.roads, id)
      else fail error.new(422, "There's no road with that id.", code: "unknown_road")
  })

  Route { roads, days: trip.days }
}

// Looks up the woods that these piles name, as they are now.
pub fn woods_of(state: State, viewer: Viewer, piles: [Pile]) -> Woods {
  found = piles.filter_map(pile => pile.wood_id).map(id => {
    wood = viewer.get(state.woods, id)
      else fail error.new(422, "There's no wood with that id.", code: "unknown_wood")
    (id, wood)
  })

  Map.of_pairs(found)
}

// The first guess at the density is on the heavy side, as green wood is.
data NewLoad is Json { truck_id: Text, trip: Trip, piles: Piles, density_kg_m3: Density = 1_000 }

fn begin(caller: SignedIn<Text>, request: Request, new: NewLoad) -> Response {
  database.write(request, caller, (state, tx) => {
    viewer = access.writer_for(state, tx)
    truck = viewer.get(state.trucks, new.truck_id)
      else fail error.new(422, "There's no truck with that id.", code: "unknown_truck")

    woods = woods_of(state, viewer, new.piles)
    if state.is_truck_in_use(viewer.key(new.truck_id)) {
      fail error.conflict("That truck already has an open load.", code: "truck_in_use")
    }

    id = tx.new_id()
    load = Load(truck, new.piles, new.density_kg_m3, woods)
    open = OpenLoad { truck_id: new.truck_id, trip: new.trip, load }
    state.loads.insert(viewer.key(id), viewer.own(open))
    Created(reply_for(state, viewer, id, open, tx.now)).respond()
  })
}

fn retract(caller: SignedIn<Text>, request: Request, id: Str, sent: Retraction) -> Response {
  update(caller, request, id, :retraction(sent))
}

fn record_reading(
  caller: SignedIn<Text>,
  request: Request,
  id: Str,
  sent: ScaleReading,
) -> Response {
  update(caller, request, id, :reading(sent))
}

fn set_trip(caller: SignedIn<Text>, request: Request, id: Str, trip: Trip) -> Response {
  update(caller, request, id, :trip(trip))
}

fn add_pile(caller: SignedIn<Text>, request: Request, id: Str, pile: Pile) -> Response {
  update(caller, request, id, :pile(pile))
}

// Edits an open load, and replies with the guidance that follows from that.
fn update(caller: SignedIn<Text>, request: Request, id: Str, entry: Entry) -> Response {
  database.write(request, caller, (state, tx) => {
    viewer = access.writer_for(state, tx)
    open = record_in(edit state, viewer, id, entry, tx.now)
    http.json_of(200, reply_for(state, viewer, id, open, tx.now))
  })
}

fn record_in(edit state: State, viewer: Viewer, id: Str, entry: Entry, now: Moment) -> OpenLoad {
  // The proof of the rule on a saved load starts from this.
  claim if succeeds {
    replacement(old state, state, viewer, id) is some((earlier, saved))
      and saved.can_follow(earlier, now)
      and (entry is not :retraction(_)
        or (saved.trip == earlier.trip
          and saved.load.piles == earlier.load.piles
          and saved.load.reading is none))
  }

  var open = access.find_load(state, viewer, id)
  new_piles: List<Pile> = if entry is :pile(pile) { [pile] } else { [] }
  woods = woods_of(state, viewer, new_piles + open.load.piles)
  open.record(entry, woods, now) catch reason { fail error_for(reason) }
  state.loads.put(viewer.key(id), viewer.own(open))
  open
}

// A load as it was and as it is, if it's the viewer's and no other load has changed.
pub spec fn replacement(
  before: State,
  after: State,
  viewer: Viewer,
  id: Str,
) -> (OpenLoad, OpenLoad)? {
  if not after.loads.differs_only_at(before.loads, viewer.key(id)) { return none }
  earlier = try viewer.read(try before.loads.row(viewer.key(id)))
  saved = try viewer.read(try after.loads.row(viewer.key(id)))
  (earlier, saved)
}

pub fn error_for(refusal: Refusal) -> error.Error {
  (status, message): (u16, Literal) = match refusal {
    :unknown_pile => (422, "The load has no pile of that name.")
    :unknown_bunk => (422, "The truck has no bunk of that name.")
    :wrong_axles => (422, "A reading needs one weight for each of the truck's axle groups.")
    :not_enough_logs => (409, "That bunk's top bundle doesn't have so many logs.")
    :too_many_bundles => (409, "The load has too many bundles.")
    :too_many_piles => (409, "The load has too many piles.")
    :pile_exists => (409, "The load already has a pile of that name.")
    :stale_revision => (409, "The load isn't at that revision. Look at it again.")
    :nothing_to_retract => (409, "The load has no report that can be retracted.")
  }

  error.new(status, "{message}", code: "{refusal}")
}

fn abandon(caller: SignedIn<Text>, request: Request, id: Str) -> Response {
  database.write(request, caller, (state, tx) => {
    viewer = access.writer_for(state, tx)
    _ = access.find_load(state, viewer, id)
    state.loads.remove(viewer.key(id))
    http.empty(204)
  })
}

data LoadSummary is Json { id: Text, truck_id: Text, truck: Text, total_kg: Int }

fn list(caller: SignedIn<Text>, request: Request, query: PageQuery) -> Page<LoadSummary> {
  database.read(request, state => {
    paging.newest_first(
      access.viewer_for(state, caller),
      state.loads,
      query,
      (id, open) => LoadSummary {
        id,
        truck_id: open.truck_id,
        truck: open.load.truck.name,
        total_kg: open.load.tally.weights.total_kg,
      },
    )
  })
}

fn show(caller: SignedIn<Text>, request: Request, id: Str) -> LoadReply {
  now = Clock.now()
  database.read(request, state => look_up(state, access.viewer_for(state, caller), id, now))
}

pub fn look_up(state: State, viewer: Viewer, id: Str, now: Moment) -> LoadReply {
  reply_for(state, viewer, id, access.find_load(state, viewer, id), now)
}
