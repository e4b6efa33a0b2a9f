// Proves that looking up a road, a truck, a wood, a load or a sheet tells a caller nothing about
// another fleet's. Nothing calls this code. Lists and writes aren't covered, and main.tests tests
// those.
import error
import server/http { SignedIn }
import server/private_rows { Private }
import ./access
import ./load_routes { LoadReply }
import ./open_load { OpenLoad }
import ./road { Road }
import ./sheet { Sheet }
import ./state { RowKey, State }
import ./truck { Truck }
import ./wood { Wood }

// Each GET route that takes an id. Add a case for each new one.
pub type Lookup = road | truck | wood | load | sheet

type Outcome =
  | road(Road)
  | truck(Truck)
  | wood(Wood)
  | load(LoadReply)
  | sheet(Sheet)
  | refused(error.Error)

fn outcome_of(
  state: State,
  caller: SignedIn<Text>,
  lookup: Lookup,
  id: Str,
  now: Moment,
) -> Outcome {
  viewer = access.viewer_for(state, caller)
  {
    match lookup {
      :road => :road(viewer.find(state.roads, id))
      :truck => :truck(viewer.find(state.trucks, id))
      :wood => :wood(viewer.find(state.woods, id))
      :load => :load(load_routes.look_up(state, viewer, id, now))
      :sheet => :sheet(viewer.find(state.sheets, id))
    }
  } catch refusal {
    :refused(refusal)
  }
}

// A row to save, or none to remove it.
pub type Edit =
  | road(Private<Road>?)
  | truck(Private<Truck>?)
  | wood(Private<Wood>?)
  | load(Private<OpenLoad>?)
  | sheet(Private<Sheet>?)

// Saving or removing another fleet's row makes no difference to the answer, or to a refusal.
pub fn keeps_fleets_apart(
  edit state: State,
  caller: SignedIn<Text>,
  lookup: Lookup,
  id: Str,
  now: Moment,
  key: RowKey,
  row: Edit,
) -> ProofOnly<Bool> fails nothing {
  claim result

  if key.0 == state.fleet_of(caller.id) { return proof_only(true) }
  before = outcome_of(state, caller, lookup, id, now)
  match row {
    :road(some(road)) => state.roads.put(key, road)
    :road(none) => state.roads.remove(key)
    :truck(some(truck)) => state.trucks.put(key, truck)
    :truck(none) => state.trucks.remove(key)
    :wood(some(wood)) => state.woods.put(key, wood)
    :wood(none) => state.woods.remove(key)
    :load(some(open)) => state.loads.put(key, open)
    :load(none) => state.loads.remove(key)
    :sheet(some(sheet)) => state.sheets.put(key, sheet)
    :sheet(none) => state.sheets.remove(key)
  }

  after = outcome_of(state, caller, lookup, id, now)
  proof_only(identical(before, after))
}
