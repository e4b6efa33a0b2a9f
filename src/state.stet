// The stored data, and the rules that it follows. Rows are kept in memory, and each change is
// synced to a log on disk before its response is sent.
import server/private_rows { Private, Reader }
import server/saved_state { Tx }
import server/store
import ./open_load { OpenLoad, Trip }
import ./road { Road }
import ./route { Route }
import ./sheet { Sheet }
import ./truck { Truck }
import ./wood { Wood }

// A row's fleet and its id. A fleet's id is that of the member who manages it.
pub type RowKey = (Text, Text)

// Any module can find, count, save and remove a `Private` row, but can only look inside one through
// access.stet. So a handler that finds the wrong row can't show it.
pub type FleetTable<T: Copy + Owned, By: store.Indexes<RowKey, Private<T>> = store.NoIndexes> =
  store.Table<RowKey, Private<T>, store.InMemory, By>

pub data LoadIndexes {
  truck: store.Index<RowKey>,
  road: store.Index<RowKey>,
  wood: store.Index<RowKey>,
}

pub LoadIndexes is store.Indexes<RowKey, Private<OpenLoad>> {
  fn add_keys(edit self, key: RowKey, stored: Private<OpenLoad>) {
    @truck.add_unique((key.0, stored.read_for_index(@truck).truck_id))
    for id in stored.read_for_index(@road).trip.road_ids { @road.add((key.0, id)) }
    for pile in stored.read_for_index(@wood).load.piles {
      if pile.wood_id is some(id) { @wood.add((key.0, id)) }
    }
  }
}

// A loader's id is that of their account.
pub data Loader { name: Text }
pub data LoaderIndexes { member: store.Index<Text> }

pub LoaderIndexes is store.Indexes<RowKey, Private<Loader>> {
  fn add_keys(edit self, key: RowKey, _stored: Private<Loader>) { @member.add_unique(key.1) }
}

pub type State {
  pub loaders: FleetTable<Loader, LoaderIndexes> = store.Table(),
  pub roads: FleetTable<Road> = store.Table(),
  pub trucks: FleetTable<Truck> = store.Table(),
  pub woods: FleetTable<Wood> = store.Table(),
  pub loads: FleetTable<OpenLoad, LoadIndexes> = store.Table(),
  pub sheets: FleetTable<Sheet> = store.Table(),
}

pub State is store.Tables

pub const database = saved_state.Database<State>.new()

// A member who isn't anyone's loader manages a fleet of their own.
pub fn State.fleet_of(self, member_id: Str) -> Text {
  ((fleet, _), _) = @loaders.find(it => it.member, member_id) else return member_id
  fleet
}

// Whether an open load is on this truck, has this road on its trip, or names this wood.
pub fn State.is_truck_in_use(self, key: RowKey) -> Bool { @loads.count_by(it => it.truck, key) > 0 }
pub fn State.is_road_in_use(self, key: RowKey) -> Bool { @loads.count_by(it => it.road, key) > 0 }
pub fn State.is_wood_in_use(self, key: RowKey) -> Bool { @loads.count_by(it => it.wood, key) > 0 }

// Whether a route has a trip's days, and each of its roads as the fleet has saved it.
pub spec fn State.is_route_of(self, fleet: Str, trip: Trip, route: Route) -> Bool {
  route.days == trip.days
    and route.roads.size == trip.road_ids.size
    and every i, id in trip.road_ids { @roads.row((fleet, id)) == Private(fleet, route.roads[i]) }
}

pub State is saved_state.Stored {
  keeps_members = true

  // This runs after every change, whichever route made it. If a rule is broken, nothing is saved.
  // Each `keeps_rule` is also proved of every route. The others are how a caller gets a 409.
  fn rules(before: State, after: State, edit tx: Tx) {
    // A new table won't compile until it's listed here.
    State { loaders, roads, trucks, woods, loads, sheets } = after
    fleet = before.fleet_of(tx.user_id)

    kept_by_manager = tx.keeps_rule(
      "only its manager changes a fleet's loaders, roads and trucks",
      stays_in(tx.user_id, before.loaders, loaders)
        and stays_in(tx.user_id, before.roads, roads)
        and stays_in(tx.user_id, before.trucks, trucks),
    )
    proved require kept_by_manager

    kept_in_fleet = tx.keeps_rule(
      "only a fleet's own people change its woods, loads and sheets",
      stays_in(fleet, before.woods, woods)
        and stays_in(fleet, before.loads, loads)
        and stays_in(fleet, before.sheets, sheets),
    )
    proved require kept_in_fleet

    // An open load has a copy of its truck, which mustn't go out of date.
    tx.guard_rule(
      "a truck doesn't change while it's being loaded",
      trucks.all_changes(before.trucks, (key, _, _) => not after.is_truck_in_use(key)),
      message: "That truck has an open load.",
    )

    tx.guard_rule(
      "a road stays while a load is bound for it",
      roads.all_changes(
        before.roads,
        (key, _, road) => road is not none or not after.is_road_in_use(key),
      ),
      message: "That road is on an open load's trip.",
    )

    tx.guard_rule(
      "a wood stays while a load names it",
      woods.all_changes(
        before.woods,
        (key, _, wood) => wood is not none or not after.is_wood_in_use(key),
      ),
      message: "An open load has a pile of that wood.",
    )

    kept_sheets =
      tx.keeps_rule("a sheet never changes", sheets.all_old_rows(before.sheets, _ => false))
    proved require kept_sheets

    reader = private_rows.read_as(fleet)
    starts_afresh = loads.all_changes(before.loads, (_, old_row, new_row) => {
      if old_row is not none { return true }
      stored = new_row else return true
      stored.read(reader) is some(open) and after.is_new_load(reader, open)
    })

    kept_starts_afresh =
      tx.keeps_rule("a load starts unweighed, with its truck as it's saved", starts_afresh)
    proved require kept_starts_afresh

    moves_forward = loads.all_changes(before.loads, (_, old_row, new_row) => {
      replaced = old_row else return true
      stored = new_row else return true
      replaced.read(reader) is some(earlier)
        and stored.read(reader) is some(open)
        and open.can_follow(earlier, tx.now)
    })

    kept_moves_forward = tx.keeps_rule(
      "a load keeps its truck, and never goes back to an earlier state",
      moves_forward,
    )
    proved require kept_moves_forward

    is_from_reading = all_new_sheets(before, after, reader, (key, issued, open) => {
      issued.is_from_reading_of(open.load) and not loads.has(key)
    })

    kept_is_from_reading = tx.keeps_rule(
      "a sheet closes its load, and shows the reading after its last change",
      is_from_reading,
    )
    proved require kept_is_from_reading

    is_for_trip = all_new_sheets(before, after, reader, (_, issued, open) => {
      before.saved_route(reader, open.trip) is some(route)
        and issued.is_for(open.load.truck, route)
        and not route.is_over(tx.now)
    })

    kept_is_for_trip =
      tx.keeps_rule("a sheet has its trip's roads, days and limits, and isn't late", is_for_trip)
    proved require kept_is_for_trip

    is_from_sheet = woods.all_changes(before.woods, (key, old_row, new_row) => {
      (replaced, stored) = (old_row else return false, new_row else return false)
      replaced.read(reader) is some(earlier)
        and stored.read(reader) is some(wood)
        and any_new_sheet(
          before,
          after,
          reader,
          issued => issued.changes_wood(key.1, earlier, wood),
        )
    })

    tx.guard_rule(
      "a loader changes a wood only by clearing a load of it",
      tx.user_id == fleet or is_from_sheet,
    )

    has_room = loaders.count_under(fleet) <= 1_000
      and roads.count_under(fleet) <= 10_000
      and trucks.count_under(fleet) <= 1_000
      and woods.count_under(fleet) <= 1_000
      and sheets.count_under(fleet) <= 1_000_000
    tx.guard_rule(
      "a fleet stays within its quotas",
      has_room,
      message: "Your fleet's quota is full.",
    )
  }
}

// Whether each row that was added, edited or removed is this fleet's, by its key and by its owner.
fn stays_in<T: Copy + Owned + Equal, By: store.Indexes<RowKey, Private<T>>>(
  fleet: Str,
  before: FleetTable<T, By>,
  after: FleetTable<T, By>,
) -> Bool {
  after.all_changes(before, ((owner, _), _, _) => owner == fleet)
    and after.all_new_values(before, row => row.owner, owner => owner == fleet)
}

fn State.is_new_load(self, reader: Reader, open: OpenLoad) -> Bool {
  stored = @trucks.get((reader.owner, open.truck_id)) else return false
  stored.read(reader) is some(truck)
    and truck == open.load.truck
    and open.load.revision == 0
    and open.load.reading is none
}

// Whether `rule` is true of each sheet that was saved, and of the load that had its id.
fn all_new_sheets(
  before: State,
  after: State,
  reader: Reader,
  rule: fn(RowKey, Sheet, OpenLoad) -> Bool,
) -> Bool {
  after.sheets.all_changes(before.sheets, (key, _, new_row) => {
    stored_sheet = new_row else return true
    stored_load = before.loads.get(key) else return false
    stored_sheet.read(reader) is some(issued)
      and stored_load.read(reader) is some(open)
      and rule(key, issued, open)
  })
}

fn any_new_sheet(before: State, after: State, reader: Reader, rule: fn(Sheet) -> Bool) -> Bool {
  not after.sheets.all_changes(before.sheets, (_, _, new_row) => {
    not (new_row is some(stored) and stored.read(reader) is some(issued) and rule(issued))
  })
}

// The rules look up a trip's roads for themselves, so that a slip in a route doesn't mislead them.
fn State.saved_route(self, reader: Reader, trip: Trip) -> Route? {
  claim every route: Route {
    if @is_route_of(reader.owner, trip, route) { result == route }
  }

  var found = List<Road>()
  for id in trip.road_ids {
    stored = try @roads.get((reader.owner, id))
    found.push(try stored.read(reader))
  }

  Route { roads: found, days: trip.days }
}
