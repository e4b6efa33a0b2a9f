// The stored data, and the rules that it follows. Rows are kept in memory, and each change is
// synced to a log on disk before its response is sent.
import server/private_rows { Private }
import server/saved_state { Tx }
import server/store
import ./road { Road }
import ./truck { Truck }

// A row's fleet and its id. A fleet's id is that of the member who manages it.
pub type RowKey = (Text, Text)

// Any module can find, count, save and remove a `Private` row, but can only look inside one through
// access.stet. So a handler that finds the wrong row can't show it.
pub type FleetTable<T: Copy + Owned> = store.Table<RowKey, Private<T>>

pub type State {
  pub roads: FleetTable<Road> = store.Table(),
  pub trucks: FleetTable<Truck> = store.Table(),
}

pub State is store.Tables

pub const database = saved_state.Database<State>.new()

pub State is saved_state.Stored {
  keeps_members = true

  // This runs after every change, whichever route made it. If a rule is broken, nothing is saved.
  fn rules(before: State, after: State, edit tx: Tx) {
    State { roads, trucks } = after  // A new table won't compile until it's listed here.
    fleet = tx.user_id

    tx.guard_rule(
      "only its manager changes a fleet's roads and trucks",
      stays_in(fleet, before.roads, roads) and stays_in(fleet, before.trucks, trucks),
    )

    has_room = roads.count_under(fleet) <= 10_000 and trucks.count_under(fleet) <= 1_000
    tx.guard_rule(
      "a fleet stays within its quotas",
      has_room,
      message: "Your fleet's quota is full.",
    )
  }
}

// Whether each row that was added, edited or removed is this fleet's, by its key and by its owner.
fn stays_in<T: Copy + Owned + Equal>(
  fleet: Str,
  before: FleetTable<T>,
  after: FleetTable<T>,
) -> Bool {
  after.all_changes(before, ((owner, _), _, _) => owner == fleet)
    and after.all_new_values(before, row => row.owner, owner => owner == fleet)
}
