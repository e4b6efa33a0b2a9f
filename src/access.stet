// Who may do what. Handlers look inside rows only through these functions, and don't test the
// caller themselves.
import error
import server/http
import server/private_rows { Private, Reader }
import server/saved_state { Tx }
import server/store
import ./open_load { OpenLoad }
import ./state { FleetTable, RowKey, State }

// Who is asking. The field is private, so that handlers can't read a row themselves.
pub check Viewer { reader: Reader }

pub fn viewer_for(state: State, caller: http.SignedIn<Text>) -> Viewer {
  claim result.reader.owner == state.fleet_of(caller.id)

  Viewer { reader: private_rows.read_as(state.fleet_of(caller.id)) }
}

// Who a change is for, which a handler can't set.
pub fn writer_for(state: State, tx: Tx) -> Viewer {
  claim result.reader.owner == state.fleet_of(tx.user_id)

  Viewer { reader: private_rows.read_as(state.fleet_of(tx.user_id)) }
}

// The same, for a change that a loader may not make.
pub fn manager_for(state: State, tx: Tx) -> Viewer {
  viewer = writer_for(state, tx)
  if viewer.fleet() != tx.user_id {
    fail error.forbidden("Only the fleet's manager can do that.", code: "not_manager")
  }

  viewer
}

pub fn Viewer.fleet(self) -> Str { @reader.owner }

// The key of one of the fleet's rows.
pub fn Viewer.key(self, id: Str) -> RowKey { (@fleet(), id) }

// Marks a row as the fleet's, so that it can be saved.
pub fn Viewer.own<T>(self, take row: T) -> Private<T> { Private(@fleet(), row) }

// Returns none if the row is another fleet's.
pub fn Viewer.read<T: Copy + Owned>(self, stored: Private<T>) -> T? {
  claim if result is not none { stored.owner == @reader.owner }

  stored.read(@reader)
}

pub fn Viewer.get<T: Copy + Owned, By: store.Indexes<RowKey, Private<T>>>(
  self,
  rows: FleetTable<T, By>,
  id: Str,
) -> T? {
  @read(try rows.get(@key(id)))
}

// Another fleet's row gets 404, as if it didn't exist.
pub fn Viewer.find<T: Copy + Owned, By: store.Indexes<RowKey, Private<T>>>(
  self,
  rows: FleetTable<T, By>,
  id: Str,
) -> T {
  error.found(@get(rows, id))
}

// A cleared load gets 409, so that a caller who missed the reply can tell what happened to it.
pub fn find_load(state: State, viewer: Viewer, id: Str) -> OpenLoad {
  if state.sheets.has(viewer.key(id)) {
    fail error.conflict("That load has been cleared. Its sheet has the same id.", code: "cleared")
  }

  viewer.find(state.loads, id)
}
