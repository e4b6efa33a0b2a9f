// Who may do what. Handlers look inside rows only through these functions, and don't test the
// caller themselves.
import server/private_rows { Private, Reader }
import server/saved_state { Tx }
import ./state { RowKey }

// Who is asking. The field is private, so that handlers can't read a row themselves.
pub check Viewer { reader: Reader }

// Who a change is for, which a handler can't set.
pub fn writer_for(tx: Tx) -> Viewer {
  claim result.reader.owner == tx.user_id

  Viewer { reader: private_rows.read_as(tx.user_id) }
}

pub fn Viewer.fleet(self) -> Str { @reader.owner }

// The key of one of the fleet's rows.
pub fn Viewer.key(self, id: Str) -> RowKey { (@fleet(), id) }

// Marks a row as the fleet's, so that it can be saved.
pub fn Viewer.own<T>(self, take row: T) -> Private<T> { Private(@fleet(), row) }
