// The advisory locks that every copy of the server shares. Each is held until its transaction ends.
import sql { Row }
import server/db { Tx }

pub type Lock =
  | turns        // Writes share this, and a merger holds it alone.
  | ground(Int)  // For adding a base to the world with this id.
  | notice_ids

// Copies of the server only exclude each other if they agree on these names.
fn Lock.label(self) -> Text {
  match self {
    :turns => "turns"
    :ground(world_id) => "ground of world {world_id}"
    :notice_ids => "notice ids"
  }
}

pub data Key is Row { key: Int }

// This is one row, to select from. A lock belongs to the whole database, which another schema may
// share.
pub fn Lock.key(self) -> sql.Rows<Key> {
  "select hashtextextended(current_schema() || {@label()}, 0) as key"
}

pub fn wait_for(edit tx: Tx, lock: Lock) {
  tx.execute("select pg_advisory_xact_lock(key) from {lock.key()} wanted")
}

// Returns false at once if another transaction holds it alone, or is waiting to.
pub fn try_to_share(edit tx: Tx, lock: Lock) -> Bool {
  tx.one<Bool>("select pg_try_advisory_xact_lock_shared(key) is true from {lock.key()} wanted")
    == true
}
