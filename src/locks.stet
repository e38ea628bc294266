// The advisory locks that every copy of the server shares. Each is held until its transaction ends.
// A key is the hash of a name, which the copies have to agree on. It has the schema in it too,
// since a lock belongs to the whole database.
import sql
import server/db { Tx }

// Writes share this lock, and a merger holds it alone. Every write sends the key, and takes about a
// tenth longer if that isn't a constant.
pub const turns_key: Sql = "hashtextextended(current_schema() || 'turns', 0)"

// Returns false at once if a merger holds the lock, or is waiting to.
pub fn try_to_share_turn(edit tx: Tx) -> Bool {
  tx.one<Bool>("select pg_try_advisory_xact_lock_shared({turns_key}) is true") == true
}

pub fn wait_for_ground(edit tx: Tx, world_id: Int) {
  wait_for(edit tx, "ground of world {world_id}")
}

pub fn wait_for_notice_ids(edit tx: Tx) { wait_for(edit tx, "notice ids") }

fn wait_for(edit tx: Tx, name: Str) {
  tx.execute("select pg_advisory_xact_lock(hashtextextended(current_schema() || {name}, 0))")
}
