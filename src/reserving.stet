// Keeps play from taking the ground, the bases, the names and the places that a pending merger
// needs. Each check passes at once in a world that has none pending.
//
// No constraint spans the two worlds, so these rely on transactions being serializable. That
// doesn't cover a read through a GiST index, so don't use one here.
import error
import unicode { name_key }
import server/db { Tx }
import server/row
import ./access { Named, Operator }
import ./api
import ./grid { Plot, max_base_side }
import ./worlds { World }

pub fn check_ground(operator: Operator, edit tx: Tx, world: World, plot: Plot) {
  merger_id = world.pending_merger_id else return
  if not plot.is_on(target_of(operator, edit tx, merger_id).map())
      or is_moved_to(operator, edit tx, merger_id, plot)
      or is_stayed_on(operator, edit tx, merger_id, plot) {
    fail error.conflict("A pending merger rules out that plot.", code: "ground_reserved")
  }
}

fn is_moved_to(operator: Operator, edit tx: Tx, merger_id: Int, plot: Plot) -> Bool {
  // The bound on x only narrows the search.
  tx.one<Int>("""
    select subject_id from {grid.overlapping(access.decisions(operator).read_only(), plot)}
    where merger_id = {merger_id} and x > {plot.x - max_base_side}
    limit 1
    """)
    is not none
}

fn is_stayed_on(operator: Operator, edit tx: Tx, merger_id: Int, plot: Plot) -> Bool {
  overlapped = tx.all<Int>("""
    select id from {grid.overlapping(access.bases(operator).read_only(), plot)}
    where world_id in (select world.id from {access.worlds_in(merger_id)})
    """)
  not leaving_among(operator, edit tx, merger_id, overlapped).has_all(Set.of(overlapped))
}

// The merger couldn't carry out its decision about a base that had gone.
pub fn check_removal(operator: Operator, edit tx: Tx, world: World, base_id: Int) {
  merger_id = world.pending_merger_id else return
  if leaving_among(operator, edit tx, merger_id, [base_id]).has(base_id) {
    fail error.conflict(
      "A pending merger is to move or dismantle that base.",
      code: "merger_pending",
    )
  }
}

// Returns those that the merger is to move or dismantle.
fn leaving_among(operator: Operator, edit tx: Tx, merger_id: Int, base_ids: [Int]) -> Set<Int> {
  Set.of(tx.all<Int>("""
    select subject_id from {access.decisions(operator)}
    where merger_id = {merger_id} and kind in ('base_moved', 'base_dismantled')
      and subject_id = any({base_ids})
    """))
}

pub fn check_name(edit tx: Tx, pending_merger_id: Int?, named: Named, name: Str) {
  merger_id = pending_merger_id else return
  if access.is_name_reserved(edit tx, merger_id, named, name_key(name)) { fail api.name_taken() }
}

// An account that has any characters to be shelved is left with exactly the limit, so those needn't
// be subtracted.
pub fn check_place(operator: Operator, edit tx: Tx, world: World, account_id: Int) {
  merger_id = world.pending_merger_id else return
  in_play = row.required(tx.one<Int>("""
    select count(*) from {access.characters(operator)}
    where account_id = {account_id} and not is_shelved
      and world_id in (select world.id from {access.worlds_in(merger_id)})
    """))
  if in_play >= target_of(operator, edit tx, merger_id).character_limit {
    fail error.conflict(
      "That account would be over its limit after the merger.",
      code: "merger_pending",
    )
  }
}

fn target_of(operator: Operator, edit tx: Tx, merger_id: Int) -> World {
  row.required(tx.one<World>("""
    select * from {access.worlds(operator)}
    where id = (
      select merger.target_world_id from {access.mergers(operator)} where merger.id = {merger_id})
    """))
}
