// A merger's own row, and the steps that both kinds share.
import error
import json { Json }
import sql { Row }
import server/db { Tx }
import server/row
import ./access { Operator }
import ./deciding { Pair }
import ./worlds

pub data Merger is Row {
  id: Int,
  source_world_id: Int,
  target_world_id: Int,
  is_binding: Bool,
  change_count: Int,
  previewed_at: Moment,
  announced_at: Moment?,
  applied_at: Moment?,
  cancelled_at: Moment?,
}

Merger is Json { writes_null = true }

pub fn find(operator: Operator, edit tx: Tx, id: Int) -> Merger {
  error.found(tx.find<Merger>(access.mergers(operator), id))
}

pub fn add(
  operator: Operator,
  edit tx: Tx,
  pair: Pair,
  change_count: Int,
  is_binding: Bool,
) -> Merger {
  row.required(tx.execute_one<Merger>("""
    insert into {access.mergers(operator)}
      (source_world_id, target_world_id, is_binding, change_count)
    values ({pair.source.id}, {pair.target.id}, {is_binding}, {change_count}) returning *
    """))
}

pub fn mark_applied(operator: Operator, edit tx: Tx, id: Int, change_count: Int) -> Merger {
  row.required(tx.execute_one<Merger>("""
    update {access.mergers(operator)} set applied_at = now(), change_count = {change_count}
    where id = {id} returning *
    """))
}

pub fn open_pair(edit tx: Tx, source_id: Int, target_id: Int) -> Pair {
  if source_id == target_id {
    fail error.bad_request("A world can't be merged into itself.")
  }

  Pair {
    source: worlds.find_open(edit tx, source_id),
    target: worlds.find_open(edit tx, target_id),
  }
}

pub fn check_none_pending(pair: Pair) {
  pair.source.check_no_pending_merger()
  pair.target.check_no_pending_merger()
}
