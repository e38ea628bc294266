// A binding merger keeps the decisions that it was made with, apart from players' choices. It's
// pending until it's applied or cancelled, and src/reserving makes play fit them meanwhile.
import error
import server/db { Tx }
import server/row
import ./access { Operator }
import ./applying
import ./deciding { Pair }
import ./mergers { Merger }
import ./notices
import ./planning
import ./saved_changes
import ./saved_decisions

pub fn make(operator: Operator, edit tx: Tx, pair: Pair) -> Merger {
  // It lists the decisions that an ordinary preview would, so those keep the same rules.
  claim if succeeds {
    any saved_decisions.save(_, _, merger_id, saved) returned _ {
      merger_id == result.id and any planning.decisions_to_bind(_, _, planned_for) returned made {
        planned_for == pair and made == saved
      }
    }
  }

  mergers.check_none_pending(pair)
  decided = planning.decisions_to_bind(operator, edit tx, pair)
  merger = mergers.add(operator, edit tx, pair, decided.size, is_binding: true)
  saved_decisions.save(operator, edit tx, merger.id, decided)
  tx.execute("""
    update {access.worlds(operator)} set pending_merger_id = {merger.id}
    where id = any({pair.ids()})
    """)
  merger
}

pub fn announce_merger(operator: Operator, edit tx: Tx, id: Int) -> Merger {
  merger = mergers.find(operator, edit tx, id)
  check_pending(merger)
  if merger.announced_at is not none { return merger }

  tx.execute("""
    update {access.worlds(operator)} set merging_into = {merger.target_world_id}
    where id = {merger.source_world_id}
    """)
  row.required(tx.execute_one<Merger>("""
    update {access.mergers(operator)} set announced_at = now() where id = {id} returning *
    """))
}

pub fn cancel_merger(operator: Operator, edit tx: Tx, id: Int) -> Merger {
  check_pending(mergers.find(operator, edit tx, id))
  release_worlds(operator, edit tx, id)
  row.required(tx.execute_one<Merger>("""
    update {access.mergers(operator)} set cancelled_at = now() where id = {id} returning *
    """))
}

pub fn apply(operator: Operator, edit tx: Tx, merger: Merger) -> Merger {
  // Its plan follows from the decisions that it lists.
  claim before applying.apply(_, _, merged, applied) {
    any saved_decisions.read(_, _, merger_id) returned listed {
      merger_id == merger.id
        and any planning.plan_as_decided(_, _, planned_for, given) returned made {
          planned_for == merged and given == listed and made == applied
        }
    }
  }

  // What it lists afterward is that same plan.
  claim before applying.apply(_, _, _, applied) {
    any saved_changes.save(_, _, merger_id, saved) returned _ {
      merger_id == merger.id and saved == applied.changes()
    }
  }

  check_pending(merger)
  pair = mergers.open_pair(edit tx, merger.source_world_id, merger.target_world_id)
  plan = planning.plan_as_decided(
    operator,
    edit tx,
    pair,
    saved_decisions.read(operator, edit tx, merger.id),
  )
  planned = plan.changes()

  release_worlds(operator, edit tx, merger.id)
  saved_decisions.remove(operator, edit tx, merger.id)
  saved_changes.save(operator, edit tx, merger.id, planned)

  applying.apply(operator, edit tx, pair, plan)
  notices.send(operator, edit tx, merger.id, pair.target.id, planned)
  mergers.mark_applied(operator, edit tx, merger.id, planned.size)
}

fn check_pending(merger: Merger) {
  if not merger.is_binding or merger.applied_at is not none or merger.cancelled_at is not none {
    fail error.conflict("That merger isn't pending.", code: "not_pending")
  }
}

// This frees all that the merger reserved.
fn release_worlds(operator: Operator, edit tx: Tx, merger_id: Int) {
  tx.execute("""
    update {access.worlds(operator)} set pending_merger_id = null, merging_into = null
    where pending_merger_id = {merger_id}
    """)
}
