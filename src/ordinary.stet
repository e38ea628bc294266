// An ordinary merger is a preview, which reserves nothing. It goes stale if play alters it.
import error
import server/db { Tx }
import ./access { Operator }
import ./applying
import ./deciding { Pair }
import ./mergers { Merger }
import ./notices
import ./planning
import ./saved_changes

pub fn make(operator: Operator, edit tx: Tx, pair: Pair) -> Merger {
  planned = planning.plan(operator, edit tx, pair).changes()
  merger = mergers.add(operator, edit tx, pair, planned.size, is_binding: false)
  saved_changes.save(operator, edit tx, merger.id, planned)
  merger
}

// Players go on playing after a preview, so the plan is made again from the worlds as they are now.
pub fn apply(operator: Operator, edit tx: Tx, merger: Merger) -> Merger {
  // It's only carried out if it's the one that the operator saw.
  claim before applying.apply(_, _, merged, applied) {
    (any planning.plan(_, _, planned_for) returned made {
      planned_for == merged and made == applied
    })
      and any saved_changes.read(_, _, merger_id) returned shown {
        merger_id == merger.id and shown == applied.changes()
      }
  }

  pair = mergers.open_pair(edit tx, merger.source_world_id, merger.target_world_id)
  mergers.check_none_pending(pair)
  plan = planning.plan(operator, edit tx, pair)
  planned = plan.changes()
  if planned != saved_changes.read(operator, edit tx, merger.id) {
    fail error.conflict("The worlds have changed. Preview the merger again.", code: "stale_preview")
  }

  applying.apply(operator, edit tx, pair, plan)
  notices.send(operator, edit tx, merger.id, pair.target.id, planned)
  mergers.mark_applied(operator, edit tx, merger.id, planned.size)
}
