// An operator previews a merger, reads what it would change, and then applies it. An ordinary
// merger goes stale if play alters it. A binding one keeps its decisions, and play has to fit them.
import error
import json { Json }
import sql { Row }
import system
import server/db { Page, Tx }
import server/http { Created }
import server/row
import server/verbs { Verbs }
import ./access { Operator }
import ./api { Paging }
import ./applying
import ./changes { Change, Plan }
import ./deciding { Pair }
import ./notices
import ./planning
import ./saved_changes
import ./saved_decisions
import ./time_limits { max_merger_time, max_planning_time }
import ./turns
import ./worlds

pub fn add_routes(edit router: http.Router<Text>, database: db.Database) {
  from database

  router.read("GET /mergers", list_mergers)
  router.query("GET /mergers/:id", find)
  router.query("GET /mergers/:id/changes", list_changes)
  turns.add_write(edit router, "POST /mergers/:id/announce", announce)
  turns.add_write(edit router, "POST /mergers/:id/cancel", cancel)

  // These work through two whole worlds, and play can make those any size.
  limits = http.Options {
    time_limit: max_merger_time,
    cpu: max_planning_time,
    memory: system.no_limit,
  }

  router.with(limits, group => {
    turns.add_merger(
      edit group,
      database,
      "POST /mergers",
      preview,
      (new: NewMerger) => new.is_binding,
    )
    turns.add_merger(edit group, database, "POST /mergers/:id/apply", apply, (_id: Int) => true)
  })
}

data Merger is Row {
  id: Int,
  source_world_id: Int,
  target_world_id: Int,
  is_binding: Bool,
  change_count: Int,
  previewed_at: Moment,
  announced_at: Moment?,
  applied_at: Moment?,
  cancelled_at: Moment?,
}

Merger is Json { writes_null = true }

fn Merger.check_pending(self) {
  if not @is_binding or @applied_at is not none or @cancelled_at is not none {
    fail error.conflict("That merger isn't pending.", code: "not_pending")
  }
}

fn list_mergers(operator: Operator, paging: Paging) -> Page<Merger> {
  db.page<Merger>(access.mergers(operator), "id", paging.page())
}

fn find(operator: Operator, edit tx: Tx, id: Int) -> Merger {
  error.found(tx.find<Merger>(access.mergers(operator), id))
}

fn list_changes(operator: Operator, edit tx: Tx, id: Int, paging: Paging) -> Page<Change> {
  merger = find(operator, edit tx, id)
  if merger.is_binding and merger.applied_at is none {
    return saved_decisions.page(operator, edit tx, id, paging)
  }

  saved_changes.page(operator, edit tx, id, paging)
}

data NewMerger is Json { source_world_id: Int, target_world_id: Int, is_binding: Bool = false }

fn preview(operator: Operator, edit tx: Tx, new: NewMerger) -> Created<Merger> {
  pair = open_pair(edit tx, new.source_world_id, new.target_world_id)
  if new.is_binding { return Created(bind(operator, edit tx, pair)) }

  planned = planning.plan(operator, edit tx, pair).changes()
  merger = add(operator, edit tx, pair, planned.size, is_binding: false)
  saved_changes.save(operator, edit tx, merger.id, planned)
  Created(merger)
}

fn bind(operator: Operator, edit tx: Tx, pair: Pair) -> Merger {
  // It lists the decisions that an ordinary preview would, so those keep the same rules.
  claim if succeeds {
    any saved_decisions.save(_, _, merger_id, saved) returned _ {
      merger_id == result.id and any planning.decisions_to_bind(_, _, planned_for) returned made {
        planned_for == pair and made == saved
      }
    }
  }

  check_no_pending_merger(pair)
  decided = planning.decisions_to_bind(operator, edit tx, pair)
  merger = add(operator, edit tx, pair, decided.size, is_binding: true)
  saved_decisions.save(operator, edit tx, merger.id, decided)
  tx.execute("""
    update {access.worlds(operator)} set pending_merger_id = {merger.id}
    where id = any({pair.ids()})
    """)
  merger
}

fn add(operator: Operator, edit tx: Tx, pair: Pair, change_count: Int, is_binding: Bool) -> Merger {
  row.required(tx.execute_one<Merger>("""
    insert into {access.mergers(operator)}
      (source_world_id, target_world_id, is_binding, change_count)
    values ({pair.source.id}, {pair.target.id}, {is_binding}, {change_count}) returning *
    """))
}

fn announce(operator: Operator, edit tx: Tx, id: Int) -> Merger {
  merger = find(operator, edit tx, id)
  merger.check_pending()
  if merger.announced_at is not none { return merger }

  tx.execute("""
    update {access.worlds(operator)} set merging_into = {merger.target_world_id}
    where id = {merger.source_world_id}
    """)
  row.required(tx.execute_one<Merger>("""
    update {access.mergers(operator)} set announced_at = now() where id = {id} returning *
    """))
}

fn cancel(operator: Operator, edit tx: Tx, id: Int) -> Merger {
  find(operator, edit tx, id).check_pending()
  release_worlds(operator, edit tx, id)
  row.required(tx.execute_one<Merger>("""
    update {access.mergers(operator)} set cancelled_at = now() where id = {id} returning *
    """))
}

fn apply(operator: Operator, edit tx: Tx, id: Int) -> Merger {
  // An ordinary merger's plan is the one that was previewed. A binding one's follows from the
  // decisions that it lists.
  claim before applying.apply(_, _, merged, applied) {
    any find(_, _, found_id) returned found {
      found_id == id
        and if found.is_binding {
          any saved_decisions.read(_, _, merger_id) returned listed {
            merger_id == id
              and any planning.plan_as_decided(_, _, planned_for, given) returned made {
                planned_for == merged and given == listed and made == applied
              }
          }
        } else {
          (any planning.plan(_, _, planned_for) returned made {
            planned_for == merged and made == applied
          })
            and any saved_changes.read(_, _, merger_id) returned shown {
              merger_id == id and shown == applied.changes()
            }
        }
    }
  }

  // What a binding merger lists afterward is that same plan.
  claim before applying.apply(_, _, _, applied) {
    (any find(_, _, found_id) returned found { found_id == id and not found.is_binding })
      or any saved_changes.save(_, _, merger_id, saved) returned _ {
        merger_id == id and saved == applied.changes()
      }
  }

  // The notices are made from the plan that was carried out.
  claim before notices.send(_, _, _, _, told) {
    any applying.apply(_, _, _, applied) returned _ { told == applied.changes() }
  }

  claim if succeeds {
    after applying.apply(_, _, _, _) returned _ { notices.send returned _ }
  }

  merger = find(operator, edit tx, id)
  if merger.applied_at is not none { return merger }
  if merger.is_binding { merger.check_pending() }

  pair = open_pair(edit tx, merger.source_world_id, merger.target_world_id)
  plan = if merger.is_binding {
    planning.plan_as_decided(operator, edit tx, pair, saved_decisions.read(operator, edit tx, id))
  } else {
    plan_as_previewed(operator, edit tx, id, pair)
  }

  planned = plan.changes()
  if merger.is_binding {
    release_worlds(operator, edit tx, id)
    saved_decisions.remove(operator, edit tx, id)
    saved_changes.save(operator, edit tx, id, planned)
  }

  applying.apply(operator, edit tx, pair, plan)
  notices.send(operator, edit tx, merger.id, pair.target.id, planned)
  row.required(tx.execute_one<Merger>("""
    update {access.mergers(operator)} set applied_at = now(), change_count = {planned.size}
    where id = {id} returning *
    """))
}

// Players go on playing after a preview, so the plan is made again from the worlds as they are now.
// It's only carried out if it's the one that the operator saw.
fn plan_as_previewed(operator: Operator, edit tx: Tx, id: Int, pair: Pair) -> Plan {
  check_no_pending_merger(pair)
  plan = planning.plan(operator, edit tx, pair)
  if plan.changes() != saved_changes.read(operator, edit tx, id) {
    fail error.conflict("The worlds have changed. Preview the merger again.", code: "stale_preview")
  }

  plan
}

// This frees all that the merger reserved.
fn release_worlds(operator: Operator, edit tx: Tx, merger_id: Int) {
  tx.execute("""
    update {access.worlds(operator)} set pending_merger_id = null, merging_into = null
    where pending_merger_id = {merger_id}
    """)
}

fn open_pair(edit tx: Tx, source_id: Int, target_id: Int) -> Pair {
  if source_id == target_id {
    fail error.bad_request("A world can't be merged into itself.")
  }

  Pair {
    source: worlds.find_open(edit tx, source_id),
    target: worlds.find_open(edit tx, target_id),
  }
}

fn check_no_pending_merger(pair: Pair) {
  pair.source.check_no_pending_merger()
  pair.target.check_no_pending_merger()
}
