// An operator previews a merger, reads what it would change, and then applies it.
import error
import json { Json }
import sql { Row }
import server/db { Page, Tx }
import server/http { Created }
import server/row
import server/verbs { Verbs }
import ./access { Operator }
import ./api { Paging }
import ./applying
import ./changes { Change }
import ./deciding { Pair }
import ./notices
import ./planning
import ./worlds

// How long planning may compute without a pause. Its transaction is idle meanwhile.
pub const max_planning_time = 30s

pub fn add_routes(edit router: http.Router<Text>) {
  router.read("GET /mergers", list_mergers)
  router.query("GET /mergers/:id", find)
  router.query("GET /mergers/:id/changes", list_changes)

  // These work through two whole worlds.
  router.with(http.Options { time_limit: 5m, cpu: max_planning_time, memory: 1 << 30 }, group => {
    group.change("POST /mergers", preview)
    group.change("POST /mergers/:id/apply", apply)
  })
}

data Merger is Row {
  id: Int,
  source_world_id: Int,
  target_world_id: Int,
  change_count: Int,
  previewed_at: Moment,
  applied_at: Moment?,
}

Merger is Json { writes_null = true }

data SavedChange is Row { merger_id: Int, position: Int, change: json.AsText<Change> }

fn list_mergers(operator: Operator, paging: Paging) -> Page<Merger> {
  db.page<Merger>(access.mergers(operator), "id", paging.page())
}

fn find(operator: Operator, edit tx: Tx, id: Int) -> Merger {
  error.found(tx.find<Merger>(access.mergers(operator), id))
}

fn list_changes(operator: Operator, edit tx: Tx, id: Int, paging: Paging) -> Page<Change> {
  merger = find(operator, edit tx, id)
  rows = access.merger_changes(operator).where("merger_id = {merger.id}")
  page = tx.page<SavedChange>(rows, "position", paging.page())
  Page { items: page.items.map(saved => saved.change.value), next: page.next }
}

data NewMerger is Json { source_world_id: Int, target_world_id: Int }

fn preview(operator: Operator, edit tx: Tx, new: NewMerger) -> Created<Merger> {
  pair = open_pair(edit tx, new.source_world_id, new.target_world_id)
  planned = planning.plan(operator, edit tx, pair).changes()
  merger = row.required(tx.execute_one<Merger>("""
    insert into {access.mergers(operator)} (source_world_id, target_world_id, change_count)
    values ({pair.source.id}, {pair.target.id}, {planned.size}) returning *
    """))

  saved = List.filled_by(planned.size, position => {
    SavedChange { merger_id: merger.id, position, change: json.AsText(planned[position]) }
  })

  _ = tx.insert_all(access.merger_changes(operator), saved)
  Created(merger)
}

// Players go on playing after a preview, so the plan is made again from the worlds as they are now.
// It's only carried out if it's the one that the operator saw.
fn apply(operator: Operator, edit tx: Tx, id: Int) -> Merger {
  claim before applying.apply(_, _, merged, applied) {
    (any planning.plan(_, _, planned_for) returned made {
      planned_for == merged and made == applied
    })
      and any previewed_changes(_, _, merger_id) returned shown {
        merger_id == id and shown == applied.changes()
      }
  }

  // The notices are made from the plan that was carried out.
  claim before notices.send(_, _, _, _, told) {
    any applying.apply(_, _, _, applied) returned _ { told == applied.changes() }
  }

  claim if succeeds {
    after applying.apply(_, _, _, _) returned _ { notices.send returned _ }
  }

  merger = find(operator, edit tx, id)
  if merger.applied_at is not none { return merger }

  pair = open_pair(edit tx, merger.source_world_id, merger.target_world_id)
  plan = planning.plan(operator, edit tx, pair)
  planned = plan.changes()
  if planned != previewed_changes(operator, edit tx, id) {
    fail error.conflict("The worlds have changed. Preview the merger again.", code: "stale_preview")
  }

  applying.apply(operator, edit tx, pair, plan)
  notices.send(operator, edit tx, merger.id, pair.target.id, planned)
  row.required(
    tx.execute_one<Merger>(
      "update {access.mergers(operator)} set applied_at = now() where id = {id} returning *"
    )
  )
}

fn previewed_changes(operator: Operator, edit tx: Tx, id: Int) -> List<Change> {
  saved = tx.all<SavedChange>(
    "select * from {access.merger_changes(operator)} where merger_id = {id} order by position"
  )
  saved.map(each => each.change.value)
}

fn open_pair(edit tx: Tx, source_id: Int, target_id: Int) -> Pair {
  if source_id == target_id {
    fail error.bad_request("A world can't be merged into itself.")
  }

  Pair {
    source: worlds.find_open(edit tx, source_id),
    target: worlds.find_open(edit tx, target_id),
  }
}
