// An operator makes a merger, reads what it would change, and then applies it. src/ordinary and
// src/binding each have one kind from start to finish, and src/mergers has what they share.
import json { Json }
import system
import server/db { Page, Tx }
import server/http { Created }
import server/verbs { Verbs }
import ./access { Operator }
import ./api { Paging }
import ./applying
import ./binding
import ./changes { Change }
import ./mergers { Merger }
import ./notices
import ./ordinary
import ./saved_changes
import ./saved_decisions
import ./time_limits { max_merger_time, max_planning_time }
import ./turns

pub fn add_routes(edit router: http.Router<Text>, database: db.Database) {
  from database

  router.read("GET /mergers", list_mergers)
  router.query("GET /mergers/:id", mergers.find)
  router.query("GET /mergers/:id/changes", list_changes)
  turns.add_write(edit router, "POST /mergers/:id/announce", binding.announce_merger)
  turns.add_write(edit router, "POST /mergers/:id/cancel", binding.cancel_merger)

  // These work through two whole worlds, and play can make those any size.
  limits = http.Options {
    time_limit: max_merger_time,
    cpu: max_planning_time,
    memory: system.no_limit,
  }

  router.with(limits, group => {
    turns.add_merger(
      edit group,
      database,
      "POST /mergers",
      make,
      (new: NewMerger) => new.is_binding,
    )
    turns.add_merger(edit group, database, "POST /mergers/:id/apply", apply, (_id: Int) => true)
  })
}

fn list_mergers(operator: Operator, paging: Paging) -> Page<Merger> {
  db.page<Merger>(access.mergers(operator), "id", paging.page())
}

fn list_changes(operator: Operator, edit tx: Tx, id: Int, paging: Paging) -> Page<Change> {
  merger = mergers.find(operator, edit tx, id)
  if merger.is_binding and merger.applied_at is none {
    saved_decisions.page(operator, edit tx, id, paging)
  } else {
    saved_changes.page(operator, edit tx, id, paging)
  }
}

data NewMerger is Json { source_world_id: Int, target_world_id: Int, is_binding: Bool = false }

fn make(operator: Operator, edit tx: Tx, new: NewMerger) -> Created<Merger> {
  pair = mergers.open_pair(edit tx, new.source_world_id, new.target_world_id)
  if new.is_binding {
    Created(binding.make(operator, edit tx, pair))
  } else {
    Created(ordinary.make(operator, edit tx, pair))
  }
}

fn apply(operator: Operator, edit tx: Tx, id: Int) -> Merger {
  // A plan is only carried out for the merger that was asked for, and by its own kind's steps.
  claim never uses applying.apply except [binding.apply, ordinary.apply]
  claim before binding.apply(_, _, given) {
    any mergers.find(_, _, found_id) returned found {
      found_id == id and found == given and found.is_binding
    }
  }

  claim before ordinary.apply(_, _, given) {
    any mergers.find(_, _, found_id) returned found {
      found_id == id and found == given and not found.is_binding
    }
  }

  // The notices are made from the plan that was carried out.
  claim before notices.send(_, _, _, _, told) {
    any applying.apply(_, _, _, applied) returned _ { told == applied.changes() }
  }

  claim if succeeds {
    after applying.apply(_, _, _, _) returned _ { notices.send returned _ }
  }

  merger = mergers.find(operator, edit tx, id)
  if merger.applied_at is not none { return merger }
  if merger.is_binding {
    binding.apply(operator, edit tx, merger)
  } else {
    ordinary.apply(operator, edit tx, merger)
  }
}
