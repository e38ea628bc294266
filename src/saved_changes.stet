// A merger's whole list of changes. An ordinary one's is saved when it's previewed, and a binding
// one's when it's applied.
import json
import sql { Row }
import server/db { Page, Tx }
import ./access { Operator }
import ./api { Paging }
import ./changes { Change }

data SavedChange is Row { merger_id: Int, position: Int, change: json.AsText<Change> }

// A merger may list millions of changes, so only this many are held as rows at once.
const batch_size = 10_000

pub fn save(operator: Operator, edit tx: Tx, merger_id: Int, listed: [Change]) {
  for first in 0..listed.size by batch_size {
    saved = List.filled_by(min(batch_size, listed.size - first), at => {
      SavedChange { merger_id, position: first + at, change: json.AsText(listed[first + at]) }
    })

    _ = tx.insert_all(access.merger_changes(operator), saved)
  }
}

pub fn page(operator: Operator, edit tx: Tx, merger_id: Int, paging: Paging) -> Page<Change> {
  rows = access.merger_changes(operator).where("merger_id = {merger_id}")
  found = tx.page<SavedChange>(rows, "position", paging.page())
  Page { items: found.items.map(saved => saved.change.value), next: found.next }
}

pub fn read(operator: Operator, edit tx: Tx, merger_id: Int) -> List<Change> {
  var listed = List<Change>()
  loop {
    batch = tx.all<json.AsText<Change>>("""
      select change from {access.merger_changes(operator)}
      where merger_id = {merger_id}
        and position >= {listed.size} and position < {listed.size + batch_size}
      order by position
      """)
    listed.append(batch.map(change => change.value))
    if batch.size < batch_size { return listed }
  }
}
