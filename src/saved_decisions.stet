// The decisions of a binding merger, which are saved from when it's made until it's applied.
import json { Json }
import sql { Row }
import unicode { name_key }
import server/db { Page, Tx }
import server/http { SignedIn }
import server/verbs { Verbs }
import ./access { Operator }
import ./api { Paging }
import ./changes { Change }

pub fn add_routes(edit router: http.Router<Text>) { router.read("GET /upcoming", list_upcoming) }

// The database sorts these in the order that a merger lists them.
pub type Kind = character_renamed | character_shelved | clan_renamed | base_moved | base_dismantled
pub Kind is Row

// Its subject is the character, the clan or the base that it's about.
pub data Decision is Row {
  merger_id: Int,
  kind: Kind,
  subject_id: Int,
  change: json.AsText<Change>,
  account_id: Int?,  // It's shown to either an account or a clan.
  clan_id: Int?,
  name_key: Text?,  // The name that it reserves, if any.
}

pub fn Decision.new(merger_id: Int, change: Change) -> Decision {
  (kind, subject_id) = match change {
    :character_renamed(rename) => (Kind.character_renamed, rename.character_id)
    :character_shelved(who) => (Kind.character_shelved, who.character_id)
    :clan_renamed(rename) => (Kind.clan_renamed, rename.clan_id)
    :base_moved(move) => (Kind.base_moved, move.base_id)
    :base_dismantled(dismantling) => (Kind.base_dismantled, dismantling.base_id)
    :character_transferred(_) | :respawn_moved(_) | :respawn_cleared(_) | :item_stored(_) =>
      panic("that change isn't a decision")
  }

  new_name: Str? = match change {
    :character_renamed(rename) => rename.to
    :clan_renamed(rename) => rename.to
    else => none
  }

  Decision {
    merger_id,
    kind,
    subject_id,
    change: json.AsText(change),
    account_id: if change.audience() is :account(id) { id } else { none },
    clan_id: if change.audience() is :clan(id) { id } else { none },
    name_key: new_name.map(name => name_key(name)),
  }
}

data Upcoming is Json { merger_id: Int, change: Change }

fn list_upcoming(player: SignedIn<Text>, paging: Paging) -> Page<Upcoming> {
  rows = access.upcoming_decisions(player)
  found = db.page<Decision>(rows, "merger_id, kind, subject_id", paging.page())
  items = found.items.map(each => Upcoming { merger_id: each.merger_id, change: each.change.value })
  Page { items, next: found.next }
}

pub fn save(operator: Operator, edit tx: Tx, merger_id: Int, decided: [Change]) {
  _ = tx.insert_all(access.decisions(operator), decided.map(change => Decision(merger_id, change)))
}

pub fn page(operator: Operator, edit tx: Tx, merger_id: Int, paging: Paging) -> Page<Change> {
  rows = access.decisions(operator).where("merger_id = {merger_id}")
  found = tx.page<Decision>(rows, "kind, subject_id", paging.page())
  Page { items: found.items.map(decision => decision.change.value), next: found.next }
}

pub fn read(operator: Operator, edit tx: Tx, merger_id: Int) -> List<Change> {
  saved = tx.all<json.AsText<Change>>("""
    select change from {access.decisions(operator)} where merger_id = {merger_id}
    order by kind, subject_id
    """)
  saved.map(change => change.value)
}

pub fn remove(operator: Operator, edit tx: Tx, merger_id: Int) {
  tx.execute("delete from {access.decisions(operator)} where merger_id = {merger_id}")
}
