// Tells players what a merger changed. A notice ties an account to one of the merger's changes.
import json { Json }
import sql { Row }
import server/db { Page, Tx }
import server/http { SignedIn }
import server/verbs { Verbs }
import ./access { Operator }
import ./api { Paging }
import ./changes { Change }

pub fn add_routes(edit router: http.Router<Text>) { router.read("GET /notices", list_notices) }

data Notice is Json, Row { id: Int, merger_id: Int, world_id: Int, change: json.AsText<Change> }

fn list_notices(player: SignedIn<Text>, paging: Paging) -> Page<Notice> {
  rows: sql.Rows<Notice> = """
    select notice.id, notice.merger_id, notice.world_id, merger_change.change
    from {access.own_notices(player)} join {access.noticed_changes(player)}
      on merger_change.merger_id = notice.merger_id and merger_change.position = notice.position
    """
  db.page<Notice>(rows, "id", paging.page())
}

data NewNotice is Row {
  account_id: Int,
  merger_id: Int,
  position: Int,
  world_id: Int,
  only_for_clan_id: Int?,
}

// Call this once everyone is in the world that stays open.
pub fn send(operator: Operator, edit tx: Tx, merger_id: Int, world_id: Int, made: [Change]) {
  members = accounts_by_clan(operator, edit tx, world_id)
  clan_by_sleeper = clans_of_sleepers(operator, edit tx, world_id)
  var notices = List<NewNotice>()
  for position, change in made {
    accounts: List<Int> = match change.audience() {
      :account(id) => [id]
      :clan(id) => members.get(id) else []
    }

    only_for_clan_id = located_clan(change, clan_by_sleeper)
    for account_id in accounts {
      notices.push(NewNotice { account_id, merger_id, position, world_id, only_for_clan_id })
    }
  }

  _ = tx.insert_all(access.notices(operator), notices)
}

// Returns the clan that owns the base, if the change says where one went. Every case is listed, so
// that a new one has to be considered.
fn located_clan(change: Change, clan_by_sleeper: Map<Int, Int>) -> Int? {
  match change {
    :base_moved(move) => move.clan_id
    :respawn_moved(move) => clan_by_sleeper[move.character_id]
    :character_transferred(_) | :character_renamed(_) | :character_shelved(_) => none
    :clan_renamed(_) | :base_dismantled(_) | :respawn_cleared(_) | :item_stored(_) => none
  }
}

data SleeperClan is Row { id: Int, clan_id: Int }

// For each character who has a bed, the clan whose base it's in.
fn clans_of_sleepers(operator: Operator, edit tx: Tx, world_id: Int) -> Map<Int, Int> {
  sleepers = tx.all<SleeperClan>("""
    select sleeper.id, base.clan_id
    from {access.characters(operator)} sleeper
      join {access.beds(operator)} on bed.id = sleeper.bed_id
      join {access.bases(operator)} on base.id = bed.base_id
    where sleeper.world_id = {world_id}
    """)
  Map.of(sleepers, sleeper => (sleeper.id, sleeper.clan_id))
}

data Members is Row { clan_id: Int, account_ids: List<Int> }

// A clan that has no members is left out.
fn accounts_by_clan(operator: Operator, edit tx: Tx, world_id: Int) -> Map<Int, List<Int>> {
  clans = tx.all<Members>("""
    select clan_id, array_agg(distinct account_id) as account_ids from {access.characters(operator)}
    where world_id = {world_id} and clan_id is not null group by clan_id
    """)
  Map.of(clans, clan => (clan.clan_id, clan.account_ids))
}
