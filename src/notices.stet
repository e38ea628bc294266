// Tells players what a merger changed. A notice ties an account to one of the merger's changes.
// A clan's are stored once, beside a list of its members, since each may run to many thousands.
import json { Json }
import sql { Row }
import server/db { Page, Tx }
import server/http { SignedIn }
import server/row
import server/verbs { Verbs }
import ./access { Operator }
import ./api { Paging }
import ./changes { Change }
import ./locks

pub fn add_routes(edit router: http.Router<Text>) { router.read("GET /notices", list_notices) }

pub data Notice is Json, Row { id: Int, merger_id: Int, world_id: Int, change: json.AsText<Change> }

fn list_notices(player: SignedIn<Text>, paging: Paging) -> Page<Notice> {
  db.page<Notice>(access.own_notices(player), "id", paging.page())
}

data Subject is Row { merger_id: Int, position: Int, world_id: Int, only_for_clan_id: Int? }
data AccountNotice is Row { id: Int, account_id: Int, subject: Subject }
data ClanNotice is Row { first_id: Int, clan_id: Int, subject: Subject }
data ToldMember is Row { account_id: Int, merger_id: Int, clan_id: Int, rank: Int }

// Call this once everyone is in the world that stays open. Ids go by change, and then by account.
pub fn send(operator: Operator, edit tx: Tx, merger_id: Int, world_id: Int, made: [Change]) {
  members = accounts_by_clan(operator, edit tx, world_id)
  clan_by_sleeper = clans_of_sleepers(operator, edit tx, world_id)
  var id = reserve_ids(edit tx, made.sum(change => count_told(change, members)))
  var to_accounts = List<AccountNotice>(), to_clans = List<ClanNotice>()
  for position, change in made {
    only_for_clan_id = located_clan(change, clan_by_sleeper)
    subject = Subject { merger_id, position, world_id, only_for_clan_id }
    match change.audience() {
      :account(account_id) => to_accounts.push(AccountNotice { id, account_id, subject })
      :clan(clan_id) => if members.has(clan_id) {
        to_clans.push(ClanNotice { first_id: id, clan_id, subject })
      }
    }

    id += count_told(change, members)
  }

  var told = List<ToldMember>()
  for clan_id in Set.of(to_clans.map(notice => notice.clan_id)) {
    for rank, account_id in members[clan_id] {
      told.push(ToldMember { account_id, merger_id, clan_id, rank })
    }
  }

  _ = tx.insert_all(access.notices(operator), to_accounts)
  _ = tx.insert_all(access.clan_notices(operator), to_clans)
  _ = tx.insert_all(access.told_members(operator), told)
}

fn count_told(change: Change, members: Map<Int, List<Int>>) -> Int {
  match change.audience() {
    :account(_) => 1
    :clan(id) => members.get(id)?.size else 0
  }
}

// Returns the first of `count` ids in a row. The lock keeps two mergers from getting the same ones.
fn reserve_ids(edit tx: Tx, count: Int) -> Int {
  if count == 0 { return 0 }

  locks.wait_for_notice_ids(edit tx)
  last = row.required(
    tx.execute_one<Int>("select setval('notice_id_seq', nextval('notice_id_seq') + {count - 1})")
  )
  last - (count - 1)
}

// Returns the clan that owns the base, if the change says where one went. Every case is listed, so
// that a new one has to be considered.
fn located_clan(change: Change, clan_by_sleeper: Map<Int, Int>) -> Int? {
  match change {
    :base_moved(move) => move.clan_id
    :respawn_moved(move) => clan_by_sleeper[move.character_id]
    :character_transferred(_) | :character_renamed(_) | :character_shelved(_) => none
    :clan_renamed(_) | :base_dismantled(_) | :respawn_cleared(_) | :item_stored(_) => none
  }
}

data SleeperClan is Row { id: Int, clan_id: Int }

// For each character who has a bed, the clan whose base it's in.
fn clans_of_sleepers(operator: Operator, edit tx: Tx, world_id: Int) -> Map<Int, Int> {
  sleepers = tx.all<SleeperClan>("""
    select sleeper.id, base.clan_id
    from {access.characters(operator)} sleeper
      join {access.beds(operator)} on bed.id = sleeper.bed_id
      join {access.bases(operator)} on base.id = bed.base_id
    where sleeper.world_id = {world_id}
    """)
  Map.of(sleepers, sleeper => (sleeper.id, sleeper.clan_id))
}

data Members is Row { clan_id: Int, account_ids: List<Int> }

// A clan that has no members is left out.
fn accounts_by_clan(operator: Operator, edit tx: Tx, world_id: Int) -> Map<Int, List<Int>> {
  clans = tx.all<Members>("""
    select clan_id, array_agg(distinct account_id) as account_ids from {access.characters(operator)}
    where world_id = {world_id} and clan_id is not null group by clan_id
    """)
  Map.of(clans, clan => (clan.clan_id, clan.account_ids))
}
