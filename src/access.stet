// Who is calling, and which rows they may reach. A statement takes each table from one of these
// functions, and the library adds the owner's condition, so a handler can't forget it.

import error
import json { Json }
import keys
import sql { Row }
import server/auth
import server/db { Tx }
import server/http { MaybeStaff, SignedIn, Staff }
import server/tables
import ./notices { Notice }
import ./saved_decisions { Decision, Kind }

// ## Callers

// The studio's staff, and the game servers that report what's in a world.
pub type Operator = Staff<Text>

// An operator, who sees everything, or a player, who sees what's theirs.
pub type Viewer = MaybeStaff<Text>

// In order of rank, since the library knows a role by its number.
pub type Role = player | operator
pub Role is Json
pub Role is Row

// The first migration adds this account, which is an operator.
const admin_id: Str = "1"

data TokenOwner is Row { id: Int, role: Role }

// The admin's token is a setting. Every other is stored, as its hash.
pub fn sign_in(request: http.SignInRequest, admin_token: keys.Key) -> auth.SignIn<Text> {
  proof = auth.verify_key("ADMIN_TOKEN", request.bearer(), admin_token) catch e {
    return auth.key_unavailable(e)
  }

  if proof is not none {
    return auth.by_proof_lookup(proof, _ => :found(copy admin_id, Int(Role.operator)))
  }

  auth.by_hash(request.bearer(), hash => {
    owner = Accounts.whole().find_by_token<TokenOwner>("token_hash", hash) else return :unknown
    :found("{owner.id}", Int(owner.role))
  })
}

// ## Tables

type All<T> = sql.Writable<T, sql.Everyone>

pub type Accounts {}

Accounts is tables.OfMember {
  name = "account"
  member_column = "id"
}

pub type Worlds {}

Worlds is tables.Shared {
  name = "world"
  fixed = ["width", "height", "character_limit"]
}

pub type Clans {}
Clans is tables.Shared { name = "clan" }

pub type Characters {}

Characters is tables.OfMember {
  name = "game_character"
  member_column = "account_id"
}

pub type Bases {}

Bases is tables.Shared {
  name = "base"
  fixed = ["clan_id", "width", "height"]
}

pub type Chests {}
Chests is tables.Shared { name = "chest" }

pub type Beds {}
Beds is tables.Shared { name = "bed" }

pub type Items {}

Items is tables.OfMember {
  name = "item"
  member_column = "account_id"
  fixed = ["account_id", "kind", "quantity"]
}

pub type Mergers {}
Mergers is tables.Shared { name = "merger" }

pub type MergerChanges {}

MergerChanges is tables.Shared {
  name = "merger_change"
  fixed = ["change"]
}

pub type Decisions {}

Decisions is tables.Shared {
  name = "decision"
  fixed = ["merger_id", "kind", "account_id", "clan_id"]
}

pub type Notices {}

Notices is tables.OfMember {
  name = "notice"
  member_column = "account_id"
}

pub type ClanNotices {}
ClanNotices is tables.Shared { name = "clan_notice" }

pub type ToldMembers {}

ToldMembers is tables.OfMember {
  name = "told_member"
  member_column = "account_id"
}

// ## What operators reach

pub fn accounts(operator: Operator) -> All<Accounts> { Accounts.whole().for_staff(operator) }
pub fn worlds(_: Operator) -> All<Worlds> { Worlds.rows() }
pub fn clans(_: Operator) -> All<Clans> { Clans.rows() }
pub fn characters(operator: Operator) -> All<Characters> { Characters.whole().for_staff(operator) }
pub fn bases(_: Operator) -> All<Bases> { Bases.rows() }
pub fn chests(_: Operator) -> All<Chests> { Chests.rows() }
pub fn beds(_: Operator) -> All<Beds> { Beds.rows() }
pub fn items(operator: Operator) -> All<Items> { Items.whole().for_staff(operator) }
pub fn mergers(_: Operator) -> All<Mergers> { Mergers.rows() }
pub fn merger_changes(_: Operator) -> All<MergerChanges> { MergerChanges.rows() }
pub fn decisions(_: Operator) -> All<Decisions> { Decisions.rows() }
pub fn notices(operator: Operator) -> All<Notices> { Notices.whole().for_staff(operator) }
pub fn clan_notices(_: Operator) -> All<ClanNotices> { ClanNotices.rows() }

pub fn told_members(operator: Operator) -> All<ToldMembers> {
  ToldMembers.whole().for_staff(operator)
}

// ## What players reach

pub fn visible_worlds() -> sql.Rows<Worlds> { Worlds.rows().read_only() }
pub fn visible_clans() -> sql.Rows<Clans> { Clans.rows().read_only() }

// The source and the target of a merger, while it's pending.
pub fn worlds_in(merger_id: Int) -> sql.Rows<Worlds> {
  visible_worlds().where("pending_merger_id = {merger_id}")
}

// Characters and clans don't compete for names.
pub table Named | renaming: Kind {
  character     | :character_renamed
  clan          | :clan_renamed
}

// Whether any character, or any clan, will have this name after a pending merger. A name is only
// lost to somebody who keeps it, so that includes every present name. This is here, and not in
// src/reserving, so that a player's request learns only the answer and never gets others' rows.
pub fn is_name_reserved(edit tx: Tx, merger_id: Int, named: Named, name_key: Str) -> Bool {
  tx.one<Int>("""
    select id from {present_holders(merger_id, named, name_key)} holder
    union all
    select subject_id from {Decisions.rows()}
    where merger_id = {merger_id} and kind = {named.renaming} and name_key = {name_key}
    limit 1
    """)
    is not none
}

data NameHolder is Row { id: Int }

fn present_holders(merger_id: Int, named: Named, name_key: Str) -> sql.Rows<NameHolder> {
  worlds = worlds_in(merger_id)
  match named {
    :character => Characters.whole().any_owner_read<NameHolder>(
      "world_id in (select world.id from {worlds}) and name_key = {name_key}"
    )
    :clan => """
      select id from {visible_clans()}
      where world_id in (select world.id from {worlds}) and name_key = {name_key}
      """
  }
}

pub fn visible_characters(viewer: Viewer) -> sql.Rows<Characters> {
  if viewer.staff is some(operator) { return characters(operator).read_only() }
  Characters.readable(viewer.caller.owner())
}

// A base can be raided by whoever finds it, so a player only sees their own clans'.
pub fn visible_bases(viewer: Viewer) -> sql.Rows<Bases> {
  if viewer.staff is some(operator) { return bases(operator).read_only() }
  own = visible_characters(viewer)
  Bases.rows().read_only().where("clan_id in (select member.clan_id from {own} member)")
}

pub fn visible_chests(viewer: Viewer) -> sql.Rows<Chests> {
  Chests.rows().read_only().where("base_id in (select base.id from {visible_bases(viewer)})")
}

pub fn visible_beds(viewer: Viewer) -> sql.Rows<Beds> {
  Beds.rows().read_only().where("base_id in (select base.id from {visible_bases(viewer)})")
}

pub fn visible_items(viewer: Viewer) -> sql.Rows<Items> {
  if viewer.staff is some(operator) { return items(operator).read_only() }
  Items.readable(viewer.caller.owner())
}

pub fn own_characters(player: SignedIn<Text>) -> sql.Rows<Characters> {
  Characters.readable(player.owner())
}

pub fn own_items(player: SignedIn<Text>) -> sql.Rows<Items> { Items.readable(player.owner()) }

// One that says where a base went is hidden while the player has nobody in that base's clan.
pub fn own_notices(player: SignedIn<Text>) -> sql.Rows<Notice> {
  own = own_characters(player)
  """
    select own.id, merger_id, own.world_id, merger_change.change
    from (
      select id, merger_id, position, world_id, only_for_clan_id
      from {Notices.readable(player.owner())}
      union all
      select first_id + rank, merger_id, position, world_id, only_for_clan_id
      from {ToldMembers.readable(player.owner())} join {ClanNotices.rows()}
        using (merger_id, clan_id)) own
      join {MergerChanges.rows()} using (merger_id, position)
    where only_for_clan_id is null or only_for_clan_id in (select member.clan_id from {own} member)
    """
}

// The source of each merger that's pending and announced.
fn announced_sources() -> sql.Rows<Worlds> { visible_worlds().where("merging_into is not null") }

// What's to happen to the player's characters, and to the clans where they have one now.
pub fn upcoming_decisions(player: SignedIn<Text>) -> sql.Rows<Decision> {
  own = own_characters(player)

  // The offset has Postgres find the player's rows first. Until it has statistics on a new merger,
  // it would otherwise go through all of that merger's.
  """
    select * from (
      select * from {Decisions.rows()}
      where account_id = any(array(select member.account_id from {own} member))
        or clan_id = any(array(select member.clan_id from {own} member))
      offset 0) concerning
    where merger_id in (select source.pending_merger_id from {announced_sources()} source)
    """
}

// ## What players change

pub data Belongings {
  characters: sql.Writable<Characters>,
  items: sql.Writable<Items>,
  decisions: All<Decisions>,
}

// This is a player's only way to write, so no route can forget a pause. It takes the characters
// that the request names, and the world whose storage it draws on.
pub fn unless_paused(
  player: SignedIn<Text>,
  edit tx: Tx,
  character_ids: [Int],
  storage_world_id: Int? = none,
) -> Belongings {
  own = own_characters(player)
  paused = tx.one<Int>("""
    select id from {visible_worlds()} where is_paused and (id = {storage_world_id}
      or id in (select named.world_id from {own} named where named.id = any({character_ids})))
    limit 1
    """)
  if paused is not none {
    for id in character_ids {
      _ = error.found(tx.one<Int>("select id from {own} where id = {id}"))
    }

    fail error.conflict("That world is paused.", code: "world_paused")
  }

  Belongings {
    characters: Characters.writable(player.owner()),
    items: Items.writable(player.owner()),
    decisions: Decisions.rows().where("""
      account_id in (select member.account_id from {own} member)
        and merger_id in (select source.pending_merger_id from {announced_sources()} source)
      """),
  }
}
