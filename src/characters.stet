// Characters, as the game servers report them.
import error
import json { Json }
import sql { Row }
import unicode
import server/db { Page, Tx }
import server/http { Created }
import server/verbs { Verbs }
import ./access { Operator, Viewer }
import ./api { Added, InWorld, Name, Paging }
import ./clans
import ./reserving
import ./turns
import ./worlds

pub fn add_routes(edit router: http.Router<Text>) {
  router.read("GET /characters", list_characters)
  turns.add_write(edit router, "POST /characters", create_character)
  turns.add_write(edit router, "PUT /characters/:id/activity", record_activity)
  turns.add_write(edit router, "PUT /characters/:id/clan", set_clan)
}

pub data Character is Row {
  id: Int,
  account_id: Int,
  world_id: Int,
  clan_id: Int?,
  name: Text,
  last_active_at: Moment,
  is_shelved: Bool,
  bed_id: Int?,
}

Character is Json { writes_null = true }

pub fn Character.check_in_play(self) {
  if @is_shelved {
    fail error.conflict("That character is shelved.", code: "shelved")
  }
}

pub fn Character.check_member_of(self, clan_id: Int) {
  if @clan_id != clan_id {
    fail error.conflict("That's in another clan's base.", code: "other_clan")
  }
}

pub fn find(operator: Operator, edit tx: Tx, id: Int) -> Character {
  error.found(tx.find<Character>(access.characters(operator), id))
}

fn list_characters(viewer: Viewer, filter: InWorld, paging: Paging) -> Page<Character> {
  var rows = access.visible_characters(viewer)
  if filter.world_id is some(world_id) { rows = rows.where("world_id = {world_id}") }
  db.page<Character>(rows, "id", paging.page())
}

data NewCharacter is Json {
  account_id: Int,
  world_id: Int,
  clan_id: Int? = none,
  name: Name,
  last_active_at: Moment,
}

// The database refuses a character that's beyond its account's limit.
fn create_character(operator: Operator, edit tx: Tx, new: NewCharacter) -> Created<Added> {
  check_activity(new.last_active_at, Clock.now())
  world = worlds.find_open(edit tx, new.world_id)
  account_id = error.found(
    tx.one<Int>("select id from {access.accounts(operator)} where id = {new.account_id}")
  )
  check_clan(edit tx, new.clan_id, world.id)
  reserving.check_name(edit tx, world.pending_merger_id, :character, new.name)
  reserving.check_place(operator, edit tx, world, account_id)

  added = tx.execute_one<Added>("""
    insert into {access.characters(operator)}
      (account_id, world_id, clan_id, name, name_key, last_active_at)
    values ({account_id}, {world.id}, {new.clan_id}, {new.name}, {unicode.name_key(new.name)},
      {new.last_active_at})
    on conflict (world_id, name_key) do nothing returning id
    """)
  Created(added else fail api.name_taken())
}

data Activity is Json { last_active_at: Moment }

// Reports can arrive out of order, so the latest time wins.
fn record_activity(operator: Operator, edit tx: Tx, id: Int, activity: Activity) {
  check_activity(activity.last_active_at, Clock.now())
  tx.must_change("""
    update {access.characters(operator)}
    set last_active_at = greatest(last_active_at, {activity.last_active_at}) where id = {id}
    """)
}

const max_clock_skew = 1m

// A time in the future would win every contest, and no later report could correct it.
fn check_activity(last_active_at: Moment, now: Moment) {
  if not (Moment.epoch() <= last_active_at <= now + max_clock_skew) {
    fail error.with_field(error.bad_request("must be between 1970 and now"), "last_active_at")
  }
}

data Membership is Json { clan_id: Int?? }

fn set_clan(operator: Operator, edit tx: Tx, id: Int, membership: Membership) {
  clan_id = error.check_field("clan_id", membership.clan_id, "is needed, but may be null")
  character = find(operator, edit tx, id)
  check_clan(edit tx, clan_id, character.world_id)

  // Whoever leaves a clan loses their bed in its base.
  bed_id = if clan_id == character.clan_id { character.bed_id } else { none }
  tx.save(access.characters(operator), character, Character { ..character, clan_id, bed_id })
}

fn check_clan(edit tx: Tx, clan_id: Int?, world_id: Int) {
  if clan_id is some(id) and clans.find(edit tx, id).world_id != world_id {
    fail error.conflict("That clan is in another world.", code: "other_world")
  }
}
