// Helpers for the tests that run the real server beside an empty database, on a simulated network
// and clock. The clock starts on 2027-03-01.
import error
import json
import keys { FakeKeys }
import sql
import tasks
import time
import server/db { Schema }
import server/scenarios { Reply, TestClient, as_user, kill, start }
import server/test_db
import ./changes { Change }
import ./database
import ./grid { BaseSide, Coordinate, Plot }
import ./main
import ./tripwires

const admin_token: Str = "the admin's token for tests"

// The test database accepts any client, so its password is empty.
pub fn test_keys() -> FakeKeys {
  FakeKeys.with_keys([("DATABASE_URL", "".bytes), ("ADMIN_TOKEN", admin_token.bytes)])
}

pub fn with_server(scene: fn()) {
  test_db.run(main.main, database.Migrations.steps + tripwires.steps, scene)
}

pub fn with_token(name: Str, token: Str) -> TestClient {
  as_user(name).with_header("authorization", "Bearer {token}")
}

pub fn admin() -> TestClient { with_token("admin", admin_token) }

pub fn created_id(reply: Reply) -> Int {
  expect reply.status() == 201
  reply.int_at("id")
}

// Caller 0 has the head start over the others, which may be negative.
pub fn race(head_start: Duration, callers: Size = 2, send: fn(Int) -> Reply) -> List<Reply> {
  tasks.map_index(callers, caller => {
    _ = tasks.sleep(if caller == 0 { 1s } else { 1s + head_start })
    send(caller)
  })
}

// Two callers ask for what only one can have. Returns the loser's reply, which has to be the one
// that they'd get if they came later. A new server's first requests take other steps, so a restart
// makes them interleave differently.
pub fn race_for_one(head_start: Duration, restarts: Bool, send: fn(Int) -> Reply) -> Reply {
  if restarts {
    kill()
    start([])
  }

  replies = race(head_start, send)
  loser = if replies[0].status() == 409 { 0 } else { 1 }
  expect replies[loser].status() == 409 and replies[1 - loser].status() is 201 | 204
  expect replies[loser].body == send(loser).body
  replies[loser]
}

pub data Player { id: Int, client: TestClient }

pub fn add_account(name: Str, role: Str) -> Int {
  created_id(admin().post("/accounts", json.object().put("name", name).put("role", role).finish()))
}

// Returns a client who has the account's new token.
pub fn issue_token(operator: TestClient, account: Int, name: Str) -> TestClient {
  with_token(name, operator.post("/accounts/{account}/token", "").text_at("token"))
}

pub fn add_player(name: Str) -> Player {
  id = add_account(name, "player")
  Player { id, client: issue_token(admin(), id, name) }
}

pub fn post_world(name: Str, width: Int, height: Int, limit: Int) -> Reply {
  body = json.object().put("name", name).put("width", width).put("height", height)
  admin().post("/worlds", body.put("character_limit", limit).finish())
}

pub fn add_world(width: Int = 20, height: Int = 20, limit: Int = 2) -> Int {
  created_id(post_world("Tundra", width, height, limit))
}

pub fn put_paused(world: Int, is_paused: Bool) -> Reply {
  admin().put("/worlds/{world}/paused", json.object().put("is_paused", is_paused).finish())
}

pub fn set_paused(world: Int, is_paused: Bool) {
  expect put_paused(world, is_paused).status() == 204
}

pub fn post_clan(world: Int, name: Str) -> Reply {
  admin().post("/clans", json.object().put("world_id", world).put("name", name).finish())
}

pub fn add_clan(world: Int, name: Str) -> Int { created_id(post_clan(world, name)) }

pub fn february(day: Int) -> Moment {
  time.parse("2027-02-{day.zero_pad(2)}T00:00:00Z") else panic("February has that day")
}

// The character was last active on the given day of February 2027.
pub fn post_character(
  player: Player,
  world: Int,
  name: Str,
  clan: Int? = none,
  day: Int = 1,
) -> Reply {
  body = json.object().put("account_id", player.id).put("world_id", world).put("clan_id", clan)
  admin().post("/characters", body.put("name", name).put("last_active_at", february(day)).finish())
}

pub fn add_character(
  player: Player,
  world: Int,
  name: Str,
  clan: Int? = none,
  day: Int = 1,
) -> Int {
  created_id(post_character(player, world, name, clan, day))
}

pub fn put_activity(character: Int, at: Str) -> Reply {
  admin().put("/characters/{character}/activity", json.object().put("last_active_at", at).finish())
}

pub fn put_clan(character: Int, clan: Int?) -> Reply {
  admin().put("/characters/{character}/clan", json.object().put("clan_id", clan).finish())
}

pub fn conflict_code(reply: Reply) -> Text {
  expect reply.status() == 409
  reply.text_at("code")
}

pub fn square(x: Coordinate, y: Coordinate, side: BaseSide) -> Plot {
  Plot { x, y, width: side, height: side }
}

pub fn post_base(clan: Int, plot: Plot) -> Reply {
  admin().post("/bases", json.object().put("clan_id", clan).put("plot", plot).finish())
}

pub fn add_base(clan: Int, plot: Plot) -> Int { created_id(post_base(clan, plot)) }

pub fn delete_base(base: Int) -> Reply { admin().delete("/bases/{base}") }
pub fn remove_base(base: Int) { expect delete_base(base).status() == 204 }

pub fn plot_of(base: Int) -> Plot? {
  reply = admin().get("/bases/{base}")
  if reply.status() == 404 { return none }
  json.decode<Plot>(reply.json_at("base.plot")) catch _ { panic("the reply has a plot") }
}

// Chests are in their base's north-west cell.
pub fn add_chest(base: Int) -> Int {
  created_id(admin().post("/bases/{base}/chests", `{"offset_x":0,"offset_y":0}`))
}

// Beds are one cell east and two cells south of that.
pub fn add_bed(base: Int) -> Int {
  created_id(admin().post("/bases/{base}/beds", `{"offset_x":1,"offset_y":2}`))
}

pub fn put_respawn(character: Int, bed: Int?) -> Reply {
  admin().put("/characters/{character}/respawn", json.object().put("bed_id", bed).finish())
}

pub fn sleep_in(character: Int, bed: Int) { expect put_respawn(character, bed).status() == 204 }

pub fn respawn_point(player: Player, character: Int) -> (Int, Int)? {
  reply = player.client.get("/characters/{character}/respawn")
  if reply.json_at("point") == "null" { return none }
  (reply.int_at("point.x"), reply.int_at("point.y"))
}

pub fn post_item(character: Int, kind: Str, chest: Int? = none) -> Reply {
  body = json.object().put("kind", kind).put("quantity", 3).put("chest_id", chest).finish()
  admin().post("/characters/{character}/items", body)
}

pub fn add_item(character: Int, kind: Str, chest: Int? = none) -> Int {
  created_id(post_item(character, kind, chest))
}

// Sends a write straight to the database, and returns why that refused it.
pub fn refusal_of(statement: Sql) -> error.Cause {
  with db.Pool = db.new_pool(), db.Db = test_db.of_scene() {
    _ = db.execute(db.unchecked(statement)) catch e { return e.cause }
  }

  panic("the database accepted the write")
}

pub fn post_merger(source: Int, target: Int) -> Reply {
  body = json.object().put("source_world_id", source).put("target_world_id", target).finish()
  admin().post("/mergers", body)
}

pub fn add_merger(source: Int, target: Int) -> Int { created_id(post_merger(source, target)) }

pub fn binding_body(source: Int, target: Int) -> Text {
  body = json.object().put("source_world_id", source).put("target_world_id", target)
  body.put("is_binding", true).finish()
}

pub fn post_binding(source: Int, target: Int) -> Reply {
  admin().post("/mergers", binding_body(source, target))
}

pub fn add_binding(source: Int, target: Int) -> Int { created_id(post_binding(source, target)) }

pub fn post_announce(merger: Int) -> Reply { admin().post("/mergers/{merger}/announce", "") }
pub fn post_cancel(merger: Int) -> Reply { admin().post("/mergers/{merger}/cancel", "") }
pub fn announce(merger: Int) { expect post_announce(merger).status() == 200 }

pub fn changes_of(merger: Int) -> List<Change> {
  json.decode<List<Change>>(admin().get("/mergers/{merger}/changes").json_at("items")) catch _ {
    panic("the reply is a list of changes")
  }
}

// The type of each change in one of the player's lists, with spaces between.
pub fn kinds_told(player: Player, path: Str = "/notices") -> Text {
  reply = player.client.get(path)
  List.filled_by(reply.int_at("items.size"), i => reply.text_at("items.{i}.change.type")).join(" ")
}

pub fn post_apply(merger: Int) -> Reply { admin().post("/mergers/{merger}/apply", "") }

pub fn merge(source: Int, target: Int) {
  expect post_apply(add_merger(source, target)).status() == 200
}

// One field of each record in a list, as JSON, with spaces between. A missing field is a dash.
pub fn column(client: TestClient, path: Str, field: Str) -> Text {
  records = json.decode<List<Map<Text, json.RawJson>>>(client.get(path).json_at("items")) catch _ {
    panic("the reply is a list of records")
  }

  records.map(record => record.get(field).map(value => json.encode(value)) else "-").join(" ")
}

// Everything that an operator can list, apart from the mergers themselves.
pub fn everything() -> List<Text> {
  ["worlds", "clans", "characters", "bases", "items"].map(
    list => admin().get("/{list}").json_at("items")
  )
}

pub fn post_claim(player: Player, item: Int, character: Int) -> Reply {
  player.client.post("/storage/{item}/claim", json.object().put("character_id", character).finish())
}

pub fn post_restore(player: Player, character: Int, in_place_of: Int? = none) -> Reply {
  body = json.object().put("in_place_of", in_place_of).finish()
  player.client.post("/characters/{character}/restore", body)
}

pub fn put_new_name(player: Player, character: Int, name: Str) -> Reply {
  player.client.put("/characters/{character}/new_name", json.object().put("name", name).finish())
}

pub fn post_keep(player: Player, character: Int, in_place_of: Int) -> Reply {
  body = json.object().put("in_place_of", in_place_of).finish()
  player.client.post("/characters/{character}/keep", body)
}
