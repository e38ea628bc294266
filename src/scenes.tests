// Helpers for the tests that run the real server beside an empty database, on a simulated network
// and clock. The clock starts on 2027-03-01.
import json
import keys { FakeKeys }
import server/db { Schema }
import server/scenarios { Reply, TestClient, as_user }
import server/test_db
import ./database
import ./main

const admin_token: Str = "the admin's token for tests"

// The test database accepts any client, so its password is empty.
pub fn test_keys() -> FakeKeys {
  FakeKeys.with_keys([("DATABASE_URL", "".bytes), ("ADMIN_TOKEN", admin_token.bytes)])
}

pub fn with_server(scene: fn()) { test_db.run(main.main, database.Migrations.steps, scene) }

fn with_token(name: Str, token: Str) -> TestClient {
  as_user(name).with_header("authorization", "Bearer {token}")
}

pub fn admin() -> TestClient { with_token("admin", admin_token) }

pub fn created_id(reply: Reply) -> Int {
  expect reply.status() == 201
  reply.int_at("id")
}

pub data Player { id: Int, client: TestClient }

pub fn add_player(name: Str) -> Player {
  body = json.object().put("name", name).put("role", "player").finish()
  id = created_id(admin().post("/accounts", body))
  Player { id, client: with_token(name, admin().post("/accounts/{id}/token", "").text_at("token")) }
}

pub fn post_world(name: Str, width: Int, height: Int, limit: Int) -> Reply {
  body = json.object().put("name", name).put("width", width).put("height", height)
  admin().post("/worlds", body.put("character_limit", limit).finish())
}

pub fn add_world(width: Int = 20, height: Int = 20, limit: Int = 2) -> Int {
  created_id(post_world("Tundra", width, height, limit))
}
