import keys { KeyChecks }
import tasks
import server/scenarios
import ./scenes {
  add_character, add_clan, add_player, add_world, admin, conflict_code, post_character, post_clan,
  put_activity, put_clan, test_keys, with_server,
}

with scenarios
with Keys, KeyChecks = test_keys()

test "a name is taken in its own world, whatever its case" {
  with_server(() => {
    (ann, world, other) = (add_player("ann"), add_world(), add_world())
    _ = (add_character(ann, world, "Åsa"), add_clan(world, "Wolves"))
    expect conflict_code(post_character(ann, world, "a\u{30a}SA")) == "name_taken"
    expect conflict_code(post_clan(world, "WOLVES")) == "name_taken"
    expect post_character(ann, other, "Åsa").status() == 201
    expect post_clan(other, "Wolves").status() == 201
    expect ann.client.get("/clans?world_id={other}").int_at("items.size") == 1
  })
}

test "characters that are added at the same time don't get past the limit" {
  with_server(() => {
    (ann, world) = (add_player("ann"), add_world(limit: 2))
    statuses = tasks.map_index(4, i => post_character(ann, world, "Ash {i}").status())
    expect statuses.sorted() == [201, 201, 409, 409]
  })
}

test "operators see every character, and a player only their own" {
  with_server(() => {
    (ann, bob, world) = (add_player("ann"), add_player("bob"), add_world())
    _ = (add_character(ann, world, "Ash"), add_character(ann, add_world(), "Elm"))
    expect admin().get("/characters").int_at("items.size") == 2
    expect ann.client.get("/characters?world_id={world}").int_at("items.size") == 1
    expect bob.client.get("/characters").int_at("items.size") == 0
  })
}

test "activity never goes back, or into the future" {
  with_server(() => {
    ash = add_character(add_player("ann"), add_world(), "Ash")
    expect put_activity(ash, "2027-02-20T00:00:00Z").status() == 204
    expect put_activity(ash, "2027-02-10T00:00:00Z").status() == 204
    expect put_activity(ash, "2027-03-02T00:00:00Z").status() == 400
    expect put_activity(ash, "0001-01-01T00:00:00Z").status() == 400
    expect admin().get("/characters").text_at("items.0.last_active_at")
      == "2027-02-20T00:00:00.000Z"
  })
}

test "a game server's clock may be up to a minute fast" {
  with_server(() => {
    ash = add_character(add_player("ann"), add_world(), "Ash")
    expect put_activity(ash, "{Clock.now() + 30s}").status() == 204
    expect put_activity(ash, "{Clock.now() + 90s}").status() == 400
  })
}

test "a character only joins a clan in its own world" {
  with_server(() => {
    (ann, world) = (add_player("ann"), add_world())
    (wolves, foreign) = (add_clan(world, "Wolves"), add_clan(add_world(), "Bears"))
    expect conflict_code(post_character(ann, world, "Ash", foreign)) == "other_world"

    ash = add_character(ann, world, "Ash")
    expect conflict_code(put_clan(ash, foreign)) == "other_world"
    expect put_clan(ash, wolves).status() == 204
    expect ann.client.get("/characters").int_at("items.0.clan_id") == wolves
    expect put_clan(ash, none).status() == 204
    expect ann.client.get("/characters").json_at("items.0.clan_id") == "null"
  })
}
