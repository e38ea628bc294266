import keys { KeyChecks }
import server/access_test { Customer }
import server/request_search
import server/scenarios
import ./scenes {
  Player, put_clan, put_activity, set_paused, post_cancel, add_binding, announce, post_keep,
  put_new_name, add_base, add_bed, add_character, add_chest, add_clan, add_item, add_player,
  add_world, admin, merge, post_claim, post_restore, sleep_in, square, test_keys, with_server,
}

with scenarios
with Keys, KeyChecks = test_keys()

// Each player has been through a merger that shelved two characters and stored their items.
fn set_up_player(name: Str) -> Customer {
  (player, quiet, busy) = (add_player(name), add_world(limit: 3), add_world(limit: 1))
  clan = add_clan(quiet, name)
  base = add_base(clan, square(0, 0, 3))
  (chest, bed) = (add_chest(base), add_bed(base))
  _ = add_base(clan, square(5, 5, 3))

  members = [1, 2, 3].map(number => add_character(player, quiet, "{name} {number}", clan))
  axes = members.map(member => add_item(member, "{name} axe"))
  _ = (add_item(members[0], "{name} ore", chest), add_item(members[2], "{name} bow"))
  merge(quiet, busy)

  expect post_restore(player, members[1], members[0]).status() == 204
  expect post_claim(player, axes[1], members[1]).status() == 204

  // The request search replays those two. Swapping there and back puts the axe in storage again, so
  // that it starts with a claim and a restore that work.
  expect post_restore(player, members[0], members[1]).status() == 204
  expect post_restore(player, members[1], members[0]).status() == 204
  sleep_in(members[1], bed)

  // This leaves the search an open world that has room for more characters.
  _ = add_character(player, add_world(limit: 3), "{name} 4")
  set_up_choices(player, name)
  for list in ["characters", "bases", "items", "storage", "notices", "upcoming"] {
    _ = player.client.get("/{list}?after={player.client.get("/{list}?limit=1").text_at("next")}")
  }

  Customer {
    people: [player.client],
    staff: [admin()],
    staff_only: [
      "/accounts/*",
      "/mergers/*",
      "POST /worlds",
      "PUT /worlds/*",
      "POST /clans",
      "POST /characters",
      "PUT /characters/:id/activity",
      "PUT /characters/:id/clan",
      "PUT /characters/:id/respawn",
      "POST /characters/:id/items",
      "POST /bases/*",
      "DELETE /bases/:id",
      "/beds/*",
    ],
  }
}

// An announced merger of two more worlds is to rename one of the player's characters and shelve it.
fn set_up_choices(player: Player, name: Str) {
  (source, target) = (add_world(), add_world(limit: 1))
  (loser, winner) =
    (add_character(player, source, "{name} 5"), add_character(player, target, "{name} 5"))
  announce(add_binding(source, target))
  expect put_new_name(player, loser, "{name} 6").status() == 204
  expect post_keep(player, loser, winner).status() == 204
  expect post_keep(player, winner, loser).status() == 204

  // Without these examples, the search spends most of its time on finding some.
  expect put_clan(loser, none).status() == 204
  expect put_activity(loser, "2027-02-09T00:00:00Z").status() == 204
  set_paused(source, false)
  expect post_cancel(add_binding(add_world(), add_world())).status() == 200
}

// This finds each route by itself, and fails if one player can see or change what's another's.
test "each route keeps players apart" {
  set_time_limit(10m)
  access_test.run(with_server, set_up_player, [:shared("GET /worlds"), :shared("GET /clans")])
}

test "no sequence of requests breaks a rule or gets a 500" (seed: request_search.Seed) {
  set_time_limit(10m)
  request_search.run(with_server, seed, set_up_player)
}
