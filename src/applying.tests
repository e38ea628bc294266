import keys { KeyChecks }
import tasks
import server/scenarios
import ./clash { Clash, add_clash }
import ./scenes {
  add_base, add_clan, add_item, add_merger, add_player, add_world, admin, column, conflict_code,
  everything, merge, post_apply, post_character, post_clan, post_item, post_merger, put_activity,
  race, respawn_point, square, test_keys, with_server,
}

with scenarios
with Keys, KeyChecks = test_keys()

fn expect_merged(game: Clash) {
  expect column(admin(), "/worlds", "merged_into") == "{game.busy} null"

  residents = "/characters?world_id={game.busy}"
  expect column(admin(), residents, "name") == `"Ash" "ASH#2" "Elm" "Oak"`
  expect column(admin(), residents, "is_shelved") == "false false true false"
  expect column(admin(), "/clans?world_id={game.busy}", "name") == `"Wolves" "wolves#2" "Bears"`

  expect column(admin(), "/bases", "world_id") == "{game.busy} {game.busy}"
  expect column(admin(), "/bases", "plot")
    == `{"x":0,"y":0,"width":4,"height":4} {"x":4,"y":0,"width":4,"height":4}`
  expect game.ann.client.get("/bases/{game.ann_base}").int_at("chests.0.x") == 4

  expect respawn_point(game.bob, game.bob_ash) == (1, 2)
  expect respawn_point(game.ann, game.ann_ash) == (5, 2)
  expect respawn_point(game.cy, game.cy_oak) is none

  expect column(admin(), "/items", "kind") == `"axe" "ore" "bow" "gold"`
  expect column(admin(), "/items", "character_id") == "{game.ann_ash} - - -"
  expect column(admin(), "/items", "chest_id") == "- {game.ann_chest} - -"
  expect column(admin(), "/items", "storage_world_id") == "- - {game.busy} {game.busy}"
}

test "a merger does what its preview showed, once" {
  with_server(() => {
    game = add_clash()
    merger = add_merger(game.quiet, game.busy)
    replies = tasks.map_index(2, _ => post_apply(merger))
    expect replies[0].status() == 200 and replies[1].body == replies[0].body
    expect_merged(game)
    expect conflict_code(post_clan(game.busy, "WOLVES#2")) == "name_taken"
    expect conflict_code(post_character(add_player("di"), game.busy, "ash#2")) == "name_taken"
  })
}

test "whatever fails, a merger is done whole or not at all" {
  set_time_limit(10m)
  with_server(() => {
    game = add_clash()
    (merger, before) = (add_merger(game.quiet, game.busy), everything())
    reply = simulate(() => post_apply(merger))
    if admin().get("/mergers/{merger}").json_at("applied_at") == "null" {
      expect reply.end is not :status(200)
      expect everything() == before
      expect post_apply(merger).status() == 200
    }

    expect_merged(game)
  })
}

type Play = overtakes | builds | fills_doomed_chest

test "a preview is refused once the merger would do something else" {
  play = each(Play.all)
  with_server(() => {
    game = add_clash()
    merger = add_merger(game.quiet, game.busy)
    match play {
      :overtakes => expect put_activity(game.ann_ash, "2027-02-25T00:00:00Z").status() == 204
      :builds => _ = add_base(game.cy_clan, square(6, 0, 1))
      :fills_doomed_chest => _ = add_item(game.cy_oak, "gem", game.cy_chest)
    }

    before = everything()
    expect conflict_code(post_apply(merger)) == "stale_preview"
    expect everything() == before
    merge(game.quiet, game.busy)
  })
}

test "play that alters no outcome leaves a preview good" {
  with_server(() => {
    game = add_clash()
    merger = add_merger(game.quiet, game.busy)
    expect put_activity(game.bob_ash, "2027-02-25T00:00:00Z").status() == 204
    _ = add_item(game.ann_ash, "gem", game.ann_chest)
    expect post_apply(merger).status() == 200
  })
}

test "nothing is added to a closed world, or merged with it" {
  with_server(() => {
    (quiet, busy, third) = (add_world(), add_world(), add_world())
    earlier = [add_merger(quiet, third), add_merger(third, quiet), add_merger(quiet, busy)]
    merge(quiet, busy)
    for merger in earlier { expect conflict_code(post_apply(merger)) == "world_closed" }
    expect conflict_code(post_merger(third, quiet)) == "world_closed"
    expect conflict_code(post_clan(quiet, "Wolves")) == "world_closed"
    expect conflict_code(post_character(add_player("ann"), quiet, "Ash")) == "world_closed"
  })
}

test "when two worlds are merged into each other at once, one stays open" {
  with_server(() => {
    (one, other) = (add_world(), add_world())
    previews = [add_merger(one, other), add_merger(other, one)]
    expect tasks.map_index(2, i => post_apply(previews[i]).status()).sorted() == [200, 409]
  })
}

test "play during a merger is refused, or else stops the merger" {
  set_time_limit(5m)
  head_start = 10ms * each(0..14)  // The merger has this over the players.
  with_server(() => {
    (game, di) = (add_clash(), add_player("di"))
    merger = add_merger(game.quiet, game.busy)
    replies = race(head_start, callers: 3, caller => match caller {
      0 => post_apply(merger)
      1 => post_character(di, game.quiet, "Yew")
      else => post_item(game.cy_oak, "gem", game.cy_chest)
    })

    statuses = replies.map(reply => reply.status())
    if statuses[0] == 200 {
      expect statuses == [200, 409, 404]
      expect_merged(game)
    } else {
      expect statuses == [409, 201, 201]
    }
  })
}

test "a base can move onto ground that another of its own world leaves" {
  with_server(() => {
    (quiet, busy) = (add_world(), add_world(12, 4))
    wolves = add_clan(quiet, "Wolves")
    _ = (add_base(wolves, square(0, 0, 3)), add_base(wolves, square(3, 0, 3)))
    _ = add_base(add_clan(busy, "Bears"), square(0, 0, 4))
    merge(quiet, busy)
    bases = admin().get("/bases")
    expect bases.int_at("items.0.plot.x") == 4 and bases.int_at("items.1.plot.x") == 7
  })
}

test "a shelved character loses their bed, and their things in its base stay there" {
  with_server(() => {
    game = add_clash()
    expect put_activity(game.ann_elm, "2027-02-16T00:00:00Z").status() == 204
    merge(game.quiet, game.busy)
    expect column(game.ann.client, "/characters", "is_shelved") == "true false"
    expect respawn_point(game.ann, game.ann_ash) is none
    expect column(game.ann.client, "/items", "storage_world_id") == "{game.busy} - -"
  })
}
