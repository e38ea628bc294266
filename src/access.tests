import keys { KeyChecks }
import server/scenarios { anonymous }
import server/two_worlds
import ./clash { add_clash }
import ./pending_merger { add_pending_merger }
import ./scenes {
  Player, post_keep, put_new_name, add_binding, announce, add_character, add_clan, add_player,
  add_world, merge, post_base, post_claim, post_item, post_restore, put_clan, square, test_keys,
  with_server,
}
import ./squeeze { add_squeeze }

with scenarios
with Keys, KeyChecks = test_keys()

// This gives two_worlds arguments for the routes, which it then varies.
fn try_choices(player: Player, character: Int, other: Int) {
  _ = (put_new_name(player, character, "Yew"), post_keep(player, character, other))
}

test "nobody outside a clan can tell where it builds, even a former member" {
  set_time_limit(5m)
  two_worlds.run(with_server, runs => {
    (game, frontier) = (add_clash(), add_world())
    merge(game.quiet, game.busy)
    owls = add_clan(frontier, "Owls")
    _ = add_character(game.bob, frontier, "Yew", owls)
    expect put_clan(add_character(game.ann, frontier, "Fir", owls), none).status() == 204
    _ = runs.secretly_either(
      owner: game.bob.client,
      outsiders: [game.ann.client, anonymous()],
      () => post_base(owls, square(0, 0, 3)),
      () => post_base(owls, square(9, 9, 4)),
    )

    _ = post_claim(game.ann, game.bow, game.ann_ash)
    _ = post_restore(game.ann, game.ann_elm, in_place_of: game.ann_ash)
    try_choices(game.ann, game.ann_elm, game.ann_ash)
  })
}

test "a former member can't tell where a merger put the clan's base" {
  set_time_limit(5m)
  two_worlds.run(with_server, runs => {
    (game, bob) = (add_squeeze(width: 12, idle_x: 0, active_x: 20), add_player("bob"))
    _ = add_character(bob, game.quiet, "Oak", game.active_clan)
    _ = runs.secretly_either(
      owner: bob.client,
      outsiders: [game.ann.client],
      () => post_base(game.idle_clan, square(3, 0, 1)),
      () => post_base(game.idle_clan, square(11, 0, 1)),
    )

    merge(game.quiet, game.busy)
    expect put_clan(game.ash, none).status() == 204
    _ = (post_claim(game.ann, game.ore, game.ash), post_restore(game.ann, game.ash))
    try_choices(game.ann, game.ash, game.ash)
  })
}

test "a clanmate can't tell what a merger took from their shared chest to another's storage" {
  set_time_limit(5m)
  two_worlds.run(with_server, runs => {
    (game, di) = (add_clash(), add_player("di"))
    (yew, fir) =
      (add_character(di, game.quiet, "Yew", game.cy_clan), add_character(di, game.quiet, "Fir"))
    _ = runs.secretly_either(
      owner: game.cy.client,
      outsiders: [di.client],
      () => post_item(game.cy_oak, "ruby", game.cy_chest),
      () => post_item(game.cy_oak, "pebble", game.cy_chest),
    )

    merge(game.quiet, game.busy)
    _ = post_restore(di, fir, in_place_of: yew)
    try_choices(di, fir, yew)
  })
}

test "no refusal tells another player what's in storage or on the shelf" {
  set_time_limit(5m)
  two_worlds.run(with_server, runs => {
    game = add_clash()
    merge(game.quiet, game.busy)
    _ = runs.secretly(
      owner: game.ann.client,
      outsiders: [game.bob.client],
      () => post_restore(game.ann, game.ann_elm, in_place_of: game.ann_ash),
    )

    _ = post_claim(game.bob, game.axe, game.bob_ash)
    _ = post_restore(game.bob, game.ann_elm, in_place_of: game.bob_ash)
    try_choices(game.bob, game.ann_elm, game.bob_ash)
  })
}

test "a former member can't tell where a pending merger will put the clan's base" {
  set_time_limit(5m)
  two_worlds.run(with_server, runs => {
    (game, bob) = (add_squeeze(width: 12, idle_x: 0, active_x: 20), add_player("bob"))
    _ = add_character(bob, game.quiet, "Oak", game.active_clan)
    _ = runs.secretly_either(
      owner: bob.client,
      outsiders: [game.ann.client],
      () => post_base(game.idle_clan, square(3, 0, 1)),
      () => post_base(game.idle_clan, square(11, 0, 1)),
    )

    merger = add_binding(game.quiet, game.busy)
    expect put_clan(game.ash, none).status() == 204
    announce(merger)
    _ = (post_claim(game.ann, game.ore, game.ash), post_restore(game.ann, game.ash))
    try_choices(game.ann, game.ash, game.ash)
  })
}

test "not even a clanmate can tell what a player has chosen" {
  set_time_limit(5m)
  two_worlds.run(with_server, runs => {
    game = add_pending_merger()
    fir = add_character(game.cy, game.quiet, "Fir", game.wolves)
    announce(game.merger)
    _ = runs.secretly_either(
      owner: game.ann.client,
      outsiders: [game.cy.client],
      () => put_new_name(game.ann, game.ash, "Rowan of the Vale"),
      () => post_keep(game.ann, game.ash, game.elm),
    )

    _ = (post_claim(game.cy, game.axe, fir), post_restore(game.cy, game.ash, in_place_of: fir))
    try_choices(game.cy, game.ash, fir)
    try_choices(game.cy, fir, game.elm)
  })
}
