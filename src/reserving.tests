import keys { KeyChecks }
import server/scenarios
import ./clash { add_clash }
import ./pending_merger { add_pending_merger, add_pending_merger_after }
import ./scenes {
  Player, add_base, add_binding, add_character, add_clan, add_item, add_player, add_world, admin,
  changes_of, column, conflict_code, kinds_told, merge, plot_of, post_apply, post_base,
  post_character, post_claim, post_clan, post_restore, set_paused, square, test_keys, with_server,
}

with scenarios
with Keys, KeyChecks = test_keys()

test "a new base has to be clear of where bases will stand, and then stays where it's built" {
  with_server(() => {
    game = add_pending_merger()
    expect conflict_code(post_base(game.bears, square(1, 1, 1))) == "ground_taken"
    expect conflict_code(post_base(game.bears, square(7, 0, 2))) == "ground_reserved"
    expect conflict_code(post_base(game.bears, square(11, 0, 2))) == "off_map"
    expect conflict_code(post_base(game.wolves, square(11, 0, 2))) == "ground_reserved"
    lair = add_base(game.wolves, square(8, 0, 2))
    expect conflict_code(post_base(game.bears, square(9, 1, 2))) == "ground_reserved"

    expect post_apply(game.merger).status() == 200 and plot_of(lair) == square(8, 0, 2)
    expect admin().get("/bases/{lair}").int_at("base.world_id") == game.busy
    expect changes_of(game.merger).filter(change => change is :base_moved(_) | :base_dismantled(_))
      == game.first_decisions()[2..]
  })
}

test "the widest base reserves just its own ground, and frees what it leaves" {
  with_server(() => {
    (quiet, busy) = (add_world(600, 256), add_world(600, 256))
    (wolves, bears) = (add_clan(quiet, "Wolves"), add_clan(busy, "Bears"))
    _ = (add_base(wolves, square(0, 0, 256)), add_base(bears, square(9, 0, 1)))
    merger = add_binding(quiet, busy)
    for x in [10, 265] {
      expect conflict_code(post_base(bears, square(x, 255, 1))) == "ground_reserved"
    }

    _ = (add_base(bears, square(9, 255, 1)), add_base(bears, square(266, 255, 1)))
    expect post_apply(merger).status() == 200
  })
}

test "a new character or clan needs a name that's free afterward, and a place" {
  with_server(() => {
    game = add_pending_merger()
    (cy, quiet, busy) = (game.cy, game.quiet, game.busy)
    expect conflict_code(post_character(cy, quiet, "elm")) == "name_taken"
    expect conflict_code(post_character(cy, busy, "ash#{game.ash}")) == "name_taken"
    expect conflict_code(post_clan(quiet, "bears")) == "name_taken"
    _ = add_character(cy, quiet, "Fir")
    expect conflict_code(post_character(cy, busy, "Yew")) == "merger_pending"
    expect conflict_code(post_character(game.bob, quiet, "Oak")) == "merger_pending"

    expect post_apply(game.merger).status() == 200
    expect column(cy.client, "/characters?world_id={busy}", "is_shelved") == "false"
    expect kinds_told(cy) == "character_transferred"
  })
}

test "clans' new names are reserved apart from characters', and only in the merger's worlds" {
  with_server(() => {
    (game, di, third) = (add_clash(), add_player("di"), add_world())
    merger = add_binding(game.quiet, game.busy)
    expect conflict_code(post_clan(game.busy, "WOLVES#2")) == "name_taken"
    _ = (add_clan(game.busy, "Ash#2"), add_character(di, game.busy, "wolves#2"))
    _ = (add_clan(third, "wolves#2"), add_character(game.ann, third, "Ash#2"))
    expect post_apply(merger).status() == 200
  })
}

test "a restore waits for the merger, but a claim doesn't" {
  with_server(() => {
    (di, first) = (add_player("di"), add_world())
    (fir, yew) = (add_character(di, first, "Fir", day: 1), add_character(di, first, "Yew", day: 2))
    saw = add_item(fir, "saw")
    game = add_pending_merger_after((_, busy) => merge(first, busy))
    expect conflict_code(post_restore(di, fir, in_place_of: yew)) == "merger_pending"
    expect post_restore(di, fir, in_place_of: game.elm).status() == 404
    expect post_claim(di, saw, yew).status() == 204

    set_paused(game.busy, true)
    expect conflict_code(post_restore(di, fir, in_place_of: yew)) == "world_paused"
    set_paused(game.busy, false)
    expect post_apply(game.merger).status() == 200
    expect post_restore(di, fir, in_place_of: yew).status() == 204
  })
}
