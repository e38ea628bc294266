import keys { KeyChecks }
import server/scenarios
import ./changes { CharacterRename }
import ./pending_merger { add_pending_merger, add_pending_merger_after }
import ./scenes {
  add_base, add_binding, add_character, add_merger, add_player, add_world, admin, announce,
  changes_of, column, conflict_code, everything, kinds_told, merge, post_announce, post_apply,
  post_cancel, post_character, post_keep, put_new_name, respawn_point, set_paused, square,
  test_keys, with_server,
}

with scenarios
with Keys, KeyChecks = test_keys()

test "a player keeps a character in place of another, and chooses its name" {
  with_server(() => {
    game = add_pending_merger()
    (ann, ash, elm) = (game.ann, game.ash, game.elm)
    expect conflict_code(post_keep(ann, ash, elm)) == "no_choice"
    expect conflict_code(put_new_name(ann, ash, "Rowan")) == "no_choice"
    announce(game.merger)
    before = everything()

    expect post_keep(ann, ash, elm).status() == 204
    expect conflict_code(post_keep(ann, ash, elm)) == "no_choice"
    expect conflict_code(put_new_name(ann, elm, "Rowan")) == "no_choice"
    expect conflict_code(put_new_name(ann, ash, "ELM")) == "name_taken"
    expect put_new_name(ann, ash, "Rowan").status() == 204
    expect put_new_name(game.bob, ash, "Yew").status() == 404
    expect everything() == before
    expect changes_of(game.merger)
      == [game.renaming("Rowan"), game.shelving(elm), game.first_decisions()[2]]

    expect conflict_code(post_character(game.cy, game.busy, "rowan")) == "name_taken"
    _ = add_character(game.cy, game.busy, "Ash#{ash}")
    expect post_apply(game.merger).status() == 200
    expect column(ann.client, "/characters", "name") == `"Rowan" "Elm"`
    expect column(ann.client, "/characters", "is_shelved") == "false true"
    expect column(ann.client, "/items", "character_id") == "{ash}"
    expect respawn_point(ann, ash) == (5, 1)
    expect conflict_code(post_keep(ann, elm, ash)) == "no_choice"
  })
}

test "a new name follows the usual rules, and can be chosen again or respelled" {
  with_server(() => {
    game = add_pending_merger()
    announce(game.merger)
    for name in ["", " Rowan", "Ro\nwan", "a".repeat(101)] {
      expect put_new_name(game.ann, game.ash, name).status() == 400
    }

    expect conflict_code(put_new_name(game.ann, game.ash, "Ash")) == "name_taken"
    longest = "\u{1d160}".repeat(100)
    for name in ["Ash#{game.ash}", "Zo\u{eb}", "Zo\u{eb}", "ZOE\u{308}", "Wolves", longest] {
      expect put_new_name(game.ann, game.ash, name).status() == 204
      expect changes_of(game.merger)[0] == game.renaming(name)
    }

    expect post_apply(game.merger).status() == 200
  })
}

test "a player can't choose a name that has an invisible character" {
  with_server(() => {
    game = add_pending_merger()
    announce(game.merger)
    expect put_new_name(game.ann, game.ash, "Rowan").status() == 204
    for name in [
      "Ash\u{200b}",
      "Ash\u{2060}",
      "Ash\u{fe0f}",
      "Ash\u{e0020}",
      "A\u{ad}sh",
      "A\u{200d}sh",
      "\u{200b}",
      "\u{3164}",
    ] {
      expect put_new_name(game.ann, game.ash, name).status() == 400
      expect game.ann.client.get("/upcoming").text_at("items.0.change.to") == "Rowan"
    }

    for name in ["Ash Tree", "灰", "Zoe\u{308}", "\u{410}sh"] {
      expect put_new_name(game.ann, game.ash, name).status() == 204
    }

    _ = add_character(game.cy, game.busy, "Fir\u{200b}")
  })
}

test "a game server's invisible character stays in a new name, which the player can't choose" {
  with_server(() => {
    (ann, quiet, busy) = (add_player("ann"), add_world(), add_world())
    fir = add_character(ann, quiet, "Fir\u{200b}")
    _ = (add_character(ann, busy, "Fir\u{200b}"), add_character(add_player("bob"), busy, "Fir"))
    merger = add_binding(quiet, busy)
    announce(merger)
    expect put_new_name(ann, fir, "Fir\u{200b}#{fir}").status() == 400
    expect post_apply(merger).status() == 200
    expect ann.client.get("/characters").text_at("items.0.name") == "Fir\u{200b}#{fir}"
  })
}

test "only a character who was to stay in play in that merger can be shelved instead" {
  with_server(() => {
    (ann, first, quiet, busy) =
      (add_player("ann"), add_world(limit: 4), add_world(limit: 3), add_world(limit: 1))
    [shelved, doomed, spared, kept] = [1, 2, 3, 4].map(
      day => add_character(ann, first, "Ash {day}", day: day)
    ) else panic("there are four")
    merge(first, quiet)
    elsewhere = add_world()
    (abroad, in_other_merger) =
      (add_character(ann, add_world(), "Fir"), add_character(ann, elsewhere, "Yew"))
    merger = add_binding(quiet, busy)
    for each in [merger, add_binding(elsewhere, add_world())] { announce(each) }

    for other in [shelved, doomed, spared, abroad, in_other_merger] {
      expect conflict_code(post_keep(ann, spared, other)) == "no_choice"
    }

    expect conflict_code(post_keep(ann, shelved, kept)) == "no_choice"
    expect ann.client.post("/characters/{spared}/keep", "\{}").status() == 400
    expect post_keep(ann, spared, kept).status() == 204
    expect post_keep(ann, doomed, spared).status() == 204
    expect column(admin(), "/mergers/{merger}/changes", "character_id") == "{spared} {kept}"
    expect post_apply(merger).status() == 200
    expect column(ann.client, "/characters?world_id={busy}", "is_shelved") == "true false true true"
  })
}

test "a choice is refused if it names another's character, or else one in a paused world" {
  with_server(() => {
    game = add_pending_merger()
    (ann, ash, elm) = (game.ann, game.ash, game.elm)
    announce(game.merger)
    expect post_keep(ann, ash, game.bob_ash).status() == 404
    set_paused(game.busy, true)
    expect post_keep(ann, ash, game.bob_ash).status() == 404
    expect post_keep(game.bob, ash, game.bob_ash).status() == 404
    for reply in [
      post_keep(ann, ash, elm),
      post_keep(ann, elm, ash),
      put_new_name(ann, elm, "Yew"),
    ] {
      expect conflict_code(reply) == "world_paused"
    }

    expect put_new_name(ann, ash, "Rowan").status() == 204
    set_paused(game.quiet, true)
    expect conflict_code(put_new_name(ann, ash, "Elm")) == "world_paused"
    expect post_apply(game.merger).status() == 200
  })
}

test "no choice takes effect if the merger is cancelled, and an ordinary preview ignores them" {
  with_server(() => {
    game = add_pending_merger()
    (ann, before) = (game.ann, everything())
    announce(game.merger)
    expect post_keep(ann, game.ash, game.elm).status() == 204
    expect put_new_name(ann, game.ash, "Rowan").status() == 204
    expect changes_of(add_merger(game.quiet, game.busy))[1..4] == game.first_decisions()

    expect post_cancel(game.merger).status() == 200 and everything() == before
    expect ann.client.get("/upcoming").int_at("items.size") == 0
    expect conflict_code(put_new_name(ann, game.ash, "Yew")) == "no_choice"
    expect changes_of(add_merger(game.quiet, game.busy))[1..4] == game.first_decisions()
    _ = (add_base(game.bears, square(7, 0, 2)), add_character(game.cy, game.busy, "Rowan"))
  })
}

test "a cancelled merger still lists a chosen name, but the player is shown nothing" {
  with_server(() => {
    (ann, quiet, busy) = (add_player("ann"), add_world(limit: 1), add_world(limit: 1))
    ash = add_character(ann, quiet, "Ash", day: 1)
    _ = add_character(add_player("bob"), busy, "Ash", day: 2)
    merger = add_binding(quiet, busy)
    announced_at = post_announce(merger).text_at("announced_at")
    expect put_new_name(ann, ash, "Rowan").status() == 204
    expect post_cancel(merger).status() == 200

    expect admin().get("/mergers/{merger}").text_at("announced_at") == announced_at
    rename = CharacterRename { account_id: ann.id, character_id: ash, from: "Ash", to: "Rowan" }
    expect changes_of(merger) == [:character_renamed(rename)]
    for list in ["/notices", "/upcoming"] { expect kinds_told(ann, list) == "" }
    expect column(ann.client, "/characters", "name") == `"Ash"`
  })
}
