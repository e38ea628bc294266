import keys { KeyChecks }
import server/scenarios
import ./changes {
  Affected, BaseMove, CharacterRename, ClanRename, Dismantling, RespawnMove, StoredItem,
}
import ./clash { add_clash }
import ./grid { Cell }
import ./scenes {
  add_base, add_character, add_clan, add_merger, add_player, add_world, admin, changes_of, column,
  everything, post_apply, post_merger, square, test_keys, with_server,
}

with scenarios
with Keys, KeyChecks = test_keys()

test "a preview lists every change, and makes none" {
  with_server(() => {
    game = add_clash()
    (ann, cy, before) = (game.ann.id, game.cy.id, everything())
    expect changes_of(add_merger(game.quiet, game.busy)) == [
      :character_transferred(Affected { account_id: ann, character_id: game.ann_ash }),
      :character_transferred(Affected { account_id: cy, character_id: game.cy_oak }),
      :character_renamed(CharacterRename {
        account_id: ann,
        character_id: game.ann_ash,
        from: "ASH",
        to: "ASH#2",
      }),
      :character_shelved(Affected { account_id: ann, character_id: game.ann_elm }),
      :clan_renamed(ClanRename { clan_id: game.ann_clan, from: "wolves", to: "wolves#2" }),
      :base_moved(BaseMove {
        clan_id: game.ann_clan,
        base_id: game.ann_base,
        from: square(1, 0, 4),
        to: square(4, 0, 4),
      }),
      :base_dismantled(Dismantling {
        clan_id: game.cy_clan,
        base_id: game.cy_base,
        from: square(10, 10, 4),
      }),
      :respawn_moved(RespawnMove {
        account_id: ann,
        character_id: game.ann_ash,
        from: Cell { x: 2, y: 2 },
        to: Cell { x: 5, y: 2 },
      }),
      :respawn_cleared(Affected { account_id: cy, character_id: game.cy_oak }),
      :item_stored(StoredItem { account_id: ann, item_id: game.bow, kind: "bow", quantity: 3 }),
      :item_stored(StoredItem { account_id: cy, item_id: game.gold, kind: "gold", quantity: 3 }),
    ]
    expect everything() == before
    expect admin().get("/mergers").int_at("items.0.change_count") == 11
  })
}

test "a clan is as active as its most recently active member" {
  with_server(() => {
    (ann, bob, quiet, busy) = (add_player("ann"), add_player("bob"), add_world(), add_world())
    (wolves, bears) = (add_clan(quiet, "Wolves"), add_clan(busy, "Bears"))
    _ = add_character(ann, quiet, "Ash", wolves, day: 1)
    _ = add_character(ann, quiet, "Elm", wolves, day: 20)
    _ = add_character(bob, busy, "Oak", bears, day: 19)
    _ = add_base(wolves, square(0, 0, 4))
    den = add_base(bears, square(3, 0, 4))
    expect changes_of(add_merger(quiet, busy))[2..] == [
      :base_moved(BaseMove {
        clan_id: bears,
        base_id: den,
        from: square(3, 0, 4),
        to: square(4, 0, 4),
      }),
    ]
  })
}

test "a clan's older base is placed first, even if that leaves its other no room" {
  is_hut_older = each(false, true)
  with_server(() => {
    (quiet, busy) = (add_world(40, 40, limit: 1), add_world(4, 4, limit: 1))
    (wolves, hut, hall) = (add_clan(quiet, "Wolves"), square(10, 10, 1), square(20, 20, 4))
    (older, newer) = if is_hut_older { (hut, hall) } else { (hall, hut) }
    (older_id, newer_id) = (add_base(wolves, older), add_base(wolves, newer))
    to = if is_hut_older { square(3, 3, 1) } else { square(0, 0, 4) }
    expect changes_of(add_merger(quiet, busy)) == [
      :base_moved(BaseMove { clan_id: wolves, base_id: older_id, from: older, to }),
      :base_dismantled(Dismantling { clan_id: wolves, base_id: newer_id, from: newer }),
    ]
  })
}

test "names that only look alike don't clash" {
  with_server(() => {
    (ann, bob, quiet, busy) = (add_player("ann"), add_player("bob"), add_world(), add_world())
    for name in ["IŞIK", "Ash"] { _ = add_character(ann, quiet, name) }
    for name in ["Işık", "\u{410}sh"] { _ = add_character(bob, busy, name) }
    merger = add_merger(quiet, busy)
    expect column(admin(), "/mergers/{merger}/changes", "type")
      == `"character_transferred" "character_transferred"`
    expect post_apply(merger).status() == 200
  })
}

test "a merger needs two worlds" {
  with_server(() => {
    world = add_world()
    expect post_merger(world, world).status() == 400
    expect post_merger(world, world + 1).status() == 404
    expect admin().get("/mergers/1/changes").status() == 404
    expect changes_of(add_merger(world, add_world())).is_empty()
  })
}
