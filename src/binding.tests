// Making, announcing, cancelling and applying a binding merger.
import json
import keys { KeyChecks }
import tasks
import server/scenarios { wait }
import ./changes { Affected, Change, StoredItem }
import ./clash { add_clash }
import ./pending_merger { add_pending_merger }
import ./scenes {
  add_base, add_character, announce, post_announce, post_cancel, add_binding, add_item, add_merger,
  add_world, admin, binding_body, changes_of, column, conflict_code, created_id, everything,
  kinds_told, merge, plot_of, post_apply, post_binding, put_activity, square, test_keys,
  with_server,
}

with scenarios
with Keys, KeyChecks = test_keys()

test "a binding merger keeps its decisions through play, and the rest follows at the apply" {
  with_server(() => {
    game = add_pending_merger()
    (ann, merger) = (game.ann.id, game.merger)
    expect put_activity(game.ash, "2027-02-09T00:00:00Z").status() == 204
    bow = add_item(game.ash, "bow")
    expect changes_of(merger) == game.first_decisions()
    expect column(admin(), "/mergers", "change_count") == "3"
    expect column(admin(), "/mergers", "is_binding") == "true"

    applied = post_apply(merger)
    expect applied.status() == 200 and applied.int_at("change_count") == 7
    expect plot_of(game.cave) == square(0, 0, 4) and plot_of(game.den) == square(4, 0, 4)
    ash = Affected { account_id: ann, character_id: game.ash }
    expect changes_of(merger)
      == [Change.character_transferred(ash)] + game.first_decisions() + [
        :respawn_cleared(ash),
        :item_stored(StoredItem { account_id: ann, item_id: game.axe, kind: "axe", quantity: 3 }),
        :item_stored(StoredItem { account_id: ann, item_id: bow, kind: "bow", quantity: 3 }),
      ]

    (before, notices) = (everything(), game.ann.client.get("/notices").body)
    expect kinds_told(game.ann)
      == "character_transferred character_renamed character_shelved base_moved "
        + "respawn_cleared item_stored item_stored"
    expect post_apply(merger).body == applied.body
    expect everything() == before and game.ann.client.get("/notices").body == notices
  })
}

test "with no play, a binding merger does just what an ordinary one would" {
  with_server(() => {
    game = add_clash()
    (before, previewed) = (everything(), changes_of(add_merger(game.quiet, game.busy)))
    merger = add_binding(game.quiet, game.busy)
    expect changes_of(merger) == previewed[2..7] and everything() == before

    var after = ""
    for decision in previewed[2..7] {
      page = admin().get("/mergers/{merger}/changes?limit=1&after={after}")
      expect page.json_at("items") == json.encode([decision])
      if decision != previewed[6] { after = page.text_at("next") }
    }

    expect post_apply(merger).status() == 200 and changes_of(merger) == previewed
    expect admin().get("/mergers/{merger}/changes?after={after}").status() == 400
  })
}

test "other mergers of either world can be previewed, but have to wait for a pending one" {
  with_server(() => {
    (game, third) = (add_pending_merger(), add_world())
    ordinary = add_merger(game.quiet, game.busy)
    expect changes_of(ordinary).size == 6
    expect column(admin(), "/mergers", "is_binding") == "true false"
    expect conflict_code(post_apply(ordinary)) == "merger_pending"
    for world in [game.quiet, game.busy] {
      for (source, target) in [(world, third), (third, world)] {
        expect conflict_code(post_binding(source, target)) == "merger_pending"
        expect conflict_code(post_apply(add_merger(source, target))) == "merger_pending"
      }
    }

    merge(add_world(), third)
    expect post_apply(game.merger).status() == 200
    _ = add_binding(third, game.busy)
    expect post_apply(game.merger).status() == 200
  })
}

test "players see where a world is going once that's announced, and until it has gone" {
  with_server(() => {
    game = add_pending_merger()
    expect column(game.bob.client, "/worlds", "merging_into") == "null null"
    expect column(admin(), "/mergers", "announced_at") == "null"

    announced = post_announce(game.merger)
    expect announced.status() == 200 and announced.json_at("announced_at") != "null"
    expect column(game.bob.client, "/worlds", "merging_into") == "{game.busy} null"
    wait(1h)
    expect post_announce(game.merger).body == announced.body

    expect post_apply(game.merger).status() == 200
    expect column(game.bob.client, "/worlds", "merging_into") == "null null"
  })
}

test "cancelling a merger changes neither world, and frees what it reserved" {
  is_announced = each(false, true)
  with_server(() => {
    game = add_pending_merger()
    before = everything()
    if is_announced { announce(game.merger) }
    cancelled = post_cancel(game.merger)
    expect cancelled.status() == 200 and cancelled.json_at("cancelled_at") != "null"
    expect everything() == before and changes_of(game.merger) == game.first_decisions()

    _ = add_base(game.bears, square(7, 0, 2))
    _ = add_character(game.cy, game.busy, "Ash#{game.ash}")
    _ = add_character(game.bob, game.quiet, "Elm")
    again = add_binding(game.quiet, game.busy)
    expect conflict_code(post_cancel(game.merger)) == "not_pending"
    expect post_apply(again).status() == 200
  })
}

test "only a pending merger can be announced or cancelled, and a cancelled one can't be applied" {
  with_server(() => {
    game = add_pending_merger()
    (ordinary, cancelled) = (add_merger(game.quiet, game.busy), game.merger)
    expect post_cancel(cancelled).status() == 200
    expect conflict_code(post_apply(cancelled)) == "not_pending"
    applied = add_binding(game.quiet, game.busy)
    expect post_apply(applied).status() == 200

    for merger in [ordinary, cancelled, applied] {
      expect conflict_code(post_announce(merger)) == "not_pending"
      expect conflict_code(post_cancel(merger)) == "not_pending"
    }

    expect conflict_code(post_apply(cancelled)) == "not_pending"
    expect post_announce(99).status() == 404 and post_cancel(99).status() == 404
  })
}

test "a merger that's repeated under one key is made once" {
  with_server(() => {
    game = add_clash()
    operator = admin().with_header("idempotency-key", "tonight")
    body = binding_body(game.quiet, game.busy)
    expect tasks.map_index(3, _ => created_id(operator.post("/mergers", body))) == [1, 1, 1]
    expect operator.post("/mergers/1/apply", "").text_at("code") == "key_reused"
  })
}
