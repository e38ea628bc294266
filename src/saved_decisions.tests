import keys { KeyChecks }
import server/scenarios
import ./clash { add_clash }
import ./pending_merger { add_pending_merger }
import ./scenes {
  Player, add_binding, add_character, add_clan, add_player, add_world, announce, changes_of, column,
  kinds_told, merge, post_apply, post_cancel, put_clan, test_keys, with_server,
}

with scenarios
with Keys, KeyChecks = test_keys()

fn upcoming(player: Player) -> Text { kinds_told(player, "/upcoming") }

test "players see an announced merger's decisions about their characters and present clans" {
  is_cancelled = each(false, true)
  with_server(() => {
    game = add_pending_merger()
    expect upcoming(game.ann) == ""
    announce(game.merger)
    expect column(game.ann.client, "/upcoming", "change")
      == game.first_decisions().map(change => json.encode(change)).join(" ")
    expect upcoming(game.bob) == ""

    expect put_clan(game.ash, none).status() == 204
    expect upcoming(game.ann) == "character_renamed character_shelved"
    _ = add_character(game.cy, game.quiet, "Fir", game.wolves)
    expect game.cy.client.get("/upcoming").json_at("items")
      == "[\{\"merger_id\":{game.merger},\"change\":{json.encode(game.first_decisions()[2])}}]"

    ended = if is_cancelled { post_cancel(game.merger) } else { post_apply(game.merger) }
    expect ended.status() == 200
    for player in [game.ann, game.bob, game.cy] { expect upcoming(player) == "" }
  })
}

test "upcoming decisions come by merger and then in its order, each once, a page at a time" {
  with_server(() => {
    (game, north, south) = (add_clash(), add_world(), add_world())
    owls = add_clan(north, "Owls")
    _ = (add_character(game.ann, north, "Fir", owls), add_character(game.ann, north, "Yew", owls))
    _ = add_character(game.bob, south, "Fir", add_clan(south, "Owls"), day: 2)
    (first, second) = (add_binding(north, south), add_binding(game.quiet, game.busy))
    announce(second)
    expect upcoming(game.ann) == "character_renamed character_shelved clan_renamed base_moved"
    expect upcoming(game.cy) == "base_dismantled"

    announce(first)
    var after = ""
    for at, change in changes_of(first) + changes_of(second)[..4] {
      page = game.ann.client.get("/upcoming?limit=1&after={after}")
      expect page.int_at("items.0.merger_id") == if at < 2 { first } else { second }
      expect page.json_at("items.0.change") == json.encode(change)
      if at < 5 { after = page.text_at("next") }
    }
  })
}

test "a shelved character in a clan is enough to be shown what's to happen to it" {
  with_server(() => {
    (ann, first, quiet, busy) = (add_player("ann"), add_world(), add_world(limit: 1), add_world())
    _ = add_character(ann, first, "Ash", add_clan(first, "Owls"), day: 1)
    _ = add_character(ann, first, "Elm", day: 2)
    merge(first, quiet)
    expect column(ann.client, "/characters", "is_shelved") == "true false"

    _ = add_character(add_player("bob"), busy, "Oak", add_clan(busy, "Owls"), day: 3)
    announce(add_binding(quiet, busy))
    expect upcoming(ann) == "clan_renamed"
  })
}
