import keys { KeyChecks }
import server/scenarios
import ./clash { add_clash }
import ./scenes {
  Player, add_character, add_merger, add_player, column, merge, post_apply, put_clan, test_keys,
  with_server,
}
import ./squeeze { add_squeeze }

with scenarios
with Keys, KeyChecks = test_keys()

fn kinds_told(player: Player) -> Text {
  reply = player.client.get("/notices")
  List.filled_by(reply.int_at("items.size"), i => reply.text_at("items.{i}.change.type")).join(" ")
}

test "players are told what moved of theirs and their clan's, once it has" {
  with_server(() => {
    (game, di) = (add_clash(), add_player("di"))
    _ = add_character(di, game.quiet, "Yew", game.ann_clan)
    _ = add_character(di, game.quiet, "Fir", game.ann_clan)
    merger = add_merger(game.quiet, game.busy)
    expect kinds_told(game.ann) == ""

    for _ in 0..2 { expect post_apply(merger).status() == 200 }
    expect kinds_told(game.ann)
      == "character_transferred character_renamed character_shelved "
        + "clan_renamed base_moved respawn_moved item_stored"
    expect kinds_told(game.bo) == ""
    expect kinds_told(game.cy)
      == "character_transferred base_dismantled respawn_cleared item_stored"
    expect kinds_told(di)
      == "character_transferred character_transferred character_shelved clan_renamed base_moved"
    expect game.ann.client.get("/notices").json_at("items.1.change")
      == `{"type":"character_renamed","account_id":2,"character_id":2,"from":"ASH","to":"ASH#2"}`
  })
}

test "where a base went is shown only while the player is in its clan" {
  with_server(() => {
    (game, bo) = (add_squeeze(), add_player("bo"))
    merge(game.quiet, game.busy)
    ids = column(game.ann.client, "/notices", "id")
    expect kinds_told(game.ann) == "character_transferred base_moved respawn_moved"

    for elsewhere in [none, some(game.idle_clan)] {
      expect put_clan(game.ash, elsewhere).status() == 204
      expect kinds_told(game.ann) == "character_transferred"
    }

    expect put_clan(game.ash, game.active_clan).status() == 204
    expect column(game.ann.client, "/notices", "id") == ids

    _ = add_character(bo, game.busy, "Oak", game.active_clan)
    expect kinds_told(bo) == ""
  })
}

test "a shelved character in the clan is enough to be shown where its base went" {
  with_server(() => {
    game = add_squeeze()
    _ = add_character(game.ann, game.quiet, "Elm", game.active_clan)
    merge(game.quiet, game.busy)
    expect column(game.ann.client, "/characters", "is_shelved") == "false true"

    before = game.ann.client.get("/notices").body
    expect put_clan(game.ash, none).status() == 204
    expect game.ann.client.get("/notices").body == before and before.contains("respawn_moved")
  })
}
