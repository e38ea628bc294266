import keys { KeyChecks }
import server/scenarios
import ./clash { add_clash }
import ./scenes {
  Player, add_character, add_merger, add_player, post_apply, test_keys, with_server,
}

with scenarios
with Keys, KeyChecks = test_keys()

fn kinds_told(player: Player) -> Text {
  reply = player.client.get("/notices")
  List.filled_by(reply.int_at("items.size"), i => reply.text_at("items.{i}.change.type")).join(" ")
}

test "players are told what moved of theirs and their clan's, once it has" {
  with_server(() => {
    (game, di) = (add_clash(), add_player("di"))
    _ = add_character(di, game.quiet, "Yew", game.ann_clan)
    _ = add_character(di, game.quiet, "Fir", game.ann_clan)
    merger = add_merger(game.quiet, game.busy)
    expect kinds_told(game.ann) == ""

    for _ in 0..2 { expect post_apply(merger).status() == 200 }
    expect kinds_told(game.ann)
      == "character_transferred character_renamed character_shelved "
        + "clan_renamed base_moved respawn_moved item_stored"
    expect kinds_told(game.bo) == ""
    expect kinds_told(game.cy)
      == "character_transferred base_dismantled respawn_cleared item_stored"
    expect kinds_told(di)
      == "character_transferred character_transferred character_shelved clan_renamed base_moved"
    expect game.ann.client.get("/notices").json_at("items.1.change")
      == `{"type":"character_renamed","account_id":2,"character_id":2,"from":"ASH","to":"ASH#2"}`
  })
}
