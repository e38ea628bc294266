import keys { KeyChecks }
import server/db { Schema }
import server/scenarios
import server/test_db
import ./clash { add_clash }
import ./database
import ./main
import ./scenes {
  add_character, add_merger, add_player, add_world, admin, column, kinds_told, merge, post_apply,
  put_clan, test_keys, with_server,
}
import ./squeeze { add_squeeze }

with scenarios
with Keys, KeyChecks = test_keys()

test "players are told what moved of theirs and their clan's, once it has" {
  with_server(() => {
    (game, di) = (add_clash(), add_player("di"))
    _ = add_character(di, game.quiet, "Yew", game.ann_clan)
    _ = add_character(di, game.quiet, "Fir", game.ann_clan)
    merger = add_merger(game.quiet, game.busy)
    expect kinds_told(game.ann) == ""

    for _ in 0..2 { expect post_apply(merger).status() == 200 }
    expect kinds_told(game.ann)
      == "character_transferred character_renamed character_shelved "
        + "clan_renamed base_moved respawn_moved item_stored"
    expect kinds_told(game.bob) == ""
    expect kinds_told(game.cy)
      == "character_transferred base_dismantled respawn_cleared item_stored"
    expect kinds_told(di)
      == "character_transferred character_transferred character_shelved clan_renamed base_moved"
    expect game.ann.client.get("/notices").json_at("items.1.change")
      == `{"type":"character_renamed","account_id":2,"character_id":2,"from":"ASH","to":"ASH#2"}`
  })
}

test "each account's notice has an id of its own, in order of change and then of account" {
  with_server(() => {
    (game, bob) = (add_squeeze(), add_player("bob"))
    _ = add_character(bob, game.quiet, "Oak", game.active_clan)
    merge(game.quiet, game.busy)
    expect kinds_told(game.ann) == "character_transferred base_moved respawn_moved"
    expect column(game.ann.client, "/notices", "id") == "1 3 5"
    expect column(bob.client, "/notices", "id") == "2 4"

    merge(game.busy, add_world(100, 100))
    expect column(bob.client, "/notices", "id") == "2 4 7"
  })
}

test "where a base went is shown only while the player is in its clan" {
  with_server(() => {
    (game, bob) = (add_squeeze(), add_player("bob"))
    merge(game.quiet, game.busy)
    ids = column(game.ann.client, "/notices", "id")
    expect kinds_told(game.ann) == "character_transferred base_moved respawn_moved"

    for elsewhere in [none, some(game.idle_clan)] {
      expect put_clan(game.ash, elsewhere).status() == 204
      expect kinds_told(game.ann) == "character_transferred"
    }

    expect put_clan(game.ash, game.active_clan).status() == 204
    expect column(game.ann.client, "/notices", "id") == ids

    _ = add_character(bob, game.busy, "Oak", game.active_clan)
    expect kinds_told(bob) == ""
  })
}

test "a shelved character in the clan is enough to be shown where its base went" {
  with_server(() => {
    game = add_squeeze()
    _ = add_character(game.ann, game.quiet, "Elm", game.active_clan)
    merge(game.quiet, game.busy)
    expect column(game.ann.client, "/characters", "is_shelved") == "false true"

    before = game.ann.client.get("/notices").body
    expect put_clan(game.ash, none).status() == 204
    expect game.ann.client.get("/notices").body == before and before.contains("respawn_moved")
  })
}

// The admin's one character has since joined clan 1 and lost their bed. The first merger put clan
// 1's base west of clan 2's, and the second put clan 2's where clan 1's had been. Each moved a
// respawn point at a base's edge.
const older_rows: Sql = """
  insert into world values (1, 'Quiet', 9, 9, 1), (2, 'Busy', 9, 9, 1);
  insert into clan values (1, 2, 'Wolves', 'wolves'), (2, 2, 'Bears', 'bears');
  insert into game_character values (1, 1, 2, 1, 'Ash', 'ash', now());
  insert into merger values (1, 1, 2, 5), (2, 1, 2, 3);
  insert into merger_change
    select merger, position, jsonb_build_object('type', kind, 'clan_id', clan, 'base_id', clan,
      'account_id', 1, 'character_id', 1,
      'from', jsonb_build_object('x', 20, 'y', 20, 'width', 4, 'height', 4),
      'to', jsonb_build_object('x', x, 'y', y, 'width', 4, 'height', 4))
    from (values
      (1, 0, 'base_moved', 1, 0, 0), (1, 1, 'base_moved', 2, 4, 0),
      (1, 2, 'respawn_moved', null, 3, 3), (1, 3, 'respawn_moved', null, 4, 0),
      (1, 4, 'base_dismantled', 2, 0, 0),
      (2, 0, 'base_moved', 1, 0, 4), (2, 1, 'base_moved', 2, 0, 0),
      (2, 2, 'respawn_moved', null, 3, 3)
    ) changes (merger, position, kind, clan, x, y);
  insert into notice select 10 * merger_id + position, 1, merger_id, position, 2 from merger_change
  """

test "notices that an older build sent are shown by the same rule" {
  older_steps = database.Migrations.steps[..13]
  test_db.run(main.main, older_steps, inserts: [older_rows], () => {
    expect column(admin(), "/notices", "id") == "10 12 14 20"
    expect put_clan(1, 2).status() == 204
    expect column(admin(), "/notices", "id") == "11 13 14 21 22"
    expect put_clan(1, none).status() == 204
    expect column(admin(), "/notices", "id") == "14"
  })
}
