import keys { KeyChecks }
import server/scenarios
import ./clash { add_clash }
import ./scenes {
  add_clan, add_world, merge, post_base, post_character, post_claim, post_clan, post_restore,
  race_for_one, square, test_keys, with_server,
}

with scenarios
with Keys, KeyChecks = test_keys()

// What only one of two callers can have.
type Prize = ground | clan_name | character_name | last_place | stored_item | shelved_character

test "whoever loses a race gets the reply that they'd get if they came later" {
  set_time_limit(5m)
  (prize, head_start, restarts) = (each(Prize.all), 2ms * each(0..4), each(false, true))
  with_server(() => {
    (game, world) = (add_clash(), add_world(limit: 1))
    merge(game.quiet, game.busy)
    clan = add_clan(world, "Wolves")
    _ = race_for_one(head_start, restarts, caller => match prize {
      :ground => post_base(clan, if caller == 0 { square(0, 0, 4) } else { square(3, 3, 4) })
      :clan_name => post_clan(world, "Owls")
      :character_name => post_character(if caller == 0 { game.ann } else { game.bob }, world, "Yew")
      :last_place => post_character(game.ann, world, "Yew {caller}")
      :stored_item => post_claim(game.ann, game.bow, game.ann_ash)
      :shelved_character => post_restore(game.ann, game.ann_elm, in_place_of: game.ann_ash)
    })
  })
}
