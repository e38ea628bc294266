import keys { KeyChecks }
import tasks
import server/scenarios { Reply, kill, start }
import ./clash { Clash, add_clash }
import ./scenes {
  add_clan, add_world, merge, post_base, post_character, post_claim, post_clan, post_restore,
  square, test_keys, with_server,
}

with scenarios
with Keys, KeyChecks = test_keys()

// What only one of two callers can have.
type Prize = ground | clan_name | character_name | last_place | stored_item | shelved_character

data Arena { game: Clash, world: Int, clan: Int }

fn Arena.try_for(self, prize: Prize, caller: Int) -> Reply {
  match prize {
    :ground => post_base(@clan, if caller == 0 { square(0, 0, 4) } else { square(3, 3, 4) })
    :clan_name => post_clan(@world, "Owls")
    :character_name =>
      post_character(if caller == 0 { @game.ann } else { @game.bob }, @world, "Yew")
    :last_place => post_character(@game.ann, @world, "Yew {caller}")
    :stored_item => post_claim(@game.ann, @game.bow, @game.ann_ash)
    :shelved_character => post_restore(@game.ann, @game.ann_elm, in_place_of: @game.ann_ash)
  }
}

test "whoever loses a race gets the reply that they'd get if they came later" {
  set_time_limit(5m)
  (prize, head_start) = (each(Prize.all), 2ms * each(0..4))

  // A new server's first requests take other steps, so they interleave differently.
  restarts = each(false, true)
  with_server(() => {
    (game, world) = (add_clash(), add_world(limit: 1))
    merge(game.quiet, game.busy)
    arena = Arena { game, world, clan: add_clan(world, "Wolves") }
    if restarts {
      kill()
      start([])
    }

    replies = tasks.map_index(2, caller => {
      _ = tasks.sleep(1s + head_start * caller)
      arena.try_for(prize, caller)
    })

    loser = if replies[0].status() == 409 { 0 } else { 1 }
    expect replies[loser].status() == 409 and replies[1 - loser].status() is 201 | 204
    expect replies[loser].body == arena.try_for(prize, loser).body
  })
}
