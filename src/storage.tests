import keys { KeyChecks }
import tasks
import server/scenarios { kill, start }
import ./clash { Clash, add_clash }
import ./scenes {
  add_character, add_merger, add_player, add_world, column, conflict_code, everything, merge,
  post_apply, post_claim, post_item, post_restore, race, respawn_point, test_keys, with_server,
}

with scenarios
with Keys, KeyChecks = test_keys()

fn after_merger(scene: fn(Clash)) {
  with_server(() => {
    game = add_clash()
    merge(game.quiet, game.busy)
    scene(game)
  })
}

test "storage outlasts a crash, and an item is claimed once however many ask" {
  after_merger(game => {
    kill()
    start([])
    expect column(game.ann.client, "/storage", "kind") == `"bow"`

    statuses = tasks.map_index(3, _ => post_claim(game.ann, game.bow, game.ann_ash).status())
    expect statuses.sorted() == [204, 409, 409]
    expect column(game.ann.client, "/storage", "kind") == ""
    expect column(game.ann.client, "/items?character_id={game.ann_ash}", "kind") == `"axe" "bow"`
  })
}

test "only its owner claims an item, for a character that's in play in that world" {
  after_merger(game => {
    abroad = add_character(game.ann, add_world(), "Fir")
    before = everything()
    expect post_claim(game.bob, game.bow, game.bob_ash).status() == 404
    expect post_claim(game.ann, game.bow, game.bob_ash).status() == 404
    expect conflict_code(post_claim(game.ann, game.bow, game.ann_elm)) == "shelved"
    expect conflict_code(post_claim(game.ann, game.bow, abroad)) == "other_world"
    expect conflict_code(post_claim(game.ann, game.ore, game.ann_ash)) == "not_in_storage"
    expect everything() == before
  })
}

test "a shelved character comes back in place of another" {
  after_merger(game => {
    expect post_restore(game.ann, game.ann_elm).status() == 409
    expect post_restore(game.ann, game.ann_elm, game.bob_ash).status() == 404
    expect conflict_code(post_restore(game.ann, game.ann_elm, game.ann_elm)) == "shelved"
    expect conflict_code(post_restore(game.ann, game.ann_ash, game.ann_ash)) == "not_shelved"

    expect post_restore(game.ann, game.ann_elm, game.ann_ash).status() == 204
    expect column(game.ann.client, "/characters", "is_shelved") == "true false"
    expect column(game.ann.client, "/storage", "kind") == `"axe" "bow"`
    expect respawn_point(game.ann, game.ann_ash) is none
    expect conflict_code(post_item(game.ann_ash, "gem")) == "shelved"
  })
}

test "storage and the shelf follow their owner through a second merger" {
  after_merger(game => {
    roomy = add_world(limit: 2)
    merge(game.busy, roomy)
    expect column(game.ann.client, "/storage?world_id={roomy}", "kind") == `"bow"`
    expect column(game.ann.client, "/characters", "is_shelved") == "false true"
    expect post_restore(game.ann, game.ann_elm).status() == 204
    expect post_claim(game.ann, game.bow, game.ann_elm).status() == 204
  })
}

test "two characters that are restored at once can't share the last place" {
  with_server(() => {
    (ann, first) = (add_player("ann"), add_world(limit: 3))
    (second, third) = (add_world(limit: 1), add_world(limit: 2))
    ids = ["Ash", "Elm", "Oak"].map(name => add_character(ann, first, name))
    merge(first, second)
    merge(second, third)
    expect tasks.map_index(2, i => post_restore(ann, ids[i + 1]).status()).sorted() == [204, 409]
  })
}

test "an item that's claimed as its recipient is shelved ends up back in storage" {
  set_time_limit(5m)
  after_merger(game => {
    statuses = simulate(only: [], () => tasks.map_index(2, i => {
      if i == 0 { return post_claim(game.ann, game.bow, game.ann_ash).status() }
      post_restore(game.ann, game.ann_elm, in_place_of: game.ann_ash).status()
    }))

    expect statuses == [204, 204] or statuses == [409, 204]
    expect column(game.ann.client, "/storage", "kind") == `"axe" "bow"`
  })
}

test "a claim during a merger that shelves its recipient is refused, or else stops the merger" {
  set_time_limit(5m)
  head_start = 20ms * each(-3..8)  // The merger has this over the claim.
  after_merger(game => {
    next = add_world(limit: 1)
    _ = add_character(game.ann, next, "Fir", day: 28)
    merger = add_merger(game.busy, next)
    replies = race(head_start, caller => {
      if caller == 0 { post_apply(merger) } else { post_claim(game.ann, game.bow, game.ann_ash) }
    })

    statuses = replies.map(reply => reply.status())
    if statuses[0] == 200 {
      expect statuses[1] == 409
      expect column(game.ann.client, "/storage?world_id={next}", "kind") == `"axe" "bow"`
    } else {
      expect statuses == [409, 204]
      expect column(game.ann.client, "/items?character_id={game.ann_ash}", "kind") == `"axe" "bow"`
    }
  })
}

test "whatever fails, two characters swap places whole or not at all" {
  set_time_limit(10m)
  after_merger(game => {
    before = everything()
    reply = simulate(() => post_restore(game.ann, game.ann_elm, in_place_of: game.ann_ash))
    if everything() == before {
      expect reply.end is not :status(204)
    } else {
      expect column(game.ann.client, "/characters", "is_shelved") == "true false"
      expect column(game.ann.client, "/storage", "kind") == `"axe" "bow"`
    }
  })
}
