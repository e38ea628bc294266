// What players can do in a paused world.
import keys { KeyChecks }
import server/scenarios
import ./scenes {
  Player, add_character, add_item, add_merger, add_player, add_world, admin, column, conflict_code,
  created_id, everything, merge, post_apply, post_claim, post_merger, post_restore, race,
  set_paused, test_keys, with_server,
}

with scenarios
with Keys, KeyChecks = test_keys()

// In a world whose limit is 1, Ann has Ash on the shelf, Elm in play, and an axe in storage.
data Shelf { world: Int, ann: Player, ash: Int, elm: Int, axe: Int, bob: Player, oak: Int }

fn add_shelf() -> Shelf {
  (first, world, ann, bob) =
    (add_world(), add_world(limit: 1), add_player("ann"), add_player("bob"))
  (ash, elm) = (add_character(ann, first, "Ash", day: 1), add_character(ann, first, "Elm", day: 2))
  (axe, oak) = (add_item(ash, "axe"), add_character(bob, world, "Oak"))
  merge(first, world)
  Shelf { world, ann, ash, elm, axe, bob, oak }
}

test "a player can't make the preview of two paused worlds stale" {
  with_server(() => {
    Shelf { world, ann, ash, elm, axe, bob, oak } = add_shelf()
    other = add_world(limit: 1)
    for paused in [world, other] { set_paused(paused, true) }
    (merger, before) = (add_merger(world, other), everything())

    expect conflict_code(post_claim(ann, axe, elm)) == "world_paused"
    expect conflict_code(post_restore(ann, ash, in_place_of: elm)) == "world_paused"
    expect post_claim(bob, axe, oak).status() == 404
    expect ann.client.put("/worlds/{world}/paused", `{"is_paused":false}`).status() == 403
    expect column(ann.client, "/storage", "kind") == `"axe"` and everything() == before
    expect post_apply(merger).status() == 200

    expect conflict_code(post_claim(ann, axe, elm)) == "world_paused"
    set_paused(other, false)
    expect post_claim(ann, axe, elm).status() == 204
    expect conflict_code(scenes.put_paused(world, true)) == "world_closed"
  })
}

test "a pause comes after the 404 for what's another's, and before any other refusal" {
  with_server(() => {
    Shelf { world, ann, ash, elm, axe, bob, oak } = add_shelf()
    abroad = add_character(ann, add_world(), "Fir")
    set_paused(world, true)
    bow = add_item(elm, "bow")

    for reply in [
      post_claim(ann, axe, oak),
      post_restore(ann, ash, in_place_of: oak),
      post_restore(ann, elm, in_place_of: oak),
      post_restore(bob, ash, in_place_of: oak),
    ] {
      expect reply.status() == 404
    }

    for reply in [
      post_claim(ann, axe, ash),
      post_claim(ann, axe, abroad),
      post_claim(ann, bow, elm),
      post_restore(ann, ash),
      post_restore(ann, elm),
    ] {
      expect conflict_code(reply) == "world_paused"
    }
  })
}

test "a pause goes for an operator's own characters too" {
  with_server(() => {
    owner = Player { id: 1, client: admin() }
    (quiet, busy) = (add_world(limit: 1), add_world(limit: 1))
    (ash, elm) = (add_character(owner, quiet, "Ash"), add_character(owner, busy, "Elm", day: 2))
    axe = add_item(ash, "axe")
    merge(quiet, busy)
    set_paused(busy, true)
    expect conflict_code(post_claim(owner, axe, elm)) == "world_paused"
    expect conflict_code(post_restore(owner, ash, in_place_of: elm)) == "world_paused"

    set_paused(busy, false)
    expect post_claim(owner, axe, elm).status() == 204
  })
}

test "a restore that races a pause is seen by the preview that follows, or else is refused" {
  set_time_limit(5m)
  head_start = 4ms * each(0..12) - 24ms  // The operator has this over the player.
  with_server(() => {
    Shelf { world, ann, ash, elm, .. } = add_shelf()
    (other, _) = (add_world(limit: 1), add_item(elm, "bow"))
    _ = add_character(ann, other, "Fir", day: 3)
    set_paused(other, true)
    replies = race(head_start, caller => {
      if caller == 1 { return post_restore(ann, ash, in_place_of: elm) }
      set_paused(world, true)
      post_merger(world, other)
    })

    (merger, restored) = (created_id(replies[0]), replies[1])
    expect restored.status() == 204 or conflict_code(restored) == "world_paused"
    expect post_apply(merger).status() == 200
  })
}
