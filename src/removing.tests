// Removing a base that's been torn down.
import keys { KeyChecks }
import server/scenarios { anonymous }
import ./changes { Affected, BaseMove, Change, Dismantling }
import ./clash { add_clash }
import ./grid { Plot }
import ./scenes {
  Player, add_base, add_bed, add_binding, add_character, add_chest, add_clan, add_item, add_merger,
  add_player, add_world, admin, announce, changes_of, column, conflict_code, created_id,
  delete_base, everything, kinds_told, plot_of, post_apply, post_base, post_binding, post_cancel,
  post_claim, post_item, put_activity, put_clan, put_respawn, race, remove_base, respawn_point,
  set_paused, sleep_in, square, test_keys, with_server,
}

with scenarios
with Keys, KeyChecks = test_keys()

data Home { id: Int, chest: Int, bed: Int }

fn add_home(clan: Int, plot: Plot) -> Home {
  id = add_base(clan, plot)
  Home { id, chest: add_chest(id), bed: add_bed(id) }
}

data Town {
  quiet: Int,
  busy: Int,
  ann: Player,
  bob: Player,
  ash: Int,
  elm: Int,
  wolves: Int,
  bears: Int,
  den: Int,
  cave: Home,
  lodge: Home,
}

// The busy world is 12 by 4. Bob's Bears have a cave at its west end, and a lodge beside that.
// Ann's Wolves are less recently active, and their den in the quiet world is on the cave's ground.
fn add_town() -> Town {
  (quiet, busy) = (add_world(40, 40, limit: 1), add_world(12, 4, limit: 1))
  (ann, bob) = (add_player("ann"), add_player("bob"))
  (wolves, bears) = (add_clan(quiet, "Wolves"), add_clan(busy, "Bears"))
  ash = add_character(ann, quiet, "Ash", wolves, day: 1)
  elm = add_character(bob, busy, "Elm", bears, day: 2)
  den = add_base(wolves, square(0, 0, 4))
  (cave, lodge) = (add_home(bears, square(0, 0, 4)), add_home(bears, square(4, 0, 4)))
  Town { quiet, busy, ann, bob, ash, elm, wolves, bears, den, cave, lodge }
}

fn Town.transfer(self) -> Change {
  :character_transferred(Affected { account_id: @ann.id, character_id: @ash })
}

fn Town.den_move(self) -> Change {
  :base_moved(BaseMove {
    clan_id: @wolves,
    base_id: @den,
    from: square(0, 0, 4),
    to: square(8, 0, 4),
  })
}

// The status and the body from each route that can name a base, a chest or a bed.
fn Town.replies_about(self, home: Home) -> List<(Int, Text)> {
  offset = `{"offset_x":0,"offset_y":0}`
  [
    admin().get("/bases/{home.id}"),
    @bob.client.get("/bases/{home.id}"),
    admin().post("/bases/{home.id}/chests", offset),
    admin().post("/bases/{home.id}/beds", offset),
    post_item(@elm, "ore", home.chest),
    put_respawn(@elm, home.bed),
    admin().delete("/beds/{home.bed}"),
    delete_base(home.id),
  ].map(reply => (reply.status(), reply.body))
}

test "a removed base, its chests and its beds are like ones that never existed" {
  with_server(() => {
    town = add_town()
    lodge = town.bob.client.get("/bases/{town.lodge.id}").body
    remove_base(town.cave.id)

    replies = town.replies_about(town.cave)
    expect replies.all(reply => reply.0 == 404)
    expect replies == town.replies_about(Home { id: 99, chest: 99, bed: 99 })
    expect column(town.bob.client, "/bases", "id") == "{town.lodge.id}"
    expect town.bob.client.get("/bases/{town.lodge.id}").body == lodge
  })
}

test "a removed base's ground is free at once, but its ids aren't used again" {
  with_server(() => {
    town = add_town()
    expect conflict_code(post_base(town.bears, square(1, 1, 2))) == "ground_taken"
    remove_base(town.cave.id)

    hut = add_base(town.bears, square(1, 1, 2))
    shown = admin().get("/bases/{hut}")
    expect hut != town.cave.id and shown.json_at("chests") == "[]" and shown.json_at("beds") == "[]"
    expect conflict_code(post_base(town.bears, Plot { x: 3, y: 0, width: 2, height: 1 }))
      == "ground_taken"

    newest = add_home(town.bears, square(8, 0, 4))
    remove_base(newest.id)
    next = add_home(town.bears, square(8, 0, 4))
    expect next.id > newest.id and next.chest > newest.chest and next.bed > newest.bed
  })
}

test "only an operator can remove a base, and can repeat that under the same key" {
  with_server(() => {
    town = add_town()
    (path, before) = ("/bases/{town.cave.id}", everything())
    for player in [town.bob, town.ann] { expect player.client.delete(path).status() == 403 }
    expect anonymous().delete(path).status() == 401
    expect everything() == before

    game_server = admin().with_header("idempotency-key", "the cave was raided")
    for _ in 0..2 { expect game_server.delete(path).status() == 204 }
    expect plot_of(town.cave.id) is none
  })
}

test "a removed base takes no ground in a later merger" {
  with_server(() => {
    town = add_town()
    stale = add_merger(town.quiet, town.busy)
    expect changes_of(stale) == [town.transfer(), town.den_move()]
    remove_base(town.cave.id)
    expect conflict_code(post_apply(stale)) == "stale_preview"

    fresh = add_merger(town.quiet, town.busy)
    expect changes_of(fresh) == [town.transfer()]
    expect post_apply(fresh).status() == 200 and plot_of(town.den) == square(0, 0, 4)
    expect admin().get("/bases/{town.den}").int_at("base.world_id") == town.busy
  })
}

test "a clan outlasts its last base, which can be removed during a pause" {
  with_server(() => {
    town = add_town()
    set_paused(town.busy, true)
    for home in [town.cave, town.lodge] { remove_base(home.id) }

    bob = town.bob.client
    expect column(bob, "/clans?world_id={town.busy}", "id") == "{town.bears}"
    expect column(bob, "/characters", "clan_id") == "{town.bears}"
    expect column(bob, "/characters", "is_shelved") == "false"
    for list in ["/bases", "/notices"] { expect bob.get(list).int_at("items.size") == 0 }
  })
}

test "an applied merger's list and its notices outlast a base that it moved" {
  with_server(() => {
    town = add_town()
    merger = add_merger(town.quiet, town.busy)
    expect post_apply(merger).status() == 200 and plot_of(town.den) == square(8, 0, 4)
    notices = town.ann.client.get("/notices").body
    remove_base(town.den)

    expect changes_of(merger) == [town.transfer(), town.den_move()]
    expect kinds_told(town.ann) == "character_transferred base_moved"
    expect town.ann.client.get("/notices").body == notices
    expect post_base(town.bears, square(8, 0, 4)).status() == 201
  })
}

test "a removed base's items go to their own owners' storage, and its sleepers lose their beds" {
  with_server(() => {
    (town, cy, di) = (add_town(), add_player("cy"), add_player("di"))
    (bob, elm) = (town.bob, town.elm)
    (fir, yew) = (
      add_character(cy, town.busy, "Fir", town.bears),
      add_character(di, town.busy, "Yew", town.bears),
    )
    sleep_in(elm, town.cave.bed)
    sleep_in(fir, town.lodge.bed)
    ore = add_item(elm, "ore", town.cave.chest)
    gold = add_item(yew, "gold", add_chest(town.cave.id))
    (axe, salt) = (add_item(elm, "axe"), add_item(elm, "salt", town.lodge.chest))
    expect put_clan(yew, none).status() == 204
    remove_base(town.cave.id)

    expect column(bob.client, "/storage?world_id={town.busy}", "id") == "{ore}"
    expect column(di.client, "/storage?world_id={town.busy}", "id") == "{gold}"
    expect column(admin(), "/items?character_id={elm}", "id") == "{axe}"
    expect column(admin(), "/items?chest_id={town.lodge.chest}", "id") == "{salt}"
    expect column(admin(), "/items?chest_id={town.cave.chest}", "id") == ""
    expect respawn_point(bob, elm) is none and respawn_point(cy, fir) == (5, 2)
    expect column(bob.client, "/characters", "bed_id") == "null"
    for player in [bob, cy, di] { expect kinds_told(player) == "" }
    expect post_claim(di, gold, yew).status() == 204
  })
}

test "a base that a pending merger is to move or dismantle can't be removed until that has ended" {
  (is_announced, is_cancelled) = (each(false, true), each(false, true))
  with_server(() => {
    game = add_clash()
    merger = add_binding(game.quiet, game.busy)
    if is_announced { announce(merger) }
    (before, listed) = (everything(), changes_of(merger))
    (moved, dismantled) = (game.ann_base, game.cy_base)
    game_server = admin().with_header("idempotency-key", "Ann's base has decayed")
    expect conflict_code(game_server.delete("/bases/{moved}")) == "merger_pending"
    expect conflict_code(delete_base(dismantled)) == "merger_pending"
    expect everything() == before and changes_of(merger) == listed

    ended = if is_cancelled { post_cancel(merger) } else { post_apply(merger) }
    expect ended.status() == 200
    listed_at_end = changes_of(merger)
    expect game_server.delete("/bases/{moved}").status() == 204
    expect delete_base(dismantled).status() == if is_cancelled { 204 } else { 404 }
    expect changes_of(merger) == listed_at_end
    world = if is_cancelled { game.quiet } else { game.busy }
    expect column(game.cy.client, "/storage?world_id={world}", "id") == "{game.gold}"
  })
}

test "any other base can be removed while a merger is pending, which alters no decision" {
  with_server(() => {
    town = add_town()
    merger = add_binding(town.quiet, town.busy)
    announce(merger)
    for home in [town.cave, town.lodge] { remove_base(home.id) }
    expect changes_of(merger) == [town.den_move()]
    expect kinds_told(town.ann, "/upcoming") == "base_moved"

    // Their ground is free in both worlds.
    hut = add_base(town.bears, square(0, 0, 4))
    lair = add_home(town.wolves, square(4, 0, 4))
    sleep_in(town.ash, lair.bed)
    ore = add_item(town.ash, "ore", lair.chest)
    remove_base(lair.id)

    expect post_apply(merger).status() == 200
    expect changes_of(merger) == [town.transfer(), town.den_move()]
    expect plot_of(town.den) == square(8, 0, 4) and plot_of(hut) == square(0, 0, 4)
    expect post_claim(town.ann, ore, town.ash).status() == 204
  })
}

test "a base in the target is kept for a pending merger just as one in the source is" {
  with_server(() => {
    town = add_town()
    expect put_activity(town.ash, "2027-02-09T00:00:00Z").status() == 204
    merger = add_binding(town.quiet, town.busy)
    expect conflict_code(delete_base(town.cave.id)) == "merger_pending"
    remove_base(town.den)
    expect post_apply(merger).status() == 200 and plot_of(town.cave.id) == square(8, 0, 4)
  })
}

test "a base is still dismantled if the one that it lost to is removed" {
  with_server(() => {
    (quiet, busy, whole_map) = (add_world(4, 4, 1), add_world(4, 4, 1), square(0, 0, 4))
    (wolves, bears) = (add_clan(quiet, "Wolves"), add_clan(busy, "Bears"))
    (den, cave) = (add_base(wolves, whole_map), add_base(bears, whole_map))
    merger = add_binding(quiet, busy)
    remove_base(cave)

    expect post_apply(merger).status() == 200
    expect changes_of(merger)
      == [:base_dismantled(Dismantling { clan_id: wolves, base_id: den, from: whole_map })]
    expect column(admin(), "/bases?world_id={busy}", "id") == ""
  })
}

// ## Races and faults

type Visitor = stores_item | adds_chest | adds_bed | sleeps | removes_it_too

test "what races a removal goes with the base or to storage, or else finds nothing there" {
  set_time_limit(5m)
  (visitor, head_start) = (each(Visitor.all), 2ms * each(-4..5))
  with_server(() => {
    town = add_town()
    (cave, offset) = (town.cave, `{"offset_x":1,"offset_y":1}`)
    replies = race(head_start, caller => {
      if caller == 0 { return delete_base(cave.id) }
      match visitor {
        :stores_item => post_item(town.elm, "ore", cave.chest)
        :adds_chest => admin().post("/bases/{cave.id}/chests", offset)
        :adds_bed => admin().post("/bases/{cave.id}/beds", offset)
        :sleeps => put_respawn(town.elm, cave.bed)
        :removes_it_too => delete_base(cave.id)
      }
    })

    statuses = replies.map(reply => reply.status())
    if visitor == :removes_it_too {
      expect statuses.sorted() == [204, 404]
    } else {
      expect statuses[0] == 204 and statuses[1] is 201 | 204 | 404
    }

    stored = if visitor == :stores_item and statuses[1] == 201 { 1 } else { 0 }
    for list in ["/items", "/storage"] {
      expect town.bob.client.get(list).int_at("items.size") == stored
    }

    expect plot_of(cave.id) is none and column(town.bob.client, "/characters", "bed_id") == "null"
  })
}

test "a removal that races the making of a binding merger is planned for, or else is refused" {
  set_time_limit(5m)
  head_start = 4ms * each(-2..24)
  with_server(() => {
    town = add_town()
    replies = race(head_start, caller => {
      if caller == 0 { post_binding(town.quiet, town.busy) } else { delete_base(town.den) }
    })

    merger = created_id(replies[0])
    is_removed = replies[1].status() == 204
    if not is_removed { expect conflict_code(replies[1]) == "merger_pending" }
    expect changes_of(merger) == if is_removed { [] } else { [town.den_move()] }
    expect post_apply(merger).status() == 200
    expect plot_of(town.den) == if is_removed { none } else { some(square(8, 0, 4)) }
  })
}

test "a removal that races an apply leaves its items in a world that's open" {
  set_time_limit(5m)
  (is_binding, head_start) = (each(false, true), 6ms * each(-2..12))
  with_server(() => {
    town = add_town()
    lair = add_home(town.wolves, square(8, 0, 4))
    remove_base(town.den)
    sleep_in(town.ash, lair.bed)
    ore = add_item(town.ash, "ore", lair.chest)
    merger = if is_binding {
      add_binding(town.quiet, town.busy)
    } else {
      add_merger(town.quiet, town.busy)
    }

    replies = race(head_start, caller => if caller == 0 {
      post_apply(merger)
    } else {
      delete_base(lair.id)
    })

    expect replies.map(reply => reply.status()) == [200, 204]
    expect changes_of(merger) == [town.transfer()] and plot_of(lair.id) is none
    expect column(town.ann.client, "/storage?world_id={town.busy}", "id") == "{ore}"
  })
}

test "whatever fails, a base is removed whole or not at all" {
  set_time_limit(5m)
  with_server(() => {
    town = add_town()
    sleep_in(town.elm, town.cave.bed)
    ore = add_item(town.elm, "ore", town.cave.chest)
    before = everything()
    reply = simulate(() => delete_base(town.cave.id))
    if plot_of(town.cave.id) is not none {
      expect reply.end is not :status(204) and everything() == before
      remove_base(town.cave.id)
    }

    expect column(town.bob.client, "/storage", "id") == "{ore}"
    expect respawn_point(town.bob, town.elm) is none
  })
}
