// Mergers into a map that has no free ground for a base.
import keys { KeyChecks }
import server/scenarios
import ./grid { BaseSide, Coordinate, Plot }
import ./scenes {
  add_base, add_character, add_chest, add_clan, add_item, add_merger, add_player, add_world, admin,
  column, merge, plot_of, post_apply, respawn_point, square, test_keys, with_server,
}
import ./squeeze { add_squeeze, full_height }

with scenarios
with Keys, KeyChecks = test_keys()

test "an abandoned base makes way for an active clan's" {
  with_server(() => {
    game = add_squeeze()
    merger = add_merger(game.quiet, game.busy)
    expect column(admin(), "/mergers/{merger}/changes", "type")
      == `"character_transferred" "base_moved" "base_moved" "respawn_moved"`

    expect post_apply(merger).status() == 200
    expect plot_of(game.active) == square(4, 0, 4) and plot_of(game.idle) == full_height(1, 3)
    expect respawn_point(game.ann, game.ash) == (5, 1)
    expect column(admin(), "/items", "chest_id") == "{game.chest}"
  })
}

test "nobody makes way while there's free ground" {
  with_server(() => {
    game = add_squeeze(width: 12, idle_x: 8, active_x: 11)
    merge(game.quiet, game.busy)
    expect plot_of(game.active) == square(4, 0, 4) and plot_of(game.idle) == full_height(8, 3)
  })
}

test "nobody makes way for a clan that's only as recently active" {
  with_server(() => {
    game = add_squeeze()
    _ = add_character(add_player("bob"), game.busy, "Oak", game.idle_clan)
    merge(game.quiet, game.busy)
    expect plot_of(game.active) is none and plot_of(game.idle) == full_height(3, 3)
  })
}

fn strip(x: Coordinate, width: BaseSide) -> Plot { Plot { x, y: 0, width, height: 1 } }

test "a base keeps its ground if the one that contested it makes way" {
  with_server(() => {
    (quiet, busy) = (add_world(40, 40), add_world(12, 1))
    homes = [(quiet, strip(20, 6)), (busy, strip(5, 7)), (quiet, strip(3, 3)), (busy, strip(2, 2))]
    var bases = List<Int>()
    for rank, (world, home) in homes {
      (name, clan) = ("Ash {rank}", add_clan(world, "Clan {rank}"))
      member = add_character(add_player(name), world, name, clan, day: 9 - rank)
      base = add_base(clan, home)
      _ = add_item(member, "ore", add_chest(base))
      bases.push(base)
    }

    merge(quiet, busy)
    expect bases.map(plot_of) == [strip(6, 6), none, strip(3, 3), strip(1, 2)]
    expect column(admin(), "/items", "storage_world_id") == "- {busy} - -"
  })
}
