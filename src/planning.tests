import keys { KeyChecks }
import server/scenarios
import ./grid
import ./scenes {
  Player, add_base, add_bed, add_character, add_chest, add_clan, add_item, add_player, add_world,
  admin, column, merge, plot_of, post_restore, respawn_point, sleep_in, square, test_keys,
  with_server,
}
import ./small_maps { cells, fits }

with scenarios
with Keys, KeyChecks = test_keys()

type Few = Int where 0 <= it <= 2

// A character, who is alone in a clan with one base, sleeps there, and has an item in its chest and
// another in their inventory.
data Settler { is_resident: Bool, player: Few, name: Few, lot: Few, day: Few }

data Settled { settler: Settler, character: Int, base: Int, chest: Int }

fn add_settler(settler: Settler, player: Player, world: Int) -> Settled {
  name = "Ash {settler.name}"
  clan = add_clan(world, name)
  character = add_character(player, world, name, clan, day: settler.day + 1)
  base = add_base(clan, square(3 * settler.lot + if settler.is_resident { 0 } else { 1 }, 0, 3))
  chest = add_chest(base)
  sleep_in(character, add_bed(base))
  _ = (add_item(character, "ore", chest), add_item(character, "axe"))
  Settled { settler, character, base, chest }
}

test "any merger keeps bases apart, items safe and respawn points at their beds" (
  settlers: [Settler; 8],
  spare_columns: Few,
  spare_rows: Few,
) {
  set_time_limit(10m)
  with_server(() => {
    map = grid.MapSize { width: 9 + spare_columns, height: 3 + 2 * spare_rows }
    (quiet, busy) = (add_world(limit: 3), add_world(map.width, map.height, limit: 1))
    players = ["ann", "bob", "cy"].map(name => add_player(name))

    var everyone = List<Settled>()
    for new in settlers {
      is_refused = everyone
        .map(each => each.settler)
        .any(
          other => other.is_resident == new.is_resident
            and (other.name == new.name
              or other.lot == new.lot
              or (new.is_resident and other.player == new.player))
        )
      if is_refused { continue }
      everyone.push(
        add_settler(new, players[new.player], if new.is_resident { busy } else { quiet })
      )
    }

    merge(quiet, busy)

    (residents, items) = (admin().get("/characters?world_id={busy}"), admin().get("/items"))
    expect items.int_at("items.size") == 2 * everyone.size
    var built_on = Set<(Int, Int)>()
    for i, each in everyone {
      (ore, axe) = ("items.{2 * i}", "items.{2 * i + 1}")
      is_shelved = residents.json_at("items.{i}.is_shelved") == "true"
      if is_shelved {
        expect items.int_at("{axe}.storage_world_id") == busy
      } else {
        expect items.int_at("{axe}.character_id") == each.character
      }

      point = respawn_point(players[each.settler.player], each.character)
      if plot_of(each.base) is some(plot) {
        expect fits(map, built_on, plot)
        built_on.extend(cells(plot))
        expect items.int_at("{ore}.chest_id") == each.chest
        expect if is_shelved { point is none } else { point == (plot.x + 1, plot.y + 2) }
      } else {
        expect items.int_at("{ore}.storage_world_id") == busy and point is none
      }
    }
  })
}

test "a restored character stays in play through the next merger, though the shelf has a newer" {
  with_server(() => {
    (ann, first, second) = (add_player("ann"), add_world(limit: 2), add_world(limit: 1))
    older = add_character(ann, first, "Ash", day: 1)
    newer = add_character(ann, first, "Elm", day: 2)
    merge(first, second)
    expect post_restore(ann, older, in_place_of: newer).status() == 204

    merge(second, add_world(limit: 1))
    expect column(ann.client, "/characters", "is_shelved") == "false true"
  })
}

test "a shelved member's activity keeps their clan's ground and name" {
  with_server(() => {
    (ann, bob) = (add_player("ann"), add_player("bob"))
    (first, second, third) = (add_world(limit: 2), add_world(limit: 1), add_world())
    (newcomers, residents) = (add_clan(first, "Wolves"), add_clan(third, "Wolves"))
    _ = add_character(ann, first, "Ash", newcomers, day: 2)
    _ = add_character(ann, first, "Elm", day: 3)
    _ = add_character(bob, third, "Oak", residents, day: 1)
    (den, lodge) = (add_base(newcomers, square(0, 0, 3)), add_base(residents, square(0, 0, 3)))
    merge(first, second)
    expect column(ann.client, "/characters", "is_shelved") == "true false"

    merge(second, third)
    expect plot_of(den) == square(0, 0, 3) and plot_of(lodge) == square(3, 0, 3)
    expect column(admin(), "/clans", "name") == `"Wolves" "Wolves#2"`
  })
}

test "a resident loses a name to a more recently active newcomer, and keeps it in a tie" {
  newcomer_day = each(1, 2, 3)
  with_server(() => {
    (quiet, busy) = (add_world(), add_world())
    _ = add_character(add_player("ann"), quiet, "Ash", add_clan(quiet, "Ash"), day: newcomer_day)
    _ = add_character(add_player("bob"), busy, "Ash", add_clan(busy, "Ash"), day: 2)
    merge(quiet, busy)

    expected = if newcomer_day > 2 { `"Ash" "Ash#2"` } else { `"Ash#1" "Ash"` }
    expect column(admin(), "/characters", "name") == expected
    expect column(admin(), "/clans", "name") == expected
  })
}

test "the longest names can clash too" {
  // Each of these takes four bytes, and twelve once it's split up to be compared.
  name = "\u{1d160}".repeat(100)
  with_server(() => {
    (ann, quiet, busy) = (add_player("ann"), add_world(), add_world())
    for world in [quiet, busy] { _ = add_character(ann, world, name, add_clan(world, name)) }
    merge(quiet, busy)
    for list in ["/characters", "/clans"] {
      expect admin().get(list).text_at("items.0.name") == "{name}#1"
    }
  })
}
