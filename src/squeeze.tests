// Two worlds where an active clan's base is off the map, and an abandoned one is in its way.
import ./grid { BaseSide, Coordinate, Plot }
import ./scenes {
  Player, add_base, add_character, add_chest, add_clan, add_item, add_player, add_world, admin,
  created_id, sleep_in,
}

pub data Squeeze {
  quiet: Int,
  busy: Int,
  ann: Player,
  ash: Int,
  active_clan: Int,
  active: Int,
  chest: Int,
  ore: Int,
  idle_clan: Int,
  idle: Int,
}

// The busy world's map is four cells high.
pub fn full_height(x: Coordinate, width: BaseSide) -> Plot { Plot { x, y: 0, width, height: 4 } }

// Ann's Ash sleeps in the active clan's base, and keeps ore in its chest.
pub fn add_squeeze(width: Int = 8, idle_x: Coordinate = 3, active_x: Coordinate = 5) -> Squeeze {
  (quiet, busy, ann) = (add_world(40, 40), add_world(width, 4, limit: 1), add_player("ann"))
  (active_clan, idle_clan) = (add_clan(quiet, "Wolves"), add_clan(busy, "Ghosts"))
  active = add_base(active_clan, full_height(active_x, 4))
  idle = add_base(idle_clan, full_height(idle_x, 3))

  (ash, chest) = (add_character(ann, quiet, "Ash", active_clan), add_chest(active))
  ore = add_item(ash, "ore", chest)
  sleep_in(ash, created_id(admin().post("/bases/{active}/beds", `{"offset_x":1,"offset_y":1}`)))
  Squeeze { quiet, busy, ann, ash, active_clan, active, chest, ore, idle_clan, idle }
}
