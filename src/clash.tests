// Two worlds whose merger makes every kind of change, which several scenes start from.
import ./scenes {
  Player, add_base, add_bed, add_character, add_chest, add_clan, add_item, add_player, add_world,
  sleep_in, square,
}

pub data Clash {
  quiet: Int,
  busy: Int,
  ann: Player,
  bob: Player,
  cy: Player,
  ann_ash: Int,
  ann_elm: Int,
  bob_ash: Int,
  cy_oak: Int,
  ann_clan: Int,
  ann_base: Int,
  ann_chest: Int,
  cy_clan: Int,
  cy_base: Int,
  cy_chest: Int,
  axe: Int,
  ore: Int,
  bow: Int,
  gold: Int,
}

// The busy world has room for two bases, side by side, and for one character per account.
// - Bob lives there, and is the most recently active.
// - Ann's Ash has the same name, clan name and ground as Bob's. She also has Elm in the busy world.
// - Cy is the least recently active, and there's no room for his base.
pub fn add_clash() -> Clash {
  (quiet, busy) = (add_world(20, 20), add_world(8, 4, limit: 1))
  (ann, bob, cy) = (add_player("ann"), add_player("bob"), add_player("cy"))

  bob_clan = add_clan(busy, "Wolves")
  bob_ash = add_character(bob, busy, "Ash", bob_clan, day: 20)
  sleep_in(bob_ash, add_bed(add_base(bob_clan, square(0, 0, 4))))

  ann_clan = add_clan(quiet, "wolves")
  ann_ash = add_character(ann, quiet, "ASH", ann_clan, day: 15)
  ann_elm = add_character(ann, busy, "Elm", day: 10)
  ann_base = add_base(ann_clan, square(1, 0, 4))
  ann_chest = add_chest(ann_base)
  sleep_in(ann_ash, add_bed(ann_base))
  (axe, ore, bow) =
    (add_item(ann_ash, "axe"), add_item(ann_ash, "ore", ann_chest), add_item(ann_elm, "bow"))

  cy_clan = add_clan(quiet, "Bears")
  cy_oak = add_character(cy, quiet, "Oak", cy_clan, day: 5)
  cy_base = add_base(cy_clan, square(10, 10, 4))
  cy_chest = add_chest(cy_base)
  sleep_in(cy_oak, add_bed(cy_base))
  gold = add_item(cy_oak, "gold", cy_chest)

  Clash {
    quiet,
    busy,
    ann,
    bob,
    cy,
    ann_ash,
    ann_elm,
    bob_ash,
    cy_oak,
    ann_clan,
    ann_base,
    ann_chest,
    cy_clan,
    cy_base,
    cy_chest,
    axe,
    ore,
    bow,
    gold,
  }
}
