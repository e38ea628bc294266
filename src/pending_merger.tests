// Two worlds with a binding merger pending, which several scenes start from.
import ./changes { Affected, BaseMove, Change, CharacterRename }
import ./scenes {
  Player, add_base, add_binding, add_character, add_clan, add_item, add_player, add_world, admin,
  created_id, sleep_in, square,
}

pub data PendingMerger {
  merger: Int,
  quiet: Int,
  busy: Int,
  ann: Player,
  bob: Player,
  cy: Player,
  ash: Int,
  elm: Int,
  bob_ash: Int,
  wolves: Int,
  bears: Int,
  den: Int,
  cave: Int,
  axe: Int,
}

// The busy world is 12 by 4, with room for one character per account.
// - Ann's Ash is in the quiet world, carries an axe, and sleeps in the Wolves' den.
// - Her Elm is in the busy world, and is more recently active.
// - Bob's ASH is there too, and is the most recently active. His Bears' cave is on the den's
//   ground.
// - Cy has no character.
// `prepare` is given the quiet and the busy world, before anyone's in them.
pub fn add_pending_merger_after(prepare: fn(Int, Int)) -> PendingMerger {
  (quiet, busy) = (add_world(40, 40, limit: 2), add_world(12, 4, limit: 1))
  prepare(quiet, busy)
  (ann, bob, cy) = (add_player("ann"), add_player("bob"), add_player("cy"))
  (wolves, bears) = (add_clan(quiet, "Wolves"), add_clan(busy, "Bears"))
  (den, cave) = (add_base(wolves, square(0, 0, 4)), add_base(bears, square(0, 0, 4)))

  ash = add_character(ann, quiet, "Ash", wolves, day: 1)
  elm = add_character(ann, busy, "Elm", day: 2)
  bob_ash = add_character(bob, busy, "ASH", bears, day: 3)
  axe = add_item(ash, "axe")
  sleep_in(ash, created_id(admin().post("/bases/{den}/beds", `{"offset_x":1,"offset_y":1}`)))

  merger = add_binding(quiet, busy)
  PendingMerger {
    merger,
    quiet,
    busy,
    ann,
    bob,
    cy,
    ash,
    elm,
    bob_ash,
    wolves,
    bears,
    den,
    cave,
    axe,
  }
}

pub fn add_pending_merger() -> PendingMerger {
  add_pending_merger_after((_, _) => {})
}

// What the merger lists until Ann chooses otherwise.
pub fn PendingMerger.first_decisions(self) -> List<Change> {
  [
    @renaming("Ash#{@ash}"),
    @shelving(@ash),
    :base_moved(BaseMove {
      clan_id: @wolves,
      base_id: @den,
      from: square(0, 0, 4),
      to: square(4, 0, 4),
    }),
  ]
}

pub fn PendingMerger.renaming(self, to: Str) -> Change {
  :character_renamed(CharacterRename { account_id: @ann.id, character_id: @ash, from: "Ash", to })
}

pub fn PendingMerger.shelving(self, character_id: Int) -> Change {
  :character_shelved(Affected { account_id: @ann.id, character_id })
}
