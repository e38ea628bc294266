import keys { KeyChecks }
import tasks
import server/scenarios
import ./scenes {
  add_base, add_bed, add_character, add_chest, add_clan, add_player, add_world, admin,
  conflict_code, post_base, refusal_of, square, test_keys, with_server,
}

with scenarios
with Keys, KeyChecks = test_keys()

test "when two clans build on the same ground at once, only one gets it" {
  with_server(() => {
    world = add_world()
    rivals = [add_clan(world, "Wolves"), add_clan(world, "Bears")]
    statuses = tasks.map_index(2, i => post_base(rivals[i], square(3 * i, 3 * i, 4)).status())
    expect statuses.sorted() == [201, 409]
  })
}

test "a base needs free ground on its own map" {
  with_server(() => {
    wolves = add_clan(add_world(8, 4), "Wolves")
    base = add_base(wolves, square(0, 0, 4))
    expect conflict_code(post_base(wolves, square(3, 3, 1))) == "ground_taken"
    expect conflict_code(post_base(wolves, square(5, 0, 4))) == "off_map"
    expect post_base(wolves, square(4, 0, 4)).status() == 201
    expect post_base(add_clan(add_world(), "Bears"), square(0, 0, 4)).status() == 201

    // The database refuses an overlap too, whoever writes it.
    expect refusal_of("update base set x = 1 where id = {base}")
      is :duplicate("bases_never_overlap")
  })
}

test "chests and beds stand inside their base, which only its clan sees" {
  with_server(() => {
    (ann, bob, world) = (add_player("ann"), add_player("bob"), add_world())
    wolves = add_clan(world, "Wolves")
    _ = (add_character(ann, world, "Ash", wolves), add_character(bob, world, "Birch"))
    base = add_base(wolves, square(5, 10, 3))
    (chest, bed) = (add_chest(base), add_bed(base))
    for kind in ["chests", "beds"] {
      for body in [`{"offset_x":3,"offset_y":0}`, `{"offset_x":0,"offset_y":3}`] {
        expect conflict_code(admin().post("/bases/{base}/{kind}", body)) == "outside_base"
      }
    }

    shown = ann.client.get("/bases/{base}")
    expect shown.json_at("chests") == json.encode([Fixture { id: chest, x: 5, y: 10 }])
    expect shown.json_at("beds") == json.encode([Fixture { id: bed, x: 6, y: 12 }])
    expect bob.client.get("/bases/{base}").status() == 404
    expect bob.client.get("/bases").int_at("items.size") == 0
  })
}
