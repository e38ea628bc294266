import keys { KeyChecks }
import server/scenarios
import ./scenes {
  add_base, add_bed, add_character, add_clan, add_player, add_world, admin, conflict_code, put_clan,
  put_respawn, respawn_point, sleep_in, square, test_keys, with_server,
}

with scenarios
with Keys, KeyChecks = test_keys()

type Loss = bed_removed | clan_left | unset

test "a respawn point is at its bed, until the character loses that" {
  loss = each(Loss.all)
  with_server(() => {
    (ann, world) = (add_player("ann"), add_world())
    wolves = add_clan(world, "Wolves")
    ash = add_character(ann, world, "Ash", wolves)
    bed = add_bed(add_base(wolves, square(5, 10, 3)))
    sleep_in(ash, bed)
    expect put_clan(ash, wolves).status() == 204
    expect respawn_point(ann, ash) == (6, 12)

    reply = match loss {
      :bed_removed => admin().delete("/beds/{bed}")
      :clan_left => put_clan(ash, none)
      :unset => put_respawn(ash, none)
    }

    expect reply.status() == 204
    expect respawn_point(ann, ash) is none
    expect ann.client.get("/characters").json_at("items.0.bed_id") == "null"
  })
}

test "nobody respawns in another clan's base" {
  with_server(() => {
    (ann, world) = (add_player("ann"), add_world())
    bed = add_bed(add_base(add_clan(world, "Bears"), square(0, 0, 3)))
    wolf = add_character(ann, world, "Ash", add_clan(world, "Wolves"))
    loner = add_character(ann, world, "Elm")
    expect conflict_code(put_respawn(wolf, bed)) == "other_clan"
    expect conflict_code(put_respawn(loner, bed)) == "other_clan"
    expect put_respawn(wolf, bed + 1).status() == 404
  })
}
