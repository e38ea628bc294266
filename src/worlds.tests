import keys
import server/scenarios
import ./scenes {
  add_player, add_world, admin, column, conflict_code, merge, post_world, put_paused, set_paused,
  test_keys, with_server,
}

with scenarios
with Keys, keys.KeyChecks = test_keys()

test "players see the worlds that an operator adds" {
  with_server(() => {
    _ = add_world(30, 20, limit: 3)
    expect add_player("ann").client.get("/worlds").json_at("items.0")
      == `{"id":1,"name":"Tundra","width":30,"height":20,"character_limit":3,"merged_into":null,`
        + `"is_paused":false,"merging_into":null}`
  })
}

test "a world needs a name, a map and room for a character" {
  with_server(() => {
    for name in ["", " Tundra", "Tun\ndra", "Tun\u{0}dra"] {
      expect post_world(name, 1, 1, 1).status() == 400
    }

    expect post_world("Tundra", 0, 1, 1).status() == 400
    expect post_world("Tundra", 1, 65_537, 1).status() == 400
    expect post_world("Tundra", 1, 1, 0).status() == 400
    expect post_world("Tundra", 65_536, 65_536, 1).status() == 201
  })
}

test "only an operator pauses a world, or ends its pause" {
  with_server(() => {
    (ann, world, _) = (add_player("ann"), add_world(), add_world())
    for is_paused in [false, true, true, false] {
      set_paused(world, is_paused)
      expect ann.client.put("/worlds/{world}/paused", `{"is_paused":false}`).status() == 403
      expect column(ann.client, "/worlds", "is_paused") == "{is_paused} false"
    }

    expect admin().put("/worlds/{world}/paused", `{}`).status() == 400
    expect put_paused(99, true).status() == 404
  })
}

test "a merger neither starts nor ends a pause, and a closed world's can't be changed" {
  (source_pause, target_pause) = (each(false, true), each(false, true))
  with_server(() => {
    (quiet, busy) = (add_world(), add_world())
    set_paused(quiet, source_pause)
    set_paused(busy, target_pause)
    merge(quiet, busy)
    for is_paused in [false, true] {
      expect conflict_code(put_paused(quiet, is_paused)) == "world_closed"
    }

    expect column(admin(), "/worlds", "is_paused") == "{source_pause} {target_pause}"
  })
}
