import keys
import server/scenarios
import ./scenes { add_player, add_world, post_world, test_keys, with_server }

with scenarios
with Keys, keys.KeyChecks = test_keys()

test "players see the worlds that an operator adds" {
  with_server(() => {
    _ = add_world(30, 20, limit: 3)
    expect add_player("ann").client.get("/worlds").json_at("items.0")
      == `{"id":1,"name":"Tundra","width":30,"height":20,"character_limit":3,"merged_into":null}`
  })
}

test "a world needs a name, a map and room for a character" {
  with_server(() => {
    for name in ["", " Tundra", "Tun\ndra", "Tun\u{0}dra"] {
      expect post_world(name, 1, 1, 1).status() == 400
    }

    expect post_world("Tundra", 0, 1, 1).status() == 400
    expect post_world("Tundra", 1, 65_537, 1).status() == 400
    expect post_world("Tundra", 1, 1, 0).status() == 400
    expect post_world("Tundra", 65_536, 65_536, 1).status() == 201
  })
}
