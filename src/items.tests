import keys { KeyChecks }
import server/scenarios
import ./scenes {
  add_base, add_character, add_chest, add_clan, add_item, add_player, add_world, admin, column,
  conflict_code, post_item, refusal_of, square, test_keys, with_server,
}

with scenarios
with Keys, KeyChecks = test_keys()

test "an item goes in its owner's inventory, or in a chest of their clan's" {
  with_server(() => {
    (ann, bob, world) = (add_player("ann"), add_player("bob"), add_world())
    wolves = add_clan(world, "Wolves")
    (ash, birch) = (add_character(ann, world, "Ash", wolves), add_character(bob, world, "Birch"))
    chest = add_chest(add_base(wolves, square(0, 0, 3)))
    _ = (add_item(ash, "axe"), add_item(ash, "ore", chest))
    expect conflict_code(post_item(birch, "bomb", chest)) == "other_clan"

    expect ann.client.get("/items?character_id={ash}").json_at("items")
      == `[{"id":1,"account_id":2,"kind":"axe","quantity":3,"character_id":1}]`
    expect ann.client.get("/items?chest_id={chest}").json_at("items")
      == `[{"id":2,"account_id":2,"kind":"ore","quantity":3,"chest_id":1}]`
    expect bob.client.get("/items").int_at("items.size") == 0
  })
}

test "an item's quantity is 1 unless it's given, and can't be 0" {
  with_server(() => {
    path = "/characters/{add_character(add_player("ann"), add_world(), "Ash")}/items"
    expect admin().post(path, `{"kind":"axe"}`).status() == 201
    expect admin().post(path, `{"kind":"ore","quantity":0}`).status() == 400
    expect column(admin(), "/items", "quantity") == "1"
  })
}

test "the database refuses to lose an item, or to have it in two places" {
  with_server(() => {
    _ = add_item(add_character(add_player("ann"), add_world(), "Ash"), "axe")
    expect refusal_of("update item set character_id = null") is :constraint("item_has_one_place")
    expect refusal_of("update item set storage_world_id = 1") is :constraint("item_has_one_place")
    expect refusal_of("delete from item") is :rejected
  })
}
