import keys { KeyChecks }
import server/scenarios
import ./clash { add_clash }
import ./scenes { add_binding, merge, refusal_of, test_keys, with_server }

with scenarios
with Keys, KeyChecks = test_keys()

test "the database refuses a write that breaks a rule, whoever sends it" {
  with_server(() => {
    game = add_clash()
    merge(game.quiet, game.busy)
    expect refusal_of("update clan set name_key = 'ash'") is :duplicate("clan_names_differ")
    expect refusal_of("update game_character set name_key = 'ash'")
      is :duplicate("character_names_differ")
    expect refusal_of("update game_character set is_shelved = false") is :rejected
    expect refusal_of("update game_character set bed_id = 1 where is_shelved")
      is :constraint("shelved_has_no_bed")
    expect refusal_of("update game_character set bed_id = 99 where not is_shelved")
      is :foreign_key("game_character_bed_id_fkey")
    expect refusal_of("delete from base where id = {game.ann_base}")
      is :foreign_key("item_chest_id_fkey")
  })
}

test "the database refuses a pending merger's write that breaks a rule" {
  with_server(() => {
    game = add_clash()
    _ = add_binding(game.quiet, game.busy)
    expect refusal_of("""
      insert into decision (merger_id, kind, subject_id, change, account_id, name_key)
      select merger_id, kind, 99, change, 1, name_key from decision where kind = 'character_renamed'
      """)
      is :duplicate("new_names_differ")
    expect refusal_of("update decision set account_id = 1")
      is :constraint("decision_has_one_audience")
    expect refusal_of("update merger set applied_at = now(), cancelled_at = now()")
      is :constraint("merger_ends_once")
    expect refusal_of("update world set pending_merger_id = null, merging_into = 1")
      is :constraint("merging_is_pending")
  })
}

test "each of the tests' own rules refuses a write that breaks it" {
  with_server(() => {
    game = add_clash()
    merge(game.quiet, game.busy)
    expect refusal_of("update item set quantity = 4") is :rejected
    expect refusal_of("update item set character_id = {game.ann_elm} where id = {game.axe}")
      is :rejected
    expect refusal_of("update item set storage_world_id = {game.quiet} where id = {game.bow}")
      is :rejected
    expect refusal_of("update game_character set clan_id = null") is :rejected
    expect refusal_of("update base set y = 1") is :rejected
  })
}
