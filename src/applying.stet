// Writes a merger's plan to the two worlds, in the caller's transaction.
import unicode
import server/db { Tx }
import ./access { Operator }
import ./changes { Plan }
import ./deciding { Pair }

pub fn apply(operator: Operator, edit tx: Tx, pair: Pair, plan: Plan) {
  // The plan's items are stored, and that's done before any chest goes with its base.
  claim if succeeds { store_items(pair: pair, plan: plan) returned _ }
  claim before change_bases(_, _, changed) { store_items(plan: changed) returned _ }

  store_items(operator, edit tx, pair, plan)
  change_characters(operator, edit tx, plan)
  rename_clans(operator, edit tx, plan)
  change_bases(operator, edit tx, plan)
  close_source(operator, edit tx, pair)
}

fn store_items(operator: Operator, edit tx: Tx, pair: Pair, plan: Plan) {
  tx.execute("""
    update {access.items(operator)}
    set chest_id = null, character_id = null, storage_world_id = {pair.target.id}
    where id = any({plan.stored_items.map(each => each.item_id)})
    """)
}

fn change_characters(operator: Operator, edit tx: Tx, plan: Plan) {
  characters = access.characters(operator)
  cleared = plan.cleared_respawns.map(each => each.character_id)
  shelved = plan.shelved.map(each => each.character_id)
  tx.execute("update {characters} set bed_id = null where id = any({cleared})")
  tx.execute("update {characters} set is_shelved = true where id = any({shelved})")
  for rename in plan.renamed_characters {
    tx.execute("""
      update {characters} set name = {rename.to}, name_key = {unicode.name_key(rename.to)}
      where id = {rename.character_id}
      """)
  }
}

fn rename_clans(operator: Operator, edit tx: Tx, plan: Plan) {
  for rename in plan.renamed_clans {
    tx.execute("""
      update {access.clans(operator)}
      set name = {rename.to}, name_key = {unicode.name_key(rename.to)} where id = {rename.clan_id}
      """)
  }
}

fn change_bases(operator: Operator, edit tx: Tx, plan: Plan) {
  bases = access.bases(operator)
  dismantled = plan.dismantled_bases.map(each => each.base_id)
  tx.execute("delete from {bases} where id = any({dismantled})")

  // A base may move onto ground that another has yet to leave.
  tx.execute("set constraints bases_never_overlap deferred")
  for move in plan.moved_bases {
    tx.execute("update {bases} set x = {move.to.x}, y = {move.to.y} where id = {move.base_id}")
  }
}

// Nothing clashes any more, so all that's in the source can go over as it is.
fn close_source(operator: Operator, edit tx: Tx, pair: Pair) {
  (from, to) = (pair.source.id, pair.target.id)
  tx.execute("update {access.clans(operator)} set world_id = {to} where world_id = {from}")
  tx.execute("update {access.characters(operator)} set world_id = {to} where world_id = {from}")
  tx.execute("update {access.bases(operator)} set world_id = {to} where world_id = {from}")
  tx.execute(
    "update {access.items(operator)} set storage_world_id = {to} where storage_world_id = {from}"
  )
  tx.execute("update {access.worlds(operator)} set merged_into = {to} where id = {from}")
}
