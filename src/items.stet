// Items. Each is one row, which belongs to an account for good and is never deleted. Only its place
// changes, and the database makes sure that it has exactly one.
import error
import json { Json }
import sql { Row }
import server/db { Page, Tx }
import server/http { Created }
import server/row
import server/verbs { Verbs }
import ./access { Operator, Viewer }
import ./api { Added, Name, Paging }
import ./characters
import ./turns

pub fn add_routes(edit router: http.Router<Text>) {
  router.read("GET /items", list_items)
  turns.add_write(edit router, "POST /characters/:id/items", create_item)
}

pub data Item is Json, Row {
  id: Int,
  account_id: Int,
  kind: Text,
  quantity: Int,
  chest_id: Int?,
  character_id: Int?,
  storage_world_id: Int?,
}

data Filter is http.Query { chest_id: Int? = none, character_id: Int? = none }

fn list_items(viewer: Viewer, filter: Filter, paging: Paging) -> Page<Item> {
  var rows = access.visible_items(viewer)
  if filter.chest_id is some(id) { rows = rows.where("chest_id = {id}") }
  if filter.character_id is some(id) { rows = rows.where("character_id = {id}") }
  db.page<Item>(rows, "id", paging.page())
}

type Quantity = Int where it >= 1
data NewItem is Json { kind: Name, quantity: Quantity = 1, chest_id: Int? = none }

// The character's account owns the item, which goes in their inventory unless a chest is named.
fn create_item(operator: Operator, edit tx: Tx, id: Int, new: NewItem) -> Created<Added> {
  character = characters.find(operator, edit tx, id)
  character.check_in_play()
  if new.chest_id is some(chest_id) {
    character.check_member_of(error.found(tx.one<Int>("""
      select base.clan_id
      from {access.chests(operator)} join {access.bases(operator)} on base.id = chest.base_id
      where chest.id = {chest_id}
      """)))
  }

  carrier: Int? = if new.chest_id is none { character.id } else { none }
  Created(row.required(tx.execute_one<Added>("""
    insert into {access.items(operator)} (account_id, kind, quantity, chest_id, character_id)
    values ({character.account_id}, {new.kind}, {new.quantity}, {new.chest_id}, {carrier})
    returning id
    """)))
}
