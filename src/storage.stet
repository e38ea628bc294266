// Players get back what was set aside: items in storage, and characters on the shelf.
import error
import json { Json }
import server/db { Page, Tx }
import server/http { SignedIn }
import server/verbs { Verbs }
import ./access { Belongings }
import ./api { InWorld, Paging }
import ./characters { Character }
import ./items { Item }
import ./turns
import ./worlds

pub fn add_routes(edit router: http.Router<Text>) {
  router.read("GET /storage", list_storage)
  turns.add_write(edit router, "POST /storage/:id/claim", claim_item)
  turns.add_write(edit router, "POST /characters/:id/restore", restore_character)
}

fn list_storage(player: SignedIn<Text>, filter: InWorld, paging: Paging) -> Page<Item> {
  var rows = access.own_items(player).where("storage_world_id is not null")
  if filter.world_id is some(world_id) { rows = rows.where("storage_world_id = {world_id}") }
  db.page<Item>(rows, "id", paging.page())
}

data Recipient is Json { character_id: Int }

fn claim_item(player: SignedIn<Text>, edit tx: Tx, id: Int, recipient: Recipient) {
  item = error.found(tx.find<Item>(access.own_items(player), id))
  own = access.unless_paused(player, edit tx, [recipient.character_id], item.storage_world_id)
  world_id = item.storage_world_id
    else fail error.conflict("That item isn't in storage.", code: "not_in_storage")
  character = find_in_play(player, edit tx, recipient.character_id, world_id)
  tx.save(own.items, item, Item { ..item, character_id: character.id, storage_world_id: none })
}

data Restoration is Json { in_place_of: Int? = none }

// The database refuses this if it would take the account past the world's limit.
fn restore_character(player: SignedIn<Text>, edit tx: Tx, id: Int, restoration: Restoration) {
  character = error.found(tx.find<Character>(access.own_characters(player), id))
  own = access.unless_paused(player, edit tx, [id, restoration.in_place_of else id])
  if not character.is_shelved {
    fail error.conflict("That character isn't shelved.", code: "not_shelved")
  }

  leaving =
    restoration.in_place_of.map(other => find_in_play(player, edit tx, other, character.world_id))
  worlds.find_open(edit tx, character.world_id).check_no_pending_merger()
  if leaving is some(other) { shelve(own, edit tx, other) }
  tx.save(own.characters, character, Character { ..character, is_shelved: false })
}

// As in a merger, they lose their bed, and their inventory goes to storage.
fn shelve(own: Belongings, edit tx: Tx, character: Character) {
  tx.save(own.characters, character, Character { ..character, is_shelved: true, bed_id: none })

  tx.execute("""
    update {own.items}
    set character_id = null, storage_world_id = {character.world_id}
    where character_id = {character.id}
    """)
}

fn find_in_play(player: SignedIn<Text>, edit tx: Tx, id: Int, world_id: Int) -> Character {
  character = error.found(tx.find<Character>(access.own_characters(player), id))
  character.check_in_play()
  if character.world_id != world_id {
    fail error.conflict("That character is in another world.", code: "other_world")
  }

  character
}
