// Respawn points. A character only stores which bed is theirs, and the point is worked out from the
// bed's base when it's read, so it can't be left behind. Deleting a bed clears it, by a foreign
// key.
import error
import json { Json }
import server/db { Tx }
import server/http
import server/verbs { Verbs }
import ./access { Operator, Viewer }
import ./characters { Character }
import ./grid { Cell }
import ./turns

pub fn add_routes(edit router: http.Router<Text>) {
  router.query("GET /characters/:id/respawn", show_respawn)
  turns.add_write(edit router, "PUT /characters/:id/respawn", set_respawn)
  turns.add_write(edit router, "DELETE /beds/:id", remove_bed)
}

data Respawn { world_id: Int, point: Cell? }
Respawn is Json { writes_null = true }

fn show_respawn(viewer: Viewer, edit tx: Tx, id: Int) -> Respawn {
  character = error.found(tx.find<Character>(access.visible_characters(viewer), id))
  point = tx.one<Cell>("""
    select base.x + bed.offset_x as x, base.y + bed.offset_y as y
    from {access.visible_beds(viewer)} join {access.visible_bases(viewer)} on base.id = bed.base_id
    where bed.id = {character.bed_id}
    """)
  Respawn { world_id: character.world_id, point }
}

data ChosenBed is Json { bed_id: Int?? }

fn set_respawn(operator: Operator, edit tx: Tx, id: Int, chosen: ChosenBed) {
  bed_id = error.check_field("bed_id", chosen.bed_id, "is needed, but may be null")
  character = characters.find(operator, edit tx, id)
  if bed_id is some(bed) {
    character.check_in_play()

    // Removing a base locks its beds and then their sleepers, so the other order could deadlock.
    character.check_member_of(error.found(tx.one<Int>("""
      select base.clan_id
      from {access.beds(operator)} join {access.bases(operator)} on base.id = bed.base_id
      where bed.id = {bed} for key share of bed
      """)))
  }

  tx.save(access.characters(operator), character, Character { ..character, bed_id })
}

fn remove_bed(operator: Operator, edit tx: Tx, id: Int) {
  tx.must_change("delete from {access.beds(operator)} where id = {id}")
}
