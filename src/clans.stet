// Clans, which have characters as members and own the bases.
import error
import json { Json }
import sql { Row }
import unicode
import server/db { Page, Tx }
import server/http { Created, SignedIn }
import server/verbs { Verbs }
import ./access { Operator }
import ./api { Added, InWorld, Name, Paging }
import ./reserving
import ./turns
import ./worlds

pub fn add_routes(edit router: http.Router<Text>) {
  router.read("GET /clans", list_clans)
  turns.add_write(edit router, "POST /clans", create_clan)
}

pub data Clan is Json, Row { id: Int, world_id: Int, name: Text }

fn list_clans(_: SignedIn<Text>, filter: InWorld, paging: Paging) -> Page<Clan> {
  var rows = access.visible_clans()
  if filter.world_id is some(world_id) { rows = rows.where("world_id = {world_id}") }
  db.page<Clan>(rows, "id", paging.page())
}

data NewClan is Json { world_id: Int, name: Name }

fn create_clan(operator: Operator, edit tx: Tx, new: NewClan) -> Created<Added> {
  world = worlds.find_open(edit tx, new.world_id)
  reserving.check_name(edit tx, world.pending_merger_id, :clan, new.name)
  added = tx.execute_one<Added>("""
    insert into {access.clans(operator)} (world_id, name, name_key)
    values ({world.id}, {new.name}, {unicode.name_key(new.name)})
    on conflict (world_id, name_key) do nothing returning id
    """)
  Created(added else fail api.name_taken())
}

pub fn find(edit tx: Tx, id: Int) -> Clan { error.found(tx.find<Clan>(access.visible_clans(), id)) }
