// Bases, and the chests and beds in them.
import error
import json { Json }
import sql { Row }
import server/db { Page, Tx }
import server/http { Created }
import server/row
import server/verbs { Verbs }
import ./access { Operator, Viewer }
import ./api { Added, InWorld, Paging }
import ./clans
import ./grid { Offset, Plot }
import ./locks
import ./reserving
import ./turns
import ./worlds

pub fn add_routes(edit router: http.Router<Text>) {
  router.read("GET /bases", list_bases)
  router.query("GET /bases/:id", show_base)
  turns.add_write(edit router, "POST /bases", create_base)
  turns.add_write(edit router, "DELETE /bases/:id", remove_base)
  turns.add_write(edit router, "POST /bases/:id/chests", create_chest)
  turns.add_write(edit router, "POST /bases/:id/beds", create_bed)
}

pub data Base is Json, Row { id: Int, world_id: Int, clan_id: Int, plot: Plot }

fn list_bases(viewer: Viewer, filter: InWorld, paging: Paging) -> Page<Base> {
  var rows = access.visible_bases(viewer)
  if filter.world_id is some(world_id) { rows = rows.where("world_id = {world_id}") }
  db.page<Base>(rows, "id", paging.page())
}

// A chest or a bed, and its cell on the map.
data Fixture is Json, Row { id: Int, x: Int, y: Int }
data FurnishedBase is Json { base: Base, chests: List<Fixture>, beds: List<Fixture> }

fn show_base(viewer: Viewer, edit tx: Tx, id: Int) -> FurnishedBase {
  base = error.found(tx.find<Base>(access.visible_bases(viewer), id))
  chests = tx.all<Fixture>("""
    select id, offset_x + {base.plot.x} as x, offset_y + {base.plot.y} as y
    from {access.visible_chests(viewer)} where base_id = {id} order by id
    """)
  beds = tx.all<Fixture>("""
    select id, offset_x + {base.plot.x} as x, offset_y + {base.plot.y} as y
    from {access.visible_beds(viewer)} where base_id = {id} order by id
    """)
  FurnishedBase { base, chests, beds }
}

data NewBase is Json { clan_id: Int, plot: Plot }

fn create_base(operator: Operator, edit tx: Tx, new: NewBase) -> Created<Added> {
  NewBase { clan_id, plot } = new
  world = worlds.find_open(edit tx, clans.find(edit tx, clan_id).world_id)
  if not plot.is_on(world.map()) {
    fail error.conflict("That plot is off the map.", code: "off_map")
  }

  bases = access.bases(operator)
  on_plot = grid.overlapping(bases.read_only(), plot)
  in_the_way = tx.one<Int>("select id from {on_plot} where world_id = {world.id} limit 1")
  if in_the_way is not none { fail ground_taken() }
  reserving.check_ground(operator, edit tx, world, plot)

  // Only the database's constraint sees a base that's being built at the same moment. Two inserts
  // that overlap would each wait for the other to commit, and Postgres takes a second to break
  // every such deadlock. This doesn't lock the world's row, which a merger or a pause may need.
  locks.wait_for_ground(edit tx, world.id)
  added = tx.execute_one<Added>("""
    insert into {bases} (world_id, clan_id, x, y, width, height)
    values ({world.id}, {clan_id}, {plot.x}, {plot.y}, {plot.width}, {plot.height}) returning id
    """) catch error.Error { cause: :duplicate("bases_never_overlap"), .. } {
    fail ground_taken()
  }

  Created(row.required(added))
}

fn ground_taken() -> error.Error {
  error.conflict("Another base is there.", code: "ground_taken")
}

// Foreign keys delete its chests and beds, and clear the respawn points at those.
fn remove_base(operator: Operator, edit tx: Tx, id: Int) {
  base = error.found(tx.find<Base>(access.bases(operator), id))
  reserving.check_removal(operator, edit tx, worlds.find_open(edit tx, base.world_id), id)

  tx.execute("""
    update {access.items(operator)} set chest_id = null, storage_world_id = {base.world_id}
    where chest_id in (select chest.id from {access.chests(operator)} where chest.base_id = {id})
    """)
  tx.delete(access.bases(operator), base)
}

fn create_chest(operator: Operator, edit tx: Tx, id: Int, offset: Offset) -> Created<Added> {
  check_inside_base(operator, edit tx, id, offset)
  Created(row.required(tx.execute_one<Added>("""
    insert into {access.chests(operator)} (base_id, offset_x, offset_y)
    values ({id}, {offset.offset_x}, {offset.offset_y}) returning id
    """)))
}

fn create_bed(operator: Operator, edit tx: Tx, id: Int, offset: Offset) -> Created<Added> {
  check_inside_base(operator, edit tx, id, offset)
  Created(row.required(tx.execute_one<Added>("""
    insert into {access.beds(operator)} (base_id, offset_x, offset_y)
    values ({id}, {offset.offset_x}, {offset.offset_y}) returning id
    """)))
}

fn check_inside_base(operator: Operator, edit tx: Tx, base_id: Int, offset: Offset) {
  plot = error.found(tx.find<Base>(access.bases(operator), base_id)).plot
  if offset.offset_x >= plot.width or offset.offset_y >= plot.height {
    fail error.conflict("That cell is outside the base.", code: "outside_base")
  }
}
