// Worlds. One is open until it's merged into another.
import error
import json { Json }
import sql { Row }
import server/db { Page, Tx }
import server/http { Created, SignedIn }
import server/row
import server/verbs { Verbs }
import ./access { Operator }
import ./api { Added, Name, Paging }
import ./grid { MapSide, MapSize }
import ./turns

pub fn add_routes(edit router: http.Router<Text>) {
  router.read("GET /worlds", list_worlds)
  turns.add_write(edit router, "POST /worlds", create_world)
  turns.add_write(edit router, "PUT /worlds/:id/paused", change_pause)
}

// How many characters one account may have in play in a world.
pub type CharacterLimit = Int where it >= 1

pub data World is Row {
  id: Int,
  name: Text,
  width: MapSide,
  height: MapSide,
  character_limit: CharacterLimit,
  merged_into: Int?,
  is_paused: Bool,
  merging_into: Int?,              // The target of its pending merger, once that's announced.
  pending_merger_id: Int? = none,  // A binding merger that has this as its source or its target.
}

// Players aren't shown a merger that hasn't been announced.
World is Json {
  writes_null = true
  skip pending_merger_id
}

pub fn World.map(self) -> MapSize {
  // The rules for ground get the map from here too, so they wouldn't notice a wrong one.
  claim result.width == @width and result.height == @height

  MapSize { width: @width, height: @height }
}

pub fn World.check_no_pending_merger(self) {
  if @pending_merger_id is not none {
    fail error.conflict("That world has a merger pending.", code: "merger_pending")
  }
}

pub fn find_open(edit tx: Tx, id: Int) -> World {
  world = error.found(tx.find<World>(access.visible_worlds(), id))
  if world.merged_into is not none {
    fail error.conflict("That world has been merged into another.", code: "world_closed")
  }

  world
}

fn list_worlds(_: SignedIn<Text>, paging: Paging) -> Page<World> {
  db.page<World>(access.visible_worlds(), "id", paging.page())
}

data NewWorld is Json {
  name: Name,
  width: MapSide,
  height: MapSide,
  character_limit: CharacterLimit,
}

fn create_world(operator: Operator, edit tx: Tx, new: NewWorld) -> Created<Added> {
  Created(row.required(tx.execute_one<Added>("""
    insert into {access.worlds(operator)} (name, width, height, character_limit)
    values ({new.name}, {new.width}, {new.height}, {new.character_limit}) returning id
    """)))
}

data Pause is Json { is_paused: Bool }

fn change_pause(operator: Operator, edit tx: Tx, id: Int, pause: Pause) {
  world = find_open(edit tx, id)
  tx.save(access.worlds(operator), world, World { ..world, is_paused: pause.is_paused })
}
