// Reads two worlds, and works out what merging them would change. It writes nothing.
import sql { Row }
import server/db { Tx }
import ./access { Operator }
import ./changes {
  Affected, BaseMove, CharacterRename, ClanRename, Dismantling, Plan, RespawnMove, StoredItem,
}
import ./characters { Character }
import ./grid { Offset, Plot }
import ./names { Holder }
import ./placement { Placement, Site }
import ./precedence { Standing }
import ./shelving { Candidate }
import ./worlds { World }

// The source closes, and the target stays open with its own map and limit.
pub data Pair { source: World, target: World }

fn Pair.ids(self) -> List<Int> { [@source.id, @target.id] }

fn Pair.standing(self, id: Int, world_id: Int, last_active_at: Moment?) -> Standing {
  Standing { last_active_at, is_resident: world_id == @target.id, id }
}

pub fn plan(operator: Operator, edit tx: Tx, pair: Pair) -> Plan {
  everyone = tx.all<Character>(
    "select * from {access.characters(operator)} where world_id = any({pair.ids()}) order by id"
  )
  shelved = shelve(pair, everyone)
  placements = place_bases(operator, edit tx, pair)
  dismantled_bases = placements.filter_map(dismantling_of)
  (moved_respawns, cleared_respawns) =
    follow_beds(read_sleepers(operator, edit tx, pair), placements, shelved)

  Plan {
    transferred: everyone.filter(each => each.world_id == pair.source.id).map(affected),
    renamed_characters: rename_characters(pair, everyone),
    renamed_clans: rename_clans(operator, edit tx, pair),
    stored_items: items_to_store(operator, edit tx, shelved, dismantled_bases),
    shelved,
    moved_bases: placements.filter_map(move_of),
    dismantled_bases,
    moved_respawns,
    cleared_respawns,
  }
}

// ## Characters

fn affected(character: Character) -> Affected {
  Affected { account_id: character.account_id, character_id: character.id }
}

fn shelve(pair: Pair, everyone: [Character]) -> List<Affected> {
  candidates = everyone.filter(each => not each.is_shelved).map(each => Candidate {
    standing: pair.standing(each.id, each.world_id, each.last_active_at),
    account_id: each.account_id,
  })

  shelving.settle(pair.target.character_limit, candidates).shelved
    .map(each => Affected { account_id: each.account_id, character_id: each.standing.id })
    .sorted_by(each => each.character_id)
}

// Returns each name that changes, by its holder's id.
fn new_names(holders: [Holder]) -> Map<Int, Text> {
  renamed = names.settle(holders).filter(naming => naming.name != naming.holder.name)
  Map.of(renamed, naming => (naming.holder.standing.id, naming.name))
}

fn rename_characters(pair: Pair, everyone: [Character]) -> List<CharacterRename> {
  renamed = new_names(everyone.map(each => Holder {
    standing: pair.standing(each.id, each.world_id, each.last_active_at),
    name: each.name,
  }))

  everyone.filter_map(each => {
    to = try renamed.get(each.id)
    CharacterRename { account_id: each.account_id, character_id: each.id, from: each.name, to }
  })
}

// ## Clans and their bases

data ActiveClan is Row { id: Int, world_id: Int, name: Text, last_active_at: Moment? }

fn active_clans(operator: Operator, pair: Pair) -> sql.Rows<ActiveClan> {
  """
    select clan.id, clan.world_id, clan.name, max(member.last_active_at) as last_active_at
    from {access.clans(operator)}
      left join {access.characters(operator)} member on member.clan_id = clan.id
    where clan.world_id = any({pair.ids()}) group by clan.id, clan.world_id, clan.name
    """
}

fn rename_clans(operator: Operator, edit tx: Tx, pair: Pair) -> List<ClanRename> {
  clans = tx.all<ActiveClan>("select * from {active_clans(operator, pair)} active order by id")
  renamed = new_names(clans.map(clan => Holder {
    standing: pair.standing(clan.id, clan.world_id, clan.last_active_at),
    name: clan.name,
  }))

  clans.filter_map(clan => ClanRename {
    clan_id: clan.id,
    from: clan.name,
    to: try renamed.get(clan.id),
  })
}

data ActiveBase is Row { id: Int, world_id: Int, clan_id: Int, plot: Plot, last_active_at: Moment? }

fn place_bases(operator: Operator, edit tx: Tx, pair: Pair) -> List<Placement> {
  bases = tx.all<ActiveBase>("""
    select base.*, active.last_active_at
    from {access.bases(operator)}
      join {active_clans(operator, pair)} active on active.id = base.clan_id
    """)
  sites = bases.map(base => Site {
    standing: pair.standing(base.id, base.world_id, base.last_active_at),
    clan_id: base.clan_id,
    home: base.plot,
  })

  placement.settle(pair.target.map(), sites).sorted_by(each => each.site.standing.id)
}

fn move_of(placed: Placement) -> BaseMove? {
  (site, to) = (placed.site, try placed.plot)
  if to == site.home { return none }
  BaseMove { clan_id: site.clan_id, base_id: site.standing.id, from: site.home, to }
}

fn dismantling_of(placed: Placement) -> Dismantling? {
  Placement { site, plot } = placed
  if plot is not none { return none }
  Dismantling { clan_id: site.clan_id, base_id: site.standing.id, from: site.home }
}

// ## What follows for respawn points and items

// A character who has a bed.
data Sleeper is Row { account_id: Int, character_id: Int, base_id: Int, offset: Offset }

fn read_sleepers(operator: Operator, edit tx: Tx, pair: Pair) -> List<Sleeper> {
  tx.all<Sleeper>("""
    select sleeper.account_id, sleeper.id as character_id, bed.base_id, bed.offset_x, bed.offset_y
    from {access.characters(operator)} sleeper
      join {access.beds(operator)} on bed.id = sleeper.bed_id
    where sleeper.world_id = any({pair.ids()}) order by sleeper.id
    """)
}

// Returns the respawn points that move, and those that are cleared.
fn follow_beds(
  sleepers: [Sleeper],
  placements: [Placement],
  shelved: [Affected],
) -> (List<RespawnMove>, List<Affected>) {
  by_base = Map.of(placements, each => (each.site.standing.id, each))
  shelved_ids = Set.of(shelved.map(each => each.character_id))
  var moved = List<RespawnMove>(), cleared = List<Affected>()
  for sleeper in sleepers {
    Sleeper { account_id, character_id, base_id, offset } = sleeper
    Placement { site, plot } = by_base.get(base_id) else panic("a bed is in its sleeper's world")
    if plot is some(settled) and not shelved_ids.has(character_id) {
      (from, to) = (site.home.cell_at(offset), settled.cell_at(offset))
      if from != to {
        moved.push(RespawnMove { account_id, character_id, from, to })
      }
    } else {
      cleared.push(Affected { account_id, character_id })
    }
  }

  (moved, cleared)
}

fn items_to_store(
  operator: Operator,
  edit tx: Tx,
  shelved: [Affected],
  dismantled: [Dismantling],
) -> List<StoredItem> {
  chest_ids = tx.all<Int>("""
    select id from {access.chests(operator)}
    where base_id = any({dismantled.map(each => each.base_id)})
    """)
  tx.all<StoredItem>("""
    select account_id, id as item_id, kind, quantity from {access.items(operator)}
    where chest_id = any({chest_ids})
      or character_id = any({shelved.map(each => each.character_id)})
    order by id
    """)
}
