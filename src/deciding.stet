// Decides what merging two worlds would change, from what's in them.
part proofs/deciding

import sql { Row }
import unicode { name_key }
import ./bases { Base }
import ./changes { Affected, BaseMove, CharacterRename, ClanRename, Dismantling, Plan, RespawnMove }
import ./characters { Character }
import ./clans { Clan }
import ./grid { MapSize, Offset, Plot }
import ./names { Holder }
import ./placement { Placement, Site }
import ./precedence { Standing }
import ./rules
import ./shelving { Candidate }
import ./worlds { World }

// The source closes, and the target stays open with its own map and limit.
pub data Pair { source: World, target: World }

pub fn Pair.ids(self) -> List<Int> { [@source.id, @target.id] }

fn Pair.standing(self, id: Int, world_id: Int, last_active_at: Moment?) -> Standing {
  Standing { last_active_at, is_resident: world_id == @target.id, id }
}

// A character who has a bed.
pub data Sleeper is Row { account_id: Int, character_id: Int, base_id: Int, offset: Offset }

// What's in the two worlds, apart from their items. Each list is in order of id.
pub data Survey {
  characters: List<Character>,
  clans: List<Clan>,
  bases: List<Base>,
  sleepers: List<Sleeper>,
}

// The tables' primary keys see to this.
spec fn Survey.has_distinct_ids(self) -> Bool {
  @characters.all_distinct(each => each.id)
    and @clans.all_distinct(each => each.id)
    and @bases.all_distinct(each => each.id)
    and @sleepers.all_distinct(each => each.character_id)
}

// There are too many items to read them all, so `stored_items` is left for the caller to look up.
pub fn decide(pair: Pair, survey: Survey) -> Plan {
  claim rules.shelves_just_the_excess(
    survey.characters, pair.target.character_limit, result.shelved,
  )
  claim rules.shelves_the_least_active(survey.characters, result.shelved)
  claim if survey.has_distinct_ids() { result.shelved.all_distinct(each => each.character_id) }

  claim if survey.has_distinct_ids() {
    rules.describes_real_bases(survey.bases, result)
      and rules.keeps_bases_apart(survey.bases, pair.target.map(), result)
      and rules.leaves_ground_to_the_more_active(survey, pair.target.map(), result)
      and rules.moves_bases_to_the_nearest_ground(survey, pair.target.map(), result)
      and rules.takes_free_ground_first(survey, pair.target.map(), result)
  }

  claim if survey.has_distinct_ids() {
    rules.dismantles_none_for_the_less_active(survey, pair.target.map(), result)
  }

  claim if survey.has_distinct_ids() { rules.has_respawns_follow_beds(survey, result) }
  claim if survey.has_distinct_ids() {
    rules.settles_character_names(survey.characters, result.renamed_characters)
      and rules.settles_clan_names(survey.clans, survey.characters, result.renamed_clans)
  }

  everyone = survey.characters
  activity = activity_by_clan(everyone)
  placements = place_bases(pair, survey.bases, activity)
  decided = Plan {
    renamed_characters: rename_characters(pair, everyone),
    shelved: shelve(pair, everyone),
    renamed_clans: rename_clans(pair, survey.clans, activity),
    moved_bases: placements.filter_map(move_of).sorted_by(each => each.base_id),
    dismantled_bases: placements.filter_map(dismantling_of).sorted_by(each => each.base_id),
  }

  plan = follow(pair, survey, decided)
  proof if survey.has_distinct_ids() {
    ground_rules_hold(survey, pair.target.map(), activity, placements, plan)
  }

  plan
}

// Adds the transfers and the respawn points that follow from a plan's decisions. Those may have
// been made from an earlier survey.
pub fn follow(pair: Pair, survey: Survey, decided: Plan) -> Plan {
  claim rules.has_decisions_of(result, decided)
  claim rules.transfers_the_source(survey.characters, pair.source.id, result.transferred)
  claim if survey.has_distinct_ids() { rules.has_respawns_follow_beds(survey, result) }

  transferred = survey.characters.filter(each => each.world_id == pair.source.id).map(affected)
  (moved_respawns, cleared_respawns) =
    follow_beds(survey.sleepers, fates(survey.bases, decided), decided.shelved)
  Plan { ..decided, transferred, moved_respawns, cleared_respawns }
}

// ## Characters

fn affected(character: Character) -> Affected {
  Affected { account_id: character.account_id, character_id: character.id }
}

fn Pair.candidate(self, character: Character) -> Candidate {
  standing = @standing(character.id, character.world_id, character.last_active_at)
  Candidate { standing, account_id: character.account_id }
}

fn shelve(pair: Pair, everyone: [Character]) -> List<Affected> {
  claim rules.shelves_just_the_excess(everyone, pair.target.character_limit, result)
  claim rules.shelves_the_least_active(everyone, result)
  claim if everyone.all_distinct(each => each.id) { result.all_distinct(each => each.character_id) }

  limit = pair.target.character_limit
  candidates = everyone.filter(each => not each.is_shelved).map(each => pair.candidate(each))
  roster = shelving.settle(limit, candidates)
  shelved = roster.shelved
    .map(each => Affected { account_id: each.account_id, character_id: each.standing.id })
    .sorted_by(each => each.character_id)

  prove every id: Int {
    in_play = everyone.count(each => each.account_id == id and not each.is_shelved)
    in_play - shelved.count(each => each.account_id == id) == min(in_play, limit)
  } by {
    spec lost = roster.shelved.count(each => each.account_id == id)
    prove shelved.count(each => each.account_id == id) == lost
    prove candidates.count(each => each.account_id == id)
      == everyone.count(each => each.account_id == id and not each.is_shelved)
  }

  prove every each in everyone { each.is_shelved or candidates.has(pair.candidate(each)) }
  prove every each in roster.shelved {
    candidates.has(each) and rules.lists_character(shelved, each.standing.id)
  }

  prove every loser in everyone {
    if roster.shelved.has(pair.candidate(loser)) {
      rules.keeps_nobody_behind(loser, everyone, shelved)
    }
  }

  prove every each in candidates {
    any loser in everyone { not loser.is_shelved and pair.candidate(loser) == each }
  }

  prove if everyone.all_distinct(each => each.id) {
    shelved.all_distinct(each => each.character_id)
  } by {
    prove candidates.all_distinct(each => each.standing.id)
    prove (roster.in_play + roster.shelved).all_distinct(each => each.standing.id)
    prove every i, each in roster.shelved {
      (roster.in_play + roster.shelved)[roster.in_play.size + i] == each
    }

    prove roster.shelved.all_distinct(each => each.standing.id)
  }

  shelved
}

// Returns each name that changes, by its holder's id.
fn new_names(holders: [Holder]) -> Map<Int, Text> {
  claim if holders.all_distinct(each => each.standing.id) { settles_names(holders, result) }

  namings = names.settle(holders)
  renamed = namings.filter(naming => naming.name != naming.holder.name)
  by_id = Map.of(renamed, naming => (naming.holder.standing.id, naming.name))
  prove if holders.all_distinct(each => each.standing.id) { settles_names(holders, by_id) } by {
    prove namings.all_distinct(each => each.holder.standing.id)
    prove every naming in namings {
      if naming.name == naming.holder.name {
        by_id.get(naming.holder.standing.id) is none
      } else {
        by_id.get(naming.holder.standing.id) == some(naming.name)
      }
    }

    prove every holder in holders {
      any naming in namings { naming.holder == holder }
    }

    prove every naming in namings { holders.has(naming.holder) }
  }

  by_id
}

fn rename_characters(pair: Pair, everyone: [Character]) -> List<CharacterRename> {
  claim if everyone.all_distinct(each => each.id) {
    rules.settles_character_names(everyone, result)
  }

  holders = everyone.map(each => Holder {
    standing: pair.standing(each.id, each.world_id, each.last_active_at),
    name: each.name,
  })

  renamed = new_names(holders)
  renames = everyone.filter_map(each => {
    to = try renamed.get(each.id)
    CharacterRename { account_id: each.account_id, character_id: each.id, from: each.name, to }
  })

  prove every each in everyone {
    rules.new_character_name(renames, each.id) == renamed.get(each.id)
  }

  prove if everyone.all_distinct(each => each.id) { settles_names(holders, renamed) }
  renames
}

// ## Clans and their bases

// A clan that has no members is left out.
fn activity_by_clan(everyone: [Character]) -> Map<Int, Moment> {
  claim is_latest_activity(result, everyone)

  var latest = Map<Int, Moment>()
  for member in everyone {
    clan_id = member.clan_id else continue
    if latest.get(clan_id) is some(known) and known >= member.last_active_at { continue }
    latest[clan_id] = member.last_active_at
  }

  latest
}

fn rename_clans(pair: Pair, clans: [Clan], activity: Map<Int, Moment>) -> List<ClanRename> {
  claim every everyone: List<Character> {
    if clans.all_distinct(clan => clan.id) and is_latest_activity(activity, everyone) {
      rules.settles_clan_names(clans, everyone, result)
    }
  }

  holders = clans.map(clan => Holder {
    standing: pair.standing(clan.id, clan.world_id, activity.get(clan.id)),
    name: clan.name,
  })

  renamed = new_names(holders)
  renames = clans.filter_map(clan => ClanRename {
    clan_id: clan.id,
    from: clan.name,
    to: try renamed.get(clan.id),
  })

  prove every each in renames { renamed.get(each.clan_id) == some(each.to) }
  prove every clan in clans {
    rules.new_clan_name(renames, clan.id) == renamed.get(clan.id)
  }

  prove if clans.all_distinct(each => each.id) { settles_names(holders, renamed) }
  renames
}

fn place_bases(pair: Pair, bases: [Base], activity: Map<Int, Moment>) -> List<Placement> {
  claim placement.is_settlement(result, pair.target.map())
  claim if bases.all_distinct(base => base.id) { places_each_once(result, bases, activity) }

  sites = bases.map(base => Site {
    standing: pair.standing(base.id, base.world_id, activity.get(base.clan_id)),
    clan_id: base.clan_id,
    home: base.plot,
  })

  placement.settle(pair.target.map(), sites)
}

fn move_of(placed: Placement) -> BaseMove? {
  (site, to) = (placed.site, try placed.plot)
  if to == site.home { return none }
  BaseMove { clan_id: site.clan_id, base_id: site.standing.id, from: site.home, to }
}

fn dismantling_of(placed: Placement) -> Dismantling? {
  Placement { site, plot } = placed
  if plot is not none { return none }
  Dismantling { clan_id: site.clan_id, base_id: site.standing.id, from: site.home }
}

// ## Respawn points

// `plot` is where the base ends up, or none if it's dismantled.
data Fate { base_id: Int, home: Plot, plot: Plot? }

fn fates(bases: [Base], plan: Plan) -> List<Fate> {
  claim result.size == bases.size
  claim every at, base in bases {
    result[at] == Fate {
      base_id: base.id,
      home: base.plot,
      plot: rules.plot_after(plan, base.id, base.plot),
    }
  }

  moves = destinations(plan.moved_bases)
  dismantled = Set.of(plan.dismantled_bases.map(each => each.base_id))
  bases.map(base => Fate {
    base_id: base.id,
    home: base.plot,
    plot: if dismantled.has(base.id) { none } else { some(moves.get(base.id) else base.plot) },
  })
}

// By base. As in the rules, its first move would count if it had several.
fn destinations(moves: [BaseMove]) -> Map<Int, Plot> {
  claim every id: Int {
    result.get(id) == moves.first_where(each => each.base_id == id)?.to
  }

  var by_base = Map<Int, Plot>()
  for move in moves {
    if not by_base.has(move.base_id) { by_base[move.base_id] = move.to }
  }

  by_base
}

// Returns the respawn points that move, and those that are cleared.
fn follow_beds(
  sleepers: [Sleeper],
  bases: [Fate],
  shelved: [Affected],
) -> (List<RespawnMove>, List<Affected>) {
  claim if bases.all_distinct(each => each.base_id)
      and sleepers.all_distinct(each => each.character_id) {
    all_follow_beds(sleepers, bases, shelved, result.0, result.1)
  }

  by_base = Map.of(bases, each => (each.base_id, each))
  shelved_ids = Set.of(shelved.map(each => each.character_id))
  var moved = List<RespawnMove>(), cleared = List<Affected>()
  for at, sleeper in sleepers {
    invariant every move in moved {
      any done in sleepers[..at] { done.character_id == move.character_id }
    }

    invariant every entry in cleared {
      any done in sleepers[..at] { done.character_id == entry.character_id }
    }

    invariant if bases.all_distinct(each => each.base_id)
        and sleepers.all_distinct(each => each.character_id) {
      all_follow_beds(sleepers[..at], bases, shelved, moved, cleared)
    }

    Sleeper { account_id, character_id, base_id, offset } = sleeper
    Fate { home, plot, .. } = by_base.get(base_id) else panic("a bed is in its sleeper's world")
    if plot is some(settled) and not shelved_ids.has(character_id) {
      (from, to) = (home.cell_at(offset), settled.cell_at(offset))
      if from != to {
        moved.push(RespawnMove { account_id, character_id, from, to })
      }
    } else {
      cleared.push(Affected { account_id, character_id })
    }
  }

  (moved, cleared)
}
