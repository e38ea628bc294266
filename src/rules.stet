// What a merger's plan has to be like, in terms of the rows that were read. These are proved of
// deciding.decide, and none of them runs.
import unicode { name_key }
import ./bases { Base }
import ./changes { Affected, CharacterRename, ClanRename, Plan, RespawnMove }
import ./characters { Character }
import ./clans { Clan }
import ./deciding { Sleeper, Survey }
import ./grid { Cell, MapSize, Offset, Plot }
import ./distance { is_as_near }

spec fn is_about(entry: Affected, character: Character) -> Bool {
  entry.character_id == character.id and entry.account_id == character.account_id
}

pub spec fn lists_character(list: [Affected], id: Int) -> Bool {
  any each in list { each.character_id == id }
}

pub spec fn has_decisions_of(plan: Plan, decided: Plan) -> Bool {
  plan.renamed_characters == decided.renamed_characters
    and plan.shelved == decided.shelved
    and plan.renamed_clans == decided.renamed_clans
    and plan.moved_bases == decided.moved_bases
    and plan.dismantled_bases == decided.dismantled_bases
}

pub spec fn transfers_the_source(
  everyone: [Character],
  source_id: Int,
  transferred: [Affected],
) -> Bool {
  every entry: Affected {
    transferred.has(entry)
      == any each in everyone { each.world_id == source_id and is_about(entry, each) }
  }
}

// ## The shelf

// Each account is left with as many in play as it had, or else with exactly the limit.
pub spec fn shelves_just_the_excess(
  everyone: [Character],
  limit: Int,
  shelved: [Affected],
) -> Bool {
  every account_id: Int {
    in_play = everyone.count(each => each.account_id == account_id and not each.is_shelved)
    in_play - shelved.count(each => each.account_id == account_id) == min(in_play, limit)
  }
}

// Whoever is shelved was in play, and their account keeps nobody who was less recently active.
pub spec fn shelves_the_least_active(everyone: [Character], shelved: [Affected]) -> Bool {
  every entry in shelved {
    any loser in everyone {
      is_about(entry, loser)
        and not loser.is_shelved
        and keeps_nobody_behind(loser, everyone, shelved)
    }
  }
}

pub spec fn keeps_nobody_behind(
  loser: Character,
  everyone: [Character],
  shelved: [Affected],
) -> Bool {
  every other in everyone {
    if other.account_id == loser.account_id and other.last_active_at < loser.last_active_at {
      other.is_shelved or lists_character(shelved, other.id)
    }
  }
}

// ## Ground

// Every member counts, whether they're shelved or not.
pub spec fn is_as_active(clan_id: Int, rival_id: Int, everyone: [Character]) -> Bool {
  every rival in everyone {
    if rival.clan_id == some(rival_id) {
      any member in everyone {
        member.clan_id == some(clan_id) and member.last_active_at >= rival.last_active_at
      }
    }
  }
}

// Where a base stands once the plan is carried out, or none if it's dismantled.
pub spec fn plot_after(plan: Plan, base_id: Int, home: Plot) -> Plot? {
  if any gone in plan.dismantled_bases { gone.base_id == base_id } { return none }
  move = plan.moved_bases.first_where(each => each.base_id == base_id) else return home
  move.to
}

spec fn ends_up_on(plan: Plan, base: Base, plot: Plot) -> Bool {
  plot_after(plan, base.id, base.plot) is some(held) and held.overlaps(plot)
}

spec fn stays(plan: Plan, base: Base) -> Bool {
  plot_after(plan, base.id, base.plot) == some(base.plot)
}

// Each entry is about a base of these worlds, and no two of them disagree.
pub spec fn describes_real_bases(bases: [Base], plan: Plan) -> Bool {
  moves_are_real = every move in plan.moved_bases {
    has_base(bases, move.base_id, move.clan_id, move.from)
      and plot_after(plan, move.base_id, move.from) == some(move.to)
  }

  moves_are_real and every gone in plan.dismantled_bases {
    has_base(bases, gone.base_id, gone.clan_id, gone.from)
  }
}

spec fn has_base(bases: [Base], id: Int, clan_id: Int, plot: Plot) -> Bool {
  any base in bases {
    base.id == id and base.clan_id == clan_id and base.plot == plot
  }
}

// Each base that's left is on the map at its full size, and no other overlaps it.
pub spec fn keeps_bases_apart(bases: [Base], map: MapSize, plan: Plan) -> Bool {
  every base in bases {
    if plot_after(plan, base.id, base.plot) is some(plot) {
      plot.is_on(map)
        and plot.has_size_of(base.plot)
        and every other in bases { other.id == base.id or not ends_up_on(plan, other, plot) }
    }
  }
}

spec fn could_stand_on(base: Base, plot: Plot, map: MapSize) -> Bool {
  plot.is_on(map) and plot.has_size_of(base.plot)
}

spec fn is_lost_to_the_as_active(survey: Survey, plan: Plan, base: Base, plot: Plot) -> Bool {
  any winner in survey.bases {
    winner.id != base.id
      and ends_up_on(plan, winner, plot)
      and is_as_active(winner.clan_id, base.clan_id, survey.characters)
  }
}

// A base on the map only gives way to one that ends up there, and whose clan was active as
// recently.
pub spec fn leaves_ground_to_the_more_active(survey: Survey, map: MapSize, plan: Plan) -> Bool {
  every base in survey.bases {
    if base.plot.is_on(map) and not stays(plan, base) {
      is_lost_to_the_as_active(survey, plan, base, base.plot)
    }
  }
}

// Wherever a dismantled base could have gone, a clan that was active as recently ends up.
pub spec fn dismantles_none_for_the_less_active(survey: Survey, map: MapSize, plan: Plan) -> Bool {
  every base in survey.bases {
    every plot: Plot {
      if plot_after(plan, base.id, base.plot) is none and could_stand_on(base, plot, map) {
        is_lost_to_the_as_active(survey, plan, base, plot)
      }
    }
  }
}

// A clan that was active as recently ends up on the plot, or one that was no more so had built
// there.
pub spec fn is_in_use(survey: Survey, plan: Plan, base: Base, plot: Plot) -> Bool {
  is_lost_to_the_as_active(survey, plan, base, plot) or any other in survey.bases {
    other.id != base.id
      and other.plot.overlaps(plot)
      and is_as_active(base.clan_id, other.clan_id, survey.characters)
  }
}

// Any ground that's nearer than where a base ends up is in use.
pub spec fn moves_bases_to_the_nearest_ground(survey: Survey, map: MapSize, plan: Plan) -> Bool {
  every base in survey.bases {
    every plot: Plot {
      if not stays(plan, base) and could_stand_on(base, plot, map) {
        is_as_near(plot_after(plan, base.id, base.plot), plot, base.plot)
          or is_in_use(survey, plan, base, plot)
      }
    }
  }
}

// A move displaces nobody, unless the merger runs out of free ground.
pub spec fn takes_free_ground_first(survey: Survey, map: MapSize, plan: Plan) -> Bool {
  runs_out_of_free_ground(survey, map, plan)
    or (gives_way_only_to_those_that_stay(survey, map, plan)
      and only_goes_around_what_is_left(survey, map, plan))
}

pub spec fn runs_out_of_free_ground(survey: Survey, map: MapSize, plan: Plan) -> Bool {
  any base in survey.bases {
    not stays(plan, base) and every plot: Plot {
      if could_stand_on(base, plot, map) { is_in_use(survey, plan, base, plot) }
    }
  }
}

pub spec fn gives_way_only_to_those_that_stay(survey: Survey, map: MapSize, plan: Plan) -> Bool {
  every base in survey.bases {
    if base.plot.is_on(map) and not stays(plan, base) {
      any winner in survey.bases {
        stays(plan, winner)
          and winner.plot.overlaps(base.plot)
          and is_as_active(winner.clan_id, base.clan_id, survey.characters)
      }
    }
  }
}

// Any nearer ground is held by a base that stays, or whose clan was active as recently.
pub spec fn only_goes_around_what_is_left(survey: Survey, map: MapSize, plan: Plan) -> Bool {
  every base in survey.bases {
    every plot: Plot {
      if not stays(plan, base) and could_stand_on(base, plot, map) {
        is_as_near(plot_after(plan, base.id, base.plot), plot, base.plot)
          or any other in survey.bases {
            other.id != base.id
              and ends_up_on(plan, other, plot)
              and (stays(plan, other)
                or is_as_active(other.clan_id, base.clan_id, survey.characters))
          }
      }
    }
  }
}

// ## Respawn points

// A respawn point is cleared if its character is shelved or its bed's base is dismantled, and not
// otherwise. Any other is shown to move exactly as its bed does.
pub spec fn has_respawns_follow_beds(survey: Survey, plan: Plan) -> Bool {
  every sleeper in survey.sleepers {
    every base in survey.bases {
      if base.id == sleeper.base_id {
        follows_bed(
          sleeper,
          base.plot,
          plot_after(plan, base.id, base.plot),
          plan.shelved,
          plan.moved_respawns,
          plan.cleared_respawns,
        )
      }
    }
  }
}

// The bed's base goes from `home` to `settled`.
pub spec fn follows_bed(
  sleeper: Sleeper,
  home: Plot,
  settled: Plot?,
  shelved: [Affected],
  moved: [RespawnMove],
  cleared: [Affected],
) -> Bool {
  Sleeper { account_id, character_id, offset, .. } = sleeper
  is_moved = any move in moved { move.character_id == character_id }
  if settled is some(plot) and not lists_character(shelved, character_id) {
    not lists_character(cleared, character_id)
      and is_moved == (plot.x != home.x or plot.y != home.y)
      and every move in moved {
        if move.character_id == character_id {
          move.account_id == account_id
            and is_at(move.from, home, offset)
            and is_at(move.to, plot, offset)
        }
      }
  } else {
    lists_character(cleared, character_id) and not is_moved
  }
}

spec fn is_at(cell: Cell, plot: Plot, offset: Offset) -> Bool {
  cell.x == plot.x + offset.offset_x and cell.y == plot.y + offset.offset_y
}

// ## Names

pub spec fn new_character_name(renames: [CharacterRename], id: Int) -> Text? {
  renames.first_where(each => each.character_id == id)?.to
}

pub spec fn new_clan_name(renames: [ClanRename], id: Int) -> Text? {
  renames.first_where(each => each.clan_id == id)?.to
}

// The names all end up different, and one is only lost to somebody who keeps it and was active as
// recently.
pub spec fn settles_character_names(everyone: [Character], renames: [CharacterRename]) -> Bool {
  every one in everyone {
    ours = new_character_name(renames, one.id)
    is_unique = every other in everyone {
      theirs = new_character_name(renames, other.id)
      other.id == one.id or name_key(theirs else other.name) != name_key(ours else one.name)
    }

    is_unique
      and (ours is none or any winner in everyone {
        new_character_name(renames, winner.id) is none
          and name_key(winner.name) == name_key(one.name)
          and winner.last_active_at >= one.last_active_at
      })
  }
}

// The same goes for clans.
pub spec fn settles_clan_names(
  clans: [Clan],
  everyone: [Character],
  renames: [ClanRename],
) -> Bool {
  every one in clans {
    ours = new_clan_name(renames, one.id)
    is_unique = every other in clans {
      theirs = new_clan_name(renames, other.id)
      other.id == one.id or name_key(theirs else other.name) != name_key(ours else one.name)
    }

    is_unique
      and (ours is none or any winner in clans {
        new_clan_name(renames, winner.id) is none
          and name_key(winner.name) == name_key(one.name)
          and is_as_active(winner.id, one.id, everyone)
      })
  }
}
