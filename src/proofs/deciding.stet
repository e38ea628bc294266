// These lemmas carry what's proved of placements and names over to a plan, whose lists go by id.
part of deciding

spec fn is_latest_activity(activity: Map<Int, Moment>, everyone: [Character]) -> Bool {
  (every member in everyone {
    if member.clan_id is some(id) {
      activity.get(id) is some(latest) and latest >= member.last_active_at
    }
  })
    and every id: Int {
      if activity.get(id) is some(latest) {
        any member in everyone {
          member.clan_id == some(id) and member.last_active_at == latest
        }
      }
    }
}

spec fn is_site_of(site: Site, base: Base, activity: Map<Int, Moment>) -> Bool {
  site.standing.id == base.id
    and site.standing.last_active_at == activity.get(base.clan_id)
    and site.clan_id == base.clan_id
    and site.home == base.plot
}

spec fn places_each_once(
  placements: [Placement],
  bases: [Base],
  activity: Map<Int, Moment>,
) -> Bool {
  placements.all_distinct(placed => placed.site.standing.id)
    and (every base in bases {
      any placed in placements { is_site_of(placed.site, base, activity) }
    })
    and every placed in placements {
      any base in bases { is_site_of(placed.site, base, activity) }
    }
}

spec fn reports(plan: Plan, placements: [Placement]) -> Bool {
  is_permutation(plan.moved_bases, placements.filter_map(move_of))
    and is_permutation(plan.dismantled_bases, placements.filter_map(dismantling_of))
}

spec fn carries_out(plan: Plan, placements: [Placement]) -> Bool {
  every placed in placements {
    rules.plot_after(plan, placed.site.standing.id, placed.site.home) == placed.plot
  }
}

proof fn reported_placements_are_carried_out(plan: Plan, placements: [Placement]) {
  require reports(plan, placements), placements.all_distinct(placed => placed.site.standing.id)
  claim carries_out(plan, placements)
}

proof fn ground_rules_hold(
  survey: Survey,
  map: MapSize,
  activity: Map<Int, Moment>,
  placements: [Placement],
  plan: Plan,
) {
  require is_latest_activity(activity, survey.characters)
  require places_each_once(placements, survey.bases, activity)
  require placement.is_settlement(placements, map), reports(plan, placements)
  claim rules.describes_real_bases(survey.bases, plan)
  claim rules.keeps_bases_apart(survey.bases, map, plan)
  claim rules.leaves_ground_to_the_more_active(survey, map, plan)
  claim rules.dismantles_none_for_the_less_active(survey, map, plan)
  claim rules.moves_bases_to_the_nearest_ground(survey, map, plan)
  claim rules.takes_free_ground_first(survey, map, plan)

  reported_placements_are_carried_out(plan, placements)
  losses_are_fair(survey, map, activity, placements, plan)
  moves_are_short(survey, map, activity, placements, plan)
}

proof fn losses_are_fair(
  survey: Survey,
  map: MapSize,
  activity: Map<Int, Moment>,
  placements: [Placement],
  plan: Plan,
) {
  require places_each_once(placements, survey.bases, activity), carries_out(plan, placements)
  require placement.is_settlement(placements, map),
    agrees_on_activity(placements, survey.characters)
  claim rules.leaves_ground_to_the_more_active(survey, map, plan)
  claim rules.dismantles_none_for_the_less_active(survey, map, plan)
}

proof fn moves_are_short(
  survey: Survey,
  map: MapSize,
  activity: Map<Int, Moment>,
  placements: [Placement],
  plan: Plan,
) {
  require places_each_once(placements, survey.bases, activity), carries_out(plan, placements)
  require placement.is_settlement(placements, map),
    agrees_on_activity(placements, survey.characters)
  claim rules.moves_bases_to_the_nearest_ground(survey, map, plan)
  claim rules.takes_free_ground_first(survey, map, plan)

  used_ground_is_in_use(survey, activity, placements, plan)
  if placement.displaces_nobody(placements, map) {
    prove rules.gives_way_only_to_those_that_stay(survey, map, plan)
    prove rules.only_goes_around_what_is_left(survey, map, plan)
  } else {
    prove rules.runs_out_of_free_ground(survey, map, plan)
  }
}

spec fn agrees_on_activity(placements: [Placement], everyone: [Character]) -> Bool {
  every ours in placements {
    every theirs in placements {
      if ours.site.standing.is_as_recent_as(theirs.site.standing) {
        rules.is_as_active(ours.site.clan_id, theirs.site.clan_id, everyone)
      }
    }
  }
}

proof fn used_ground_is_in_use(
  survey: Survey,
  activity: Map<Int, Moment>,
  placements: [Placement],
  plan: Plan,
) {
  require places_each_once(placements, survey.bases, activity), carries_out(plan, placements)
  require placement.are_ranked(placements), agrees_on_activity(placements, survey.characters)
  claim every at, placed in placements {
    every base in survey.bases {
      every plot: Plot {
        if is_site_of(placed.site, base, activity) and placement.is_in_use(placements, at, plot) {
          rules.is_in_use(survey, plan, base, plot)
        }
      }
    }
  }
}

spec fn all_follow_beds(
  sleepers: [Sleeper],
  bases: [Fate],
  shelved: [Affected],
  moved: [RespawnMove],
  cleared: [Affected],
) -> Bool {
  every sleeper in sleepers {
    every base in bases {
      if base.base_id == sleeper.base_id {
        rules.follows_bed(sleeper, base.home, base.plot, shelved, moved, cleared)
      }
    }
  }
}

spec fn settles_names(holders: [Holder], renamed: Map<Int, Text>) -> Bool {
  every one in holders {
    ours = renamed.get(one.standing.id)
    is_unique = every other in holders {
      theirs = renamed.get(other.standing.id)
      other.standing.id == one.standing.id
        or name_key(theirs else other.name) != name_key(ours else one.name)
    }

    is_unique
      and (ours is none or any winner in holders {
        renamed.get(winner.standing.id) is none
          and name_key(winner.name) == name_key(one.name)
          and winner.standing.is_as_recent_as(one.standing)
      })
  }
}
