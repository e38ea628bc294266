// Decides where each base of two worlds stands on one map.
import ./grid { MapSize, Plot }
import ./ground { Ground }
import ./precedence { Standing }

// A base, where it stands now. Its standing has its own id, and its clan's activity.
pub data Site { standing: Standing, clan_id: Int, home: Plot }

// `plot` is none if the map has no room for the base.
pub data Placement { site: Site, plot: Plot? }

// Returns the placements in order of precedence.
pub fn settle(map: MapSize, sites: [Site]) -> List<Placement> {
  var ground = Ground(map)

  // Every base that can stay is placed before any is moved, so that a move never displaces anyone.
  var placements = keep_homes(edit ground, sites.sorted_by(site => site.standing.rank()))
  move_displaced(edit ground, edit placements)
  placements
}

fn keep_homes(edit ground: Ground, ranked: [Site]) -> List<Placement> {
  var placements = List<Placement>()
  for site in ranked {
    if ground.is_free(site.home) {
      ground.occupy(site.home)
      placements.push(Placement { site, plot: site.home })
    } else {
      placements.push(Placement { site, plot: none })
    }
  }

  placements
}

fn move_displaced(edit ground: Ground, edit placements: [Placement]) {
  for edit placement in placements {
    if placement.plot is none and ground.nearest_free(placement.site.home) is some(plot) {
      ground.occupy(plot)
      placement.plot = plot
    }
  }
}
