// The search for the best plan in which each piece makes one part.
import xxh
import ./blank { labeling }
import ./job { Job }
import ./matching { Cost, Route, cheapest_counts }
import ./overrides { Overrides }
import ./part { Part }
import ./plan { Lot }
import ./search { Fit }
import ./survey { Survey }

// The best use of the free pieces if each makes one part.
pub fn matched_lots(
  free: [Size],
  unmet: [Size],
  overrides: Overrides,
  job: Job,
  survey: Survey,
) -> List<Lot> {
  routes = open_routes(overrides, job, survey.fits)
  var lots = List<Lot>()
  for i, count in cheapest_counts(free, unmet, routes) {
    Route { from, to, .. } = routes[i]
    if count > 0 and survey.layout_of_one(from, to) is some(layout) {
      lots.push(Lot { from, count, layout })
    }
  }

  lots
}

// The pairings that are possible, and that the supervisor has left to the planner.
fn open_routes(overrides: Overrides, job: Job, fits: [List<Fit>]) -> List<Route> {
  var routes = List<Route>()
  for from, batch in job.stock {
    for to, part in job.new_parts {
      :possible(_, effort) = fits[from][to] else continue
      if not overrides.rules_out(batch.part.code, part.code, job.shop.can_make_several) {
        routes.push(Route { from, to, cost: cost_of(batch.part, part, effort) })
      }
    }
  }

  routes
}

// Save the most new board, then do the least work, and then leave the smallest offcuts. A hash of
// the two codes settles the ties that are left, or else a lock could swap the plan for another
// that's as good.
fn cost_of(piece: Part, part: Part, effort: Int) -> Cost {
  Cost {
    first: -part.panel.area(),
    second: effort + labeling(piece, part),
    third: piece.panel.area() - part.panel.area(),
    fourth: xxh.xxh32(part.code, seed: xxh.xxh32(piece.code)),
  }
}
