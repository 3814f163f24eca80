// Proposes a plan for a job. The search and the matching only suggest lots, and `Plan.salvage`
// checks each one, so a mistake in them can waste board but can't break a rule.
import xxh
import ./fit { Shop }
import ./job { Job }
import ./layout { Layout, Placed }
import ./matching { Cost, Route, cheapest_counts }
import ./overrides { Override }
import ./part { Batch, Part }
import ./plan { Lot, Plan }
import ./search { Fit, best_fit }

// There's a row for each old part, and in it a Fit for each new one.
pub fn all_fits(old_parts: [Part], new_parts: [Part], shop: Shop) -> List<List<Fit>> {
  old_parts.map(piece => new_parts.map(part => best_fit(piece.panel, part.panel, shop)))
}

// `fits` is the job's `all_fits`, which is slow to find and doesn't depend on any count.
pub fn propose(job: Job, fits: [List<Fit>]) -> Plan {
  claim result.stock == job.stock and result.needs == job.needs() and result.shop == job.shop

  var plan = Plan(job.stock, job.needs(), job.shop)
  free = follow_overrides(edit plan, job, fits)
  routes = open_routes(job, fits)
  for i, count in cheapest_counts(free, plan.to_cut, routes) {
    if count > 0 {
      _ = pair(edit plan, fits, routes[i].from, routes[i].to, count)
    }
  }

  plan
}

fn pair(edit plan: Plan, fits: [List<Fit>], from: Size, to: Size, count: Size) -> Size {
  :possible(at, _) = fits[from][to] else return 0
  plan.salvage(Lot { from, count, layout: Layout { parts: [Placed { to, at }] } })
}

// Follows each override as far as the rules and the counts allow, and returns how many pieces of
// each old part are left to plan for.
fn follow_overrides(edit plan: Plan, job: Job, fits: [List<Fit>]) -> List<Size> {
  proved require plan.scrapped == job.stock.map(batch => batch.count)
  claim plan.stock == old plan.stock and plan.needs == old plan.needs and plan.shop == old plan.shop
  claim are_free(result, plan, job.overrides.all)

  var free = job.stock.map(batch => batch.count)
  for override in job.overrides.all {
    from = position_of(override.piece, plan.stock) else continue
    count = min(override.count, free[from])
    free[from] -= match override.part {
      some(code) => pair(edit plan, fits, from, position_of(code, plan.needs) else continue, count)
      none => count
    }
  }

  free
}

// Every piece is free, unless it has really been paired or the supervisor has said to scrap it.
spec fn are_free(free: [Size], plan: Plan, followed: [Override]) -> Bool {
  free.size == plan.stock.size and every from in 0..free.size {
    free[from] == max(0, plan.scrapped[from] - condemned(from, plan.stock, followed))
  }
}

spec fn condemned(from: Int, stock: [Batch], overrides: [Override]) -> Int {
  overrides.sum(override => {
    if override.part is none and position_of(override.piece, stock) == from {
      override.count
    } else {
      0
    }
  })
}

pub fn position_of(code: Str, batches: [Batch]) -> Size? {
  batches.find_where(batch => batch.part.code == code)
}

// The pairings that are possible, and that the supervisor has left to the planner.
fn open_routes(job: Job, fits: [List<Fit>]) -> List<Route> {
  var routes = List<Route>()
  for from, batch in job.stock {
    for to, part in job.new_parts {
      :possible(_, effort) = fits[from][to] else continue
      if job.overrides.count(batch.part.code, part.code) is none {
        routes.push(Route { from, to, cost: cost_of(batch.part, part, effort) })
      }
    }
  }

  routes
}

// Save the most new board, then do the least work, and then leave the smallest offcuts. A change of
// role counts as a little work, since the piece needs a new label. A hash of the two codes
// settles the ties that are left, or else a lock could swap the plan for another that's as good.
fn cost_of(piece: Part, part: Part, effort: Int) -> Cost {
  Cost {
    first: -part.panel.area(),
    second: effort + if piece.code == part.code { 0 } else { 1 },
    third: piece.panel.area() - part.panel.area(),
    fourth: xxh.xxh32(part.code, seed: xxh.xxh32(piece.code)),
  }
}
