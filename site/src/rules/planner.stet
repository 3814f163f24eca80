// Proposes a plan for a job. The search and the matching only suggest lots, and `Plan.salvage`
// checks each one, so a mistake in them can waste board but can't break a rule.
import xxh
import ./blank { Blank, in_code_order, labeling }
import ./fit { Shop }
import ./job { Job }
import ./layout { Layout, Placed }
import ./matching { Cost, Route, cheapest_counts }
import ./overrides { Override }
import ./packing { layout_of }
import ./part { Batch, Part }
import ./plan { Lot, Plan }
import ./search { Fit, best_fit }
import ./sharing { Proposal, Supply }

// What's known of each old part before any count is, which is slow to find. There's a row of `fits`
// for each, with a Fit for each new part, and a blank for each if a piece may make several parts.
pub data Survey { fits: List<List<Fit>>, blanks: List<Blank> }

pub fn Survey.new(old_parts: [Part], new_parts: [Part], shop: Shop) -> Survey {
  fits = old_parts.map(piece => new_parts.map(part => best_fit(piece.panel, part.panel, shop)))
  var blanks = List<Blank>()
  if shop.can_make_several {
    for from, piece in old_parts { blanks.push(Blank(piece, new_parts, fits[from], shop)) }
  }

  Survey { fits, blanks }
}

pub fn propose(job: Job, survey: Survey) -> Plan {
  claim result.stock == job.stock and result.needs == job.needs() and result.shop == job.shop

  var decided = Plan(job.stock, job.needs(), job.shop)
  free = follow_overrides(edit decided, job, survey.fits)
  var plan = Plan(job.stock, job.needs(), job.shop)
  for lot in merged(decided.lots + lots_for(free, decided, job, survey)) { _ = plan.salvage(lot) }

  plan
}

// Pieces that are cut alike are one stack.
fn merged(lots: [Lot]) -> List<Lot> {
  var all = List<Lot>()
  for lot in lots {
    if all.find_where(other => other.from == lot.from and other.layout == lot.layout) is some(i) {
      all[i].count += lot.count
    } else {
      all.push(lot)
    }
  }

  all
}

// The lots to make of the pieces that the overrides have left free.
fn lots_for(free: [Size], decided: Plan, job: Job, survey: Survey) -> List<Lot> {
  routes = open_routes(job, survey.fits)
  var matched = List<Lot>()
  for i, count in cheapest_counts(free, decided.to_cut, routes) {
    Route { from, to, .. } = routes[i]
    if count > 0 and survey.fits[from][to] is :possible(at, _) {
      matched.push(Lot { from, count, layout: Layout { parts: [Placed { to, at }] } })
    }
  }

  if not job.shop.can_make_several { return matched }

  order = in_code_order(job.old_parts())
  supplies = order.map(from => Supply { from, count: free[from], barred: barred(from, job) })

  // The mix usually does better, but only the matching is sure to save as much as one part each.
  var one_each = Proposal(survey.blanks, job.new_parts, supplies, decided.to_cut)
  var mixed = copy one_each
  matched.sort_by(lot => job.new_parts[lot.layout.parts[0].to].code[..])
  for supply, from in order {
    for lot in matched {
      if lot.from == from {
        _ = one_each.cut(supply, [survey.blanks[from].by_itself(lot.layout.parts[0].to)], lot.count)
      }
    }
  }

  one_each.use_up(Map())
  mixed.cut_by_best_mix()
  mixed.use_up(Map())
  (if mixed.score() < one_each.score() { mixed } else { one_each }).drafts.map(draft => {
    from = supplies[draft.supply].from
    Lot { from, count: draft.count, layout: layout_of(draft.spots, survey.blanks[from]) }
  })
}

// The new parts that the overrides keep the planner from making of an old one.
fn barred(from: Size, job: Job) -> List<Size> {
  var parts = List<Size>()
  for to, part in job.new_parts {
    if job.overrides.count(job.stock[from].part.code, part.code) is not none { parts.push(to) }
  }

  parts
}

fn pair(edit plan: Plan, fits: [List<Fit>], from: Size, to: Size, count: Size) -> Size {
  :possible(at, _) = fits[from][to] else return 0
  plan.salvage(Lot { from, count, layout: Layout { parts: [Placed { to, at }] } })
}

// Follows each override as far as the rules and the counts allow, and returns how many pieces of
// each old part are left to plan for.
fn follow_overrides(edit plan: Plan, job: Job, fits: [List<Fit>]) -> List<Size> {
  proved require plan.scrapped == job.stock.map(batch => batch.count)
  claim plan.stock == old plan.stock and plan.needs == old plan.needs and plan.shop == old plan.shop
  claim are_free(result, plan, job.overrides.all)

  var free = job.stock.map(batch => batch.count)
  for override in job.overrides.all {
    from = position_of(override.piece, plan.stock) else continue
    count = min(override.count, free[from])
    free[from] -= match override.part {
      some(code) => pair(edit plan, fits, from, position_of(code, plan.needs) else continue, count)
      none => count
    }
  }

  free
}

// Every piece is free, unless it has really been paired or the supervisor has said to scrap it.
spec fn are_free(free: [Size], plan: Plan, followed: [Override]) -> Bool {
  free.size == plan.stock.size and every from in 0..free.size {
    free[from] == max(0, plan.scrapped[from] - condemned(from, plan.stock, followed))
  }
}

spec fn condemned(from: Int, stock: [Batch], overrides: [Override]) -> Int {
  overrides.sum(override => {
    if override.part is none and position_of(override.piece, stock) == from {
      override.count
    } else {
      0
    }
  })
}

pub fn position_of(code: Str, batches: [Batch]) -> Size? {
  batches.find_where(batch => batch.part.code == code)
}

// The pairings that are possible, and that the supervisor has left to the planner.
fn open_routes(job: Job, fits: [List<Fit>]) -> List<Route> {
  var routes = List<Route>()
  for from, batch in job.stock {
    for to, part in job.new_parts {
      :possible(_, effort) = fits[from][to] else continue
      if job.overrides.count(batch.part.code, part.code) is none {
        routes.push(Route { from, to, cost: cost_of(batch.part, part, effort) })
      }
    }
  }

  routes
}

// Save the most new board, then do the least work, and then leave the smallest offcuts. A hash of
// the two codes settles the ties that are left, or else a lock could swap the plan for another
// that's as good.
fn cost_of(piece: Part, part: Part, effort: Int) -> Cost {
  Cost {
    first: -part.panel.area(),
    second: effort + labeling(piece, part),
    third: piece.panel.area() - part.panel.area(),
    fourth: xxh.xxh32(part.code, seed: xxh.xxh32(piece.code)),
  }
}
