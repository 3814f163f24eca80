// Proposes a plan for a job. The search and the matching only suggest lots, and `Plan.salvage`
// checks each one, so a mistake in them can waste board but can't break a rule.
import xxh
import ./blank { Blank, in_code_order, labeling }
import ./fit { Shop }
import ./groups { Group, all_groups, change_some }
import ./job { Job }
import ./layout { Layout, Placed }
import ./locked_cuts { locked_spots }
import ./matching { Cost, Route, cheapest_counts }
import ./outcome { all_stacks }
import ./overrides { Lock, Moved, Override, Overrides }
import ./packing { layout_of }
import ./part { Batch, Part }
import ./plan { Lot, Plan }
import ./search { Fit, best_fit }
import ./sharing { Proposal, Settled, Supply, parts_in }

// What's known of each old part before any count is, which is slow to find. There's a row of `fits`
// for each, with a Fit for each new part, and a blank for each if a piece may make several parts.
pub data Survey { fits: List<List<Fit>>, blanks: List<Blank> }

pub fn Survey.new(old_parts: [Part], new_parts: [Part], shop: Shop) -> Survey {
  fits = old_parts.map(piece => new_parts.map(part => best_fit(piece.panel, part.panel, shop)))
  var blanks = List<Blank>()
  if shop.can_make_several {
    for from, piece in old_parts { blanks.push(Blank(piece, new_parts, fits[from], shop)) }
  }

  Survey { fits, blanks }
}

pub fn propose(job: Job, survey: Survey) -> Plan {
  claim result.stock == job.stock and result.needs == job.needs() and result.shop == job.shop

  final_plan(first_plan(job.without_new_locks(), survey), job, survey).plan
}

// A plan, with the overrides as it took them, and what each piece owes to those.
pub data Planned { plan: Plan, overrides: Overrides, groups: List<Group> }

// The plan for a job `without_new_locks`. A new lock leaves it alone, so the page keeps it.
pub fn first_plan(job: Job, survey: Survey) -> Planned { plan_round(job.overrides, job, survey) }

pub fn final_plan(first: Planned, job: Job, survey: Survey) -> Planned {
  if keeps_new_locks(first.plan, job) { return first.with_new_locks(job.overrides) }
  var overrides = copy job.overrides
  overrides.bind_locks()
  plan_round(overrides, job, survey)
}

fn Planned.with_new_locks(self, overrides: Overrides) -> Planned {
  var groups = copy @groups
  for lock in new_locks_in(overrides) {
    _ = change_some(
      edit groups,
      lock.count,
      group => group.lock is none and group.is_in(lock.piece, lock.codes()),
      group => group.lock = lock.id(),
    )
  }

  Planned { plan: @plan, overrides, groups }
}

fn new_locks_in(overrides: Overrides) -> List<Lock> {
  overrides.all.filter_map(it => if it is :lock(lock) and lock.grip == :nonbinding {
    lock
  } else {
    none
  })
}

// Whether the first plan keeps to the locks that it was made without.
fn keeps_new_locks(first: Plan, job: Job) -> Bool {
  new_locks = new_locks_in(job.overrides)
  if new_locks.is_empty() { return true }
  stacks = all_stacks(first)
  job.shop.can_make_several and new_locks.all(lock => {
    held = job.overrides.pieces_locked(lock.piece, lock.codes())
    stacks.any(stack => stack.count >= held and stack.is_cut_as(lock))
  })
}

// What the overrides leave for the planner to go on from. `lots` are final, and `settled` has how
// each is cut. The pieces that were `moved` have offcuts still to plan.
data Followed {
  lots: List<Lot> = [],
  settled: Settled = Map(),
  moved: List<Supply> = [],
  groups: List<Group> = [],
}

fn plan_round(given: Overrides, job: Job, survey: Survey) -> Planned {
  claim result.plan.stock == job.stock
    and result.plan.needs == job.needs()
    and result.plan.shop == job.shop

  overrides = given.in_force(job.shop.can_make_several)
  var decided = Plan(job.stock, job.needs(), job.shop), followed = Followed {}
  free = follow_overrides(edit decided, edit followed, overrides, job, survey)
  matched = matched_lots(free, decided.to_cut, overrides, job, survey.fits)
  proposed = if job.shop.can_make_several {
    shared_lots(matched, free, decided.to_cut, edit followed, overrides, job, survey.blanks)
  } else {
    matched
  }

  var plan = Plan(job.stock, job.needs(), job.shop)
  for lot in merged(followed.lots + proposed) { _ = plan.salvage(lot) }

  Planned { plan, overrides: given, groups: all_groups(followed.groups, given, plan, job) }
}

// Pieces that are cut alike are one stack.
fn merged(lots: [Lot]) -> List<Lot> {
  var all = List<Lot>()
  for lot in lots {
    if all.find_where(other => other.from == lot.from and other.layout == lot.layout) is some(i) {
      all[i].count += lot.count
    } else {
      all.push(lot)
    }
  }

  all
}

fn lot_of_one(from: Size, to: Size, count: Size, fits: [List<Fit>]) -> Lot? {
  :possible(at, _) = fits[from][to] else return none
  Lot { from, count, layout: Layout { parts: [Placed { to, at }] } }
}

// The best use of the free pieces if each makes one part.
fn matched_lots(
  free: [Size],
  unmet: [Size],
  overrides: Overrides,
  job: Job,
  fits: [List<Fit>],
) -> List<Lot> {
  routes = open_routes(overrides, job, fits)
  var lots = List<Lot>()
  for i, count in cheapest_counts(free, unmet, routes) {
    if count > 0 and lot_of_one(routes[i].from, routes[i].to, count, fits) is some(lot) {
      lots.push(lot)
    }
  }

  lots
}

// A good use of the free pieces if each may make several. The best mix usually does better than
// `matched` does with its offcuts used up, but only that is sure to save as much as `matched`.
fn shared_lots(
  matched: [Lot],
  free: [Size],
  unmet: [Size],
  edit followed: Followed,
  overrides: Overrides,
  job: Job,
  blanks: [Blank],
) -> List<Lot> {
  order = in_code_order(job.old_parts())
  var supplies = order.map(from => {
    barred = in_code_order(job.new_parts).filter(to => {
      overrides.rules_out(job.stock[from].part.code, job.new_parts[to].code, can_make_several: true)
    })

    Supply { from, count: free[from], barred }
  })

  supplies.extend(followed.moved)
  var one_each = Proposal(blanks, job.new_parts, supplies, unmet)
  var mixed = copy one_each
  by_part = matched.sorted_by(lot => job.new_parts[lot.layout.parts[0].to].code[..])
  for supply, from in order {
    for lot in by_part {
      if lot.from == from {
        _ = one_each.cut(supply, [blanks[from].by_itself(lot.layout.parts[0].to)], lot.count)
      }
    }
  }

  one_each.use_up(copy followed.settled)
  mixed.cut_by_best_mix()
  mixed.use_up(copy followed.settled)
  var lots = List<Lot>()
  for draft in (if mixed.score() < one_each.score() { mixed } else { one_each }).drafts {
    Supply { from, first, .. } = supplies[draft.supply]
    lot = Lot { from, count: draft.count, layout: layout_of(draft.spots, blanks[from]) }
    if first is some(to) {
      followed.groups.push(Group { ..Group.of(lot, job), moved_to: job.new_parts[to].code })
    }

    lots.push(lot)
  }

  lots
}

// Follows each override as far as the rules and the counts allow, and returns how many pieces of
// each old part are left to plan for.
fn follow_overrides(
  edit plan: Plan,
  edit followed: Followed,
  overrides: Overrides,
  job: Job,
  survey: Survey,
) -> List<Size> {
  proved require plan.scrapped == job.stock.map(batch => batch.count)
  claim plan.stock == old plan.stock and plan.needs == old plan.needs and plan.shop == old plan.shop
  claim are_free(result, plan, overrides.all)

  var free = job.stock.map(batch => batch.count)
  for override in overrides.all {
    from = position_of(override.piece(), plan.stock) else continue
    count = min(override.piece_count(), free[from])
    free[from] -= match override {
      :scrap(_, _) => count
      :lock(_) | :move(_) => follow(edit plan, edit followed, override, from, count, job, survey)
      :closed(_, _) | :strike(_, _) => 0
    }
  }

  free
}

// Has up to `count` pieces make the override's parts, or as much of them as is still possible and
// needed. Returns how many pieces that was.
fn follow(
  edit plan: Plan,
  edit followed: Followed,
  override: Override,
  from: Size,
  count: Size,
  job: Job,
  survey: Survey,
) -> Size {
  require from < plan.stock.size
  claim plan.stock == old plan.stock and plan.needs == old plan.needs and plan.shop == old plan.shop
  claim result <= count
  claim plan.scrapped == (old plan.scrapped).with_item_at(from, old plan.scrapped[from] - result)

  var done: Size = 0
  while done < count {
    layout = layout_for(override, from, plan.to_cut, edit followed.settled, job, survey) else break
    made = plan.salvage(Lot { from, count: count - done, layout })
    if made == 0 { break }
    followed.record(Lot { from, count: made, layout }, override, job)
    done += made
  }

  done
}

fn Followed.record(edit self, lot: Lot, override: Override, job: Job) {
  if override is :move(moved) and job.shop.can_make_several {
    barred = struck_off(lot.from, job) + barred_to(moved, job)
    return @moved.push(Supply {
      from: lot.from,
      count: lot.count,
      first: lot.layout.parts[0].to,
      barred,
    })
  }

  var group = Group.of(lot, job)
  if override is :move(moved) { group.moved_to = moved.part } else { group.lock = override.id() }
  @groups.push(group)
  @lots.push(lot)
}

fn layout_for(
  override: Override,
  from: Size,
  unmet: [Size],
  edit settled: Settled,
  job: Job,
  survey: Survey,
) -> Layout? {
  var limits: List<Size> = unmet
  for to in struck_off(from, job) { limits[to] = 0 }

  if override is :lock(lock) and lock.makes is :several(_, _) {
    if not job.shop.can_make_several { return none }
    blank = survey.blanks[from]
    spots = locked_spots(lock, limits, job.stock[from].part, job.new_parts, blank, job.shop)
    if spots.is_empty() { return none }
    return layout_of(settled.get_or_insert((from, parts_in(spots)), spots), blank)
  }

  [code] = override.codes() else panic("a move or any other lock has one part")
  to = try job.new_parts.find_where(part => part.code == code)
  if limits[to] == 0 { none } else { lot_of_one(from, to, 1, survey.fits)?.layout }
}

fn struck_off(from: Size, job: Job) -> List<Size> {
  in_code_order(job.new_parts)
    .filter(to => job.overrides.is_struck(job.stock[from].part.code, job.new_parts[to].code))
}

fn barred_to(moved: Moved, job: Job) -> List<Size> {
  moved.barred
    .filter(code => job.overrides.rules_out(moved.piece, code, can_make_several: true))
    .filter_map(code => job.new_parts.find_where(part => part.code == code))
}

// Every piece is free, unless it has really been paired or the supervisor has said to scrap it.
spec fn are_free(free: [Size], plan: Plan, followed: [Override]) -> Bool {
  free.size == plan.stock.size and every from in 0..free.size {
    free[from] == max(0, plan.scrapped[from] - condemned(from, plan.stock, followed))
  }
}

spec fn condemned(from: Int, stock: [Batch], overrides: [Override]) -> Int {
  overrides.sum(override => {
    if override is :scrap(piece, count) and position_of(piece, stock) == from { count } else { 0 }
  })
}

pub fn position_of(code: Str, batches: [Batch]) -> Size? {
  batches.find_where(batch => batch.part.code == code)
}

// The pairings that are possible, and that the supervisor has left to the planner.
fn open_routes(overrides: Overrides, job: Job, fits: [List<Fit>]) -> List<Route> {
  var routes = List<Route>()
  for from, batch in job.stock {
    for to, part in job.new_parts {
      :possible(_, effort) = fits[from][to] else continue
      if not overrides.rules_out(batch.part.code, part.code, job.shop.can_make_several) {
        routes.push(Route { from, to, cost: cost_of(batch.part, part, effort) })
      }
    }
  }

  routes
}

// Save the most new board, then do the least work, and then leave the smallest offcuts. A hash of
// the two codes settles the ties that are left, or else a lock could swap the plan for another
// that's as good.
fn cost_of(piece: Part, part: Part, effort: Int) -> Cost {
  Cost {
    first: -part.panel.area(),
    second: effort + labeling(piece, part),
    third: piece.panel.area() - part.panel.area(),
    fourth: xxh.xxh32(part.code, seed: xxh.xxh32(piece.code)),
  }
}
