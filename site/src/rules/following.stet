// Gives each override its pieces, before the searches have the rest.
import ./blank { in_code_order }
import ./groups { Group }
import ./job { Job }
import ./layout { Layout }
import ./locked_cuts { locked_spots }
import ./overrides { Moved, Override, Overrides }
import ./packing { layout_of }
import ./part { Batch, position_of }
import ./plan { Lot, Plan }
import ./sharing { Settled, Supply, parts_in }
import ./survey { Survey }

// What the overrides leave for the planner to go on from. `lots` are final, and `settled` has how
// each is cut. The pieces that were `moved` have offcuts still to plan.
pub data Followed {
  lots: List<Lot> = [],
  settled: Settled = Map(),
  moved: List<Supply> = [],
  groups: List<Group> = [],
}

// Follows each override as far as the rules and the counts allow, and returns how many pieces of
// each old part are left to plan for.
pub fn follow_overrides(
  edit plan: Plan,
  edit followed: Followed,
  overrides: Overrides,
  job: Job,
  survey: Survey,
) -> List<Size> {
  proved require plan.scrapped == job.stock.map(batch => batch.count)
  claim plan.stock == old plan.stock and plan.needs == old plan.needs and plan.shop == old plan.shop
  claim are_free(result, plan, overrides.all)

  var free = job.stock.map(batch => batch.count)
  for override in overrides.all {
    from = position_of(override.piece(), plan.stock) else continue
    count = min(override.piece_count(), free[from])
    free[from] -= match override {
      :scrap(_, _) => count
      :lock(_) | :move(_) => follow(edit plan, edit followed, override, from, count, job, survey)
      :closed(_, _) | :strike(_, _) => 0
    }
  }

  free
}

// Has up to `count` pieces make the override's parts, or as much of them as is still possible and
// needed. Returns how many pieces that was.
fn follow(
  edit plan: Plan,
  edit followed: Followed,
  override: Override,
  from: Size,
  count: Size,
  job: Job,
  survey: Survey,
) -> Size {
  require from < plan.stock.size
  claim plan.stock == old plan.stock and plan.needs == old plan.needs and plan.shop == old plan.shop
  claim result <= count
  claim plan.scrapped == (old plan.scrapped).with_item_at(from, old plan.scrapped[from] - result)

  var done: Size = 0
  while done < count {
    layout = layout_for(override, from, plan.to_cut, edit followed.settled, job, survey) else break
    made = plan.salvage(Lot { from, count: count - done, layout })
    if made == 0 { break }
    followed.record(Lot { from, count: made, layout }, override, job)
    done += made
  }

  done
}

fn Followed.record(edit self, lot: Lot, override: Override, job: Job) {
  if override is :move(moved) and job.shop.can_make_several {
    barred = struck_off(lot.from, job) + barred_to(moved, job)
    return @moved.push(Supply {
      from: lot.from,
      count: lot.count,
      first: lot.layout.parts[0].to,
      barred,
    })
  }

  var group = Group.of(lot, job)
  if override is :move(moved) { group.moved_to = moved.part } else { group.lock = override.id() }
  @groups.push(group)
  @lots.push(lot)
}

fn layout_for(
  override: Override,
  from: Size,
  unmet: [Size],
  edit settled: Settled,
  job: Job,
  survey: Survey,
) -> Layout? {
  var limits: List<Size> = unmet
  for to in struck_off(from, job) { limits[to] = 0 }

  if override is :lock(lock) and lock.makes is :several(_, _) {
    if not job.shop.can_make_several { return none }
    blank = survey.blanks[from]
    spots = locked_spots(lock, limits, job.stock[from].part, job.new_parts, blank, job.shop)
    if spots.is_empty() { return none }
    return layout_of(settled.get_or_insert((from, parts_in(spots)), spots), blank)
  }

  [code] = override.codes() else panic("a move or any other lock has one part")
  to = try job.new_parts.find_where(part => part.code == code)
  if limits[to] == 0 { none } else { survey.layout_of_one(from, to) }
}

fn struck_off(from: Size, job: Job) -> List<Size> {
  in_code_order(job.new_parts)
    .filter(to => job.overrides.is_struck(job.stock[from].part.code, job.new_parts[to].code))
}

fn barred_to(moved: Moved, job: Job) -> List<Size> {
  moved.barred
    .filter(code => job.overrides.rules_out(moved.piece, code, can_make_several: true))
    .filter_map(code => job.new_parts.find_where(part => part.code == code))
}

// Every piece is free, unless it has really been paired or the supervisor has said to scrap it.
spec fn are_free(free: [Size], plan: Plan, followed: [Override]) -> Bool {
  free.size == plan.stock.size and every from in 0..free.size {
    free[from] == max(0, plan.scrapped[from] - condemned(from, plan.stock, followed))
  }
}

spec fn condemned(from: Int, stock: [Batch], overrides: [Override]) -> Int {
  overrides.sum(override => {
    if override is :scrap(piece, count) and position_of(piece, stock) == from { count } else { 0 }
  })
}
