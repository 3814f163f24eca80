// Proposes a plan for a job. The search and the matching only suggest lots, and `Plan.salvage`
// checks each one, so a mistake in them can waste board but can't break a rule.
import ./following { Followed, follow_overrides }
import ./groups { Group, all_groups, change_some }
import ./job { Job }
import ./matched_lots { matched_lots }
import ./outcome { all_stacks }
import ./overrides { Lock, Overrides }
import ./plan { Lot, Plan }
import ./shared_lots { shared_lots }
import ./survey { Survey }

pub fn propose(job: Job, survey: Survey) -> Plan {
  claim result.stock == job.stock and result.needs == job.needs() and result.shop == job.shop

  final_plan(first_plan(job.without_new_locks(), survey), job, survey).plan
}

// A plan, with the overrides as it took them, and what each piece owes to those.
pub data Planned { plan: Plan, overrides: Overrides, groups: List<Group> }

// The plan for a job `without_new_locks`. A new lock leaves it alone, so the page keeps it.
pub fn first_plan(job: Job, survey: Survey) -> Planned { plan_round(job.overrides, job, survey) }

pub fn final_plan(first: Planned, job: Job, survey: Survey) -> Planned {
  if keeps_new_locks(first.plan, job) { return first.with_new_locks(job.overrides) }
  var overrides = copy job.overrides
  overrides.bind_locks()
  plan_round(overrides, job, survey)
}

fn Planned.with_new_locks(self, overrides: Overrides) -> Planned {
  var groups = copy @groups
  for lock in new_locks_in(overrides) {
    _ = change_some(
      edit groups,
      lock.count,
      group => group.lock is none and group.is_in(lock.piece, lock.codes()),
      group => group.lock = lock.id(),
    )
  }

  Planned { plan: @plan, overrides, groups }
}

fn new_locks_in(overrides: Overrides) -> List<Lock> {
  overrides.all.filter_map(it => if it is :lock(lock) and lock.grip == :nonbinding {
    lock
  } else {
    none
  })
}

// Whether the first plan keeps to the locks that it was made without.
fn keeps_new_locks(first: Plan, job: Job) -> Bool {
  new_locks = new_locks_in(job.overrides)
  if new_locks.is_empty() { return true }
  stacks = all_stacks(first)
  job.shop.can_make_several and new_locks.all(lock => {
    held = job.overrides.pieces_locked(lock.piece, lock.codes())
    stacks.any(stack => stack.count >= held and stack.is_cut_as(lock))
  })
}

fn plan_round(given: Overrides, job: Job, survey: Survey) -> Planned {
  claim result.plan.stock == job.stock
    and result.plan.needs == job.needs()
    and result.plan.shop == job.shop

  overrides = given.in_force(job.shop.can_make_several)
  var decided = Plan(job.stock, job.needs(), job.shop), followed = Followed {}
  free = follow_overrides(edit decided, edit followed, overrides, job, survey)
  matched = matched_lots(free, decided.to_cut, overrides, job, survey)
  proposed = if job.shop.can_make_several {
    shared_lots(matched, free, decided.to_cut, edit followed, overrides, job, survey.blanks)
  } else {
    matched
  }

  var plan = Plan(job.stock, job.needs(), job.shop)
  for lot in merged(followed.lots + proposed) { _ = plan.salvage(lot) }

  Planned { plan, overrides: given, groups: all_groups(followed.groups, given, plan, job) }
}

// Pieces that are cut alike are one stack.
fn merged(lots: [Lot]) -> List<Lot> {
  var all = List<Lot>()
  for lot in lots {
    if all.find_where(other => other.from == lot.from and other.layout == lot.layout) is some(i) {
      all[i].count += lot.count
    } else {
      all.push(lot)
    }
  }

  all
}
