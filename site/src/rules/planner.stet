// Proposes a plan for a job, by `first_plan` and then `final_plan`. The overrides and the searches
// only suggest lots, and `Plan.salvage` checks each one, so a mistake in them can waste board but
// can't break a rule.
import ./following { Followed, follow_overrides }
import ./groups { Group, all_groups }
import ./job { Job }
import ./matched_lots { matched_lots }
import ./nonbinding { keeps_nonbinding_locks, mark_nonbinding_locks }
import ./overrides { Overrides }
import ./plan { Lot, Plan }
import ./shared_lots { shared_lots }
import ./survey { Survey }

// A plan, with the overrides as it took them, and what each piece owes to those.
pub data Planned { plan: Plan, overrides: Overrides, groups: List<Group> }

spec fn is_for(plan: Plan, job: Job) -> Bool {
  plan.stock == job.stock and plan.needs == job.needs() and plan.shop == job.shop
}

// The plan for a job `without_nonbinding_locks`. Locking a stack leaves that alone, so the page
// keeps this plan, and doesn't search again.
pub fn first_plan(job: Job, survey: Survey) -> Planned {
  claim is_for(result.plan, job)

  plan_round(job.overrides, job, survey)
}

// The plan for the whole job. That's the first one, unless it breaks a lock that it left out.
pub fn final_plan(first: Planned, job: Job, survey: Survey) -> Planned {
  claim if is_for(first.plan, job) { is_for(result.plan, job) }

  if keeps_nonbinding_locks(first.plan, job) {
    var planned = Planned { ..first, overrides: job.overrides }
    mark_nonbinding_locks(edit planned.groups, job.overrides)
    return planned
  }

  var overrides = copy job.overrides
  overrides.bind_locks()
  plan_round(overrides, job, survey)
}

// Follows the overrides, which all bind, and then looks for a use for the pieces that are left.
fn plan_round(given: Overrides, job: Job, survey: Survey) -> Planned {
  claim is_for(result.plan, job)

  overrides = given.in_force(job.shop.can_make_several)
  var decided = Plan(job.stock, job.needs(), job.shop), followed = Followed {}
  free = follow_overrides(edit decided, edit followed, overrides, job, survey)
  matched = matched_lots(free, decided.to_cut, overrides, job, survey)
  proposed = if job.shop.can_make_several {
    shared_lots(matched, free, decided.to_cut, edit followed, overrides, job, survey.blanks)
  } else {
    matched
  }

  var plan = Plan(job.stock, job.needs(), job.shop)
  for lot in merged(followed.lots + proposed) { _ = plan.salvage(lot) }

  Planned { plan, overrides: given, groups: all_groups(followed.groups, given, plan, job) }
}

// Pieces that are cut alike are one stack.
fn merged(lots: [Lot]) -> List<Lot> {
  var all = List<Lot>()
  for lot in lots {
    if all.find_where(other => other.from == lot.from and other.layout == lot.layout) is some(i) {
      all[i].count += lot.count
    } else {
      all.push(lot)
    }
  }

  all
}
