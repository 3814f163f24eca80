// Locking a stack mustn't change the plan, but planning round the lock could. So a lock starts out
// nonbinding: the job is planned without it, and it binds once that plan no longer keeps to it.
import ./groups { Group, change_some }
import ./job { Job }
import ./outcome { all_stacks }
import ./overrides { Lock, Overrides }
import ./plan { Plan }

pub fn without_nonbinding_locks(job: Job) -> Job {
  claim identical(result, Job { ..job, overrides: result.overrides })

  all = job.overrides.all.filter(it => not (it is :lock(lock) and lock.grip == :nonbinding))
  Job { ..job, overrides: Overrides { all } }
}

// Whether a plan keeps to the locks that it was made without.
pub fn keeps_nonbinding_locks(plan: Plan, job: Job) -> Bool {
  locks = nonbinding_locks(job.overrides)
  if locks.is_empty() { return true }
  stacks = all_stacks(plan)
  job.shop.can_make_several and locks.all(lock => {
    held = job.overrides.pieces_locked(lock.piece, lock.codes())
    stacks.any(stack => stack.count >= held and stack.is_cut_as(lock))
  })
}

// Gives those locks their pieces, among the groups of a plan that keeps to them.
pub fn mark_nonbinding_locks(edit groups: List<Group>, overrides: Overrides) {
  for lock in nonbinding_locks(overrides) {
    _ = change_some(
      edit groups,
      lock.count,
      group => group.lock is none and group.is_in(lock.piece, lock.codes()),
      group => group.lock = lock.id(),
    )
  }
}

fn nonbinding_locks(overrides: Overrides) -> List<Lock> {
  var locks = List<Lock>()
  for override in overrides.all {
    if override is :lock(lock) and lock.grip == :nonbinding { locks.push(lock) }
  }

  locks
}
