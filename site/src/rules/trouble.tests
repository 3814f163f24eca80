import ../testing/jobs { job_of, lock_stack, stacks_in, survey_of }
import ../testing/rows { sides, three_parts }

// Three sides are locked to an A and a B each, and then the job changes.
fn trouble_after(change: fn(edit Job)) -> Trouble? {
  var job = job_of(sides, three_parts, cut: 3)
  lock_stack(edit job, stacks_in(job)[0])
  change(edit job)
  lock = job.overrides.all.last() else panic("the lock is listed")
  trouble_with(lock, job, survey_of(job), stacks_in(job))
}

test "a lock that isn't followed in full is given its reason" {
  expect trouble_after(job => job.shop.kerf = 10) is none
  expect trouble_after(job => job.shop.can_make_several = false) is some(:one_part_only)
  expect trouble_after(job => job.overrides.strike("S", "B")) is some(:struck(struck))
    and struck.code == "B"
  expect trouble_after(job => job.new_parts[1].panel.thickness = 16)
      is some(:impossible(part, :thickness))
    and part.code == "B"
  expect trouble_after(job => job.new_parts[1].panel.length = 700) is some(:no_room)
  expect trouble_after(job => job.stock[0].count = 2) is some(:too_few(2))
}
