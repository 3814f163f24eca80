import random
import ../testing/jobs { job_of, lock_stack, outline_of, stacks_in }
import ../testing/random_jobs { crowded_job }
import ../testing/rows { sides, three_parts }
import ./fit { Placement }
import ./sawing { SawCut }

test "a stack that has outgrown its lock can be locked again" {
  var job = job_of(sides, three_parts, cut: 3)
  lock_stack(edit job, stacks_in(job)[0])
  job.wardrobes = 2
  job.stock[0].count = 5
  stack = stacks_in(job)[0]
  expect stack.count == 5 and not is_locked(stack, job)
  lock_stack(edit job, stack)
  job.new_parts[0].panel.length = 100
  expect outline_of(job)[0] == "5 S>A+B" and job.is_well_formed()
}

fn cutting_of(stack: Stack) -> (Text, List<Placement>, List<SawCut>) {
  (stack.id(), stack.pairings.map(pairing => pairing.at), stack.cuts)
}

test "no lock changes the plan, and a locked stack is cut the same when more is needed" {
  set_time_limit(120s)
  var rng = random.new(15), locks = 0
  for _ in 0..60 {
    var job = crowded_job(edit rng)
    for _ in 0..2 {
      stacks = stacks_in(job)
      chosen = stacks.filter(stack => stack.fate() != :scrap and rng.below(2) == 0)
      for stack in chosen {
        lock_stack(edit job, stack)
        expect stacks_in(job) == stacks and is_locked(stack, job) and job.is_well_formed()
        locks += 1
      }

      job.new_parts[rng.below(4)].quantity += 1 + rng.below(5)
      job.stock[rng.below(3)].count += rng.below(2)
      after = stacks_in(job)
      for stack in chosen {
        expect after.any(it => it.count >= stack.count and cutting_of(it) == cutting_of(stack))
      }
    }
  }

  expect locks > 100
}
