import random
import ../lists/sample { sample_job }
import ./outcome { all_stacks }
import ./planner { propose }

test "each of a long run of moves does what it says, and undoes none of the others" {
  set_time_limit(120s)
  var job = sample_job, rng = random.new(3), made = 0
  survey = Survey(job.old_parts(), job.new_parts, job.shop)
  for _ in 0..150 {
    before = all_stacks(propose(job, survey))
    stack = before[rng.below(before.size)]
    from = job.stock.find_where(batch => batch.part == stack.piece) else panic("it's in stock")
    target = rng.below(job.new_parts.size)
    to: Text? = if survey.fits[from][target] is :possible(_, _) {
      job.new_parts[target].code
    } else {
      none
    }

    move = Move { piece: stack.piece.code, from: stack.new_code(), to, count: 1 + rng.below(20) }
    count = move.room(job, before)
    if count == 0 or move.from == to { continue }

    move.apply(edit job, before)
    made += 1
    after = all_stacks(propose(job, survey))
    for (part, change) in [(move.from, 0 - count), (to, count)] {
      if part is none { continue }
      expect pieces_in(after, move.piece, codes_of(part))
        == pieces_in(before, move.piece, codes_of(part)) + change
    }

    for override in job.overrides.all {
      planned = pieces_in(after, override.piece, override.codes())
      expect if override.part is none {
        planned >= override.count
      } else {
        planned == override.count
      }
    }
  }

  expect made > 50
}

test "scrapping one more piece scraps just one, though an older override asked for more" {
  var job = sample_job
  job.overrides.set("FS", none, 10)
  job.overrides.set("FS", "PL", 6)
  survey = Survey(job.old_parts(), job.new_parts, job.shop)
  before = all_stacks(propose(job, survey))
  Move { piece: "FS", from: "PL", to: none, count: 1 }.apply(edit job, before)
  after = all_stacks(propose(job, survey))
  expect pieces_in(before, "FS", []) == 4 and pieces_in(after, "FS", []) == 5
}
