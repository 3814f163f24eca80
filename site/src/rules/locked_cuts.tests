import ../testing/jobs { job_of, lock_stack, outline_of, stacks_in }
import ../testing/rows { sides, three_parts }
import ./job { Job }

fn locked_sides() -> Job {
  var job = job_of(sides, three_parts, cut: 3)
  lock_stack(edit job, stacks_in(job)[0])
  job
}

test "a lock keeps its parts through a wider kerf, and as many as fit once they don't all" {
  var job = locked_sides()
  expect outline_of(job) == ["3 S>A+B", "cut 2 C"]
  job.shop.kerf = 10
  expect outline_of(job) == ["3 S>A+B", "cut 2 C"]
  job.new_parts[1].panel.length = 690.01
  expect outline_of(job) == ["3 S>A", "cut 3 B", "cut 2 C"]
}

test "a lock keeps just its parts, though more would fit or others would save more" {
  var job = locked_sides()
  job.new_parts[0].panel.length = 100
  job.new_parts[2].quantity = 9
  expect outline_of(job) == ["3 S>A+B", "cut 9 C"]
  expect stacks_in(job)[0].cuts.size == 2
}

test "a lock makes no part to spare, and frees the pieces that it has nothing left for" {
  var job = locked_sides()
  job.new_parts[0].quantity = 1
  job.new_parts[1].quantity = 2
  expect outline_of(job) == ["1 S>A+B", "1 S>C+C", "1 S>B"]
}

test "with the setting off, a lock on several parts is passed over" {
  var job = locked_sides()
  job.shop.can_make_several = false
  job.new_parts[0].quantity = 1
  expect outline_of(job) == ["1 S>A", "2 S>C", "cut 3 B"]
}

test "a lock stays with its parts when one gets a new code, or is removed" {
  var job = locked_sides()
  divider = copy job.new_parts[0]
  expect job.put_part(:revised, divider, Part { ..divider, code: "Z" })
  expect job.overrides.all.map(it => it.codes()) == [["B", "Z"]]
  job.remove_part(:revised, "B")
  expect outline_of(job) == ["3 S>Z", "cut 2 C"] and job.is_well_formed()
}
