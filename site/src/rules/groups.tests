import ../testing/jobs { job_of, lock_stack, make_move, planned_for, stacks_in }
import ../testing/rows { sides, three_parts }
import ./moves { Move }

// As in "2 A+B, locked to A+B".
fn reasons_in(job: Job) -> List<Text> {
  planned_for(job).groups
    .map(group => {
      lock: Text = if group.lock is some(:lock(_, codes, _)) {
        ", locked to {codes.join("+")}"
      } else {
        ""
      }

      move = group.moved_to.map(code => ", moved to {code}") else ""
      "{group.count} {group.codes.join("+")}{lock}{move}"
    })
    .sorted()
}

test "each piece is put down to its move or its lock, or to the planner" {
  var job = job_of(sides, three_parts, cut: 4)
  expect reasons_in(job) == ["1 C+C", "3 A+B"]

  job.stock[0].count = 3
  _ = make_move(edit job, Move { piece: "S", from: ["A", "B"], to: "C", count: 1 })
  job.stock[0].count = 5
  expect reasons_in(job) == ["1 ", "1 B+C, moved to C", "1 C", "2 A+B, locked to A+B"]
}

test "a lock has its pieces before it binds, and once they make less than it says" {
  var job = job_of(sides, three_parts, cut: 3)
  lock_stack(edit job, stacks_in(job)[0])
  expect reasons_in(job) == ["3 A+B, locked to A+B"]

  job.new_parts[0].quantity = 1
  job.new_parts[1].quantity = 2
  expect reasons_in(job) == ["1 A+B, locked to A+B", "1 B, locked to A+B", "1 C+C"]
}
