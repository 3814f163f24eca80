// Old holes that are drilled out, from the two lists to the steps.
import ../rules/job { Job }
import ../rules/jobs { job_of, outline_of, stacks_in }
import ../rules/moves { Move }
import ./instructions { brief_work, stack_steps }

const lay = "Lay it with face A up and edge L1 nearest you."

fn side(holes: Str, code: Str = "S") -> Text { "{code},Side,1,Oak,700,400,18,lengthwise,,{holes}" }

fn steps_in(job: Job) -> List<Text> {
  stacks_in(job).flat_map(stack => stack_steps(stack, job.shop.kerf))
}

fn side_steps(old_holes: Str, new_holes: Str) -> List<Text> {
  steps_in(job_of(side(old_holes), side(new_holes)))
}

test "one hole is drilled out, one is kept and one is drilled afresh" {
  (was, others) = ("100 50 5 A 12 | 300 50 5 A 12", "300 50 5 A 12 | 500 50 5 A 12")
  expect side_steps(was, "100 50 8 A 12 | {others}") == [
    lay,
    "Drill out from Ø5 × 12 deep in face A (on top) to Ø8 × 12 deep at (100, 50).",
    "Drill Ø5 × 12 deep in face A (on top) at (500, 50).",
  ]
  expect brief_work(stacks_in(job_of(side(was), side("100 50 8 A 12 | {others}")))[0])
    == "Rework: 2 holes"
  expect outline_of(job_of(side(was), side("100.01 50 8 A 12 | {others}"))) == ["1 S>", "cut 1 S"]
}

test "a blind hole is drilled right through, and a through hole is widened" {
  expect side_steps("100 50 5 A 12", "100 50 5")
    == [lay, "Drill out from Ø5 × 12 deep in face A (on top) to Ø5 right through at (100, 50)."]
  expect side_steps("100 50 5", "100 50 8")
    == [lay, "Drill out from Ø5 right through to Ø8 right through at (100, 50)."]
}

test "holes share a step only if both sizes and the face are the same" {
  expect side_steps(
    "10 50 5 A 9 | 20 50 5 B 9 | 30 50 5 A 8 | 40 50 5 A 9 | 50 50 5 A 9",
    "60 50 6 | 10 50 6 | 20 50 6 | 30 50 6 | 40 50 7 | 50 50 6",
  )[1..]
    == [
      "Drill out from Ø5 × 9 deep in face A (on top) to Ø6 right through at (10, 50), (50, 50).",
      "Drill out from Ø5 × 9 deep in face B (underneath) to Ø6 right through at (20, 50).",
      "Drill out from Ø5 × 8 deep in face A (on top) to Ø6 right through at (30, 50).",
      "Drill out from Ø5 × 9 deep in face A (on top) to Ø7 right through at (40, 50).",
      "Drill Ø6 right through at (60, 50).",
    ]
}

test "holes that share a center are each listed once" {
  expect side_steps("100 50 5 A 8", "100 50 10 A 8 | 100 50 5")[1..] == [
    "Drill out from Ø5 × 8 deep in face A (on top) to Ø5 right through at (100, 50).",
    "Drill Ø10 × 8 deep in face A (on top) at (100, 50).",
  ]
  expect side_steps("100 50 5 B 6 | 100 50 5 A 6", "100 50 8")[1..] == [
    "Drill out from Ø5 × 6 deep in face A (on top) and Ø5 × 6 deep in face B (underneath) to Ø8 right through at (100, 50).",
  ]
  expect side_steps("100 50 5 | 100 50 10 A 3", "100 50 5 | 100 50 10 A 4")[1..]
    == ["Drill out from Ø10 × 3 deep in face A (on top) to Ø10 × 4 deep at (100, 50)."]
}

test "a hole that's kept isn't drilled out, and nor is one that lies inside it" {
  expect side_steps("100 50 5 A 8", "100 50 5 A 8 | 100 50 10 A 8")
    == [lay, "Drill Ø10 × 8 deep in face A (on top) at (100, 50)."]
  job = job_of(side("100 50 5 A 8 | 100 50 8"), side("100 50 8"))
  expect stacks_in(job).map(stack => stack.fate()) == [:reuse]
}

test "one of two shelves has the old hole drilled out, and so does a shelf by itself" {
  var job = job_of(
    "T,Top,1,Oak,1004,400,18,lengthwise,,100 150 5",
    "H,Shelf,2,Oak,500,400,18,lengthwise,,100 150 8",
  )
  drill_out = "Drill out from Ø5 right through to Ø8 right through at (100, 150)."
  expect outline_of(job) == ["1 T>H+H"]
  expect steps_in(job)[2..] == [
    "Part 1: {drill_out}",
    "Part 1: Label it H Shelf.",
    "Part 2: Drill Ø8 right through at (100, 150).",
    "Part 2: Label it H Shelf.",
  ]

  job.shop.can_make_several = false
  expect outline_of(job) == ["1 T>H", "cut 1 H"]
  expect steps_in(job)
    == [lay, "Cut 504 mm off the right end (W2), leaving 500.", drill_out, "Relabel it H Shelf."]
}

test "a piece that's right already is chosen first, but one to drill out can be moved there" {
  old_rows = "{side("100 50 8 A 12", code: "A")}\n{side("100 50 5 A 12", code: "B")}"
  var job = job_of(old_rows, side("100 50 8 A 12", code: "N"))
  job.shop.can_make_several = each(true, false)
  shown = stacks_in(job)
  expect outline_of(job) == ["1 A>N", "1 B>"] and shown[0].fate() == :reuse

  Move { piece: "B", from: [], to: "N", count: 1 }.apply(edit job, shown)
  expect outline_of(job) == ["1 A>", "1 B>N"] and stacks_in(job)[1].fate() == :rework
  expect steps_in(job)[1]
    == "Drill out from Ø5 × 12 deep in face A (on top) to Ø8 × 12 deep at (100, 50)."
}
