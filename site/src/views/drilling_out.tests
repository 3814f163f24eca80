// Old holes that are drilled out, from the two lists to the tickets.
import test_tabs { BrowserTab, css, open_tab }
import ../rules/job { Job }
import ../rules/moves { Move }
import ../testing/jobs { job_of, make_move, outline_of, stacks_in }
import ../testing/page { plan_for, totals }
import ../testing/rows { drilled_side }
import ./instructions { brief_work, stack_steps }

const lay = "Lay it with face A up and edge L1 nearest you."

fn steps_in(job: Job) -> List<Text> {
  stacks_in(job).flat_map(stack => stack_steps(stack, job.shop.kerf))
}

fn side_steps(old_holes: Str, new_holes: Str) -> List<Text> {
  steps_in(job_of(drilled_side(old_holes), drilled_side(new_holes)))
}

test "one hole is drilled out, one is kept and one is drilled afresh" {
  (was, others) = ("100 50 5 A 12 | 300 50 5 A 12", "300 50 5 A 12 | 500 50 5 A 12")
  expect side_steps(was, "100 50 8 A 12 | {others}") == [
    lay,
    "Drill out from Ø5 × 12 deep in face A (on top) to Ø8 × 12 deep at (100, 50).",
    "Drill Ø5 × 12 deep in face A (on top) at (500, 50).",
  ]
  expect brief_work(
    stacks_in(job_of(drilled_side(was), drilled_side("100 50 8 A 12 | {others}")))[0]
  ) == "Rework: 2 holes"
  expect outline_of(job_of(drilled_side(was), drilled_side("100.01 50 8 A 12 | {others}")))
    == ["1 S>", "cut 1 S"]
}

test "a blind hole is drilled right through, and a through hole is widened" {
  expect side_steps("100 50 5 A 12", "100 50 5")
    == [lay, "Drill out from Ø5 × 12 deep in face A (on top) to Ø5 right through at (100, 50)."]
  expect side_steps("100 50 5", "100 50 8")
    == [lay, "Drill out from Ø5 right through to Ø8 right through at (100, 50)."]
}

test "holes share a step only if both sizes and the face are the same" {
  expect side_steps(
    "10 50 5 A 9 | 20 50 5 B 9 | 30 50 5 A 8 | 40 50 5 A 9 | 50 50 5 A 9",
    "60 50 6 | 10 50 6 | 20 50 6 | 30 50 6 | 40 50 7 | 50 50 6",
  )[1..]
    == [
      "Drill out from Ø5 × 9 deep in face A (on top) to Ø6 right through at (10, 50), (50, 50).",
      "Drill out from Ø5 × 9 deep in face B (underneath) to Ø6 right through at (20, 50).",
      "Drill out from Ø5 × 8 deep in face A (on top) to Ø6 right through at (30, 50).",
      "Drill out from Ø5 × 9 deep in face A (on top) to Ø7 right through at (40, 50).",
      "Drill Ø6 right through at (60, 50).",
    ]
}

test "holes that share a center are each listed once" {
  expect side_steps("100 50 5 A 8", "100 50 10 A 8 | 100 50 5")[1..] == [
    "Drill out from Ø5 × 8 deep in face A (on top) to Ø5 right through at (100, 50).",
    "Drill Ø10 × 8 deep in face A (on top) at (100, 50).",
  ]
  expect side_steps("100 50 5 B 6 | 100 50 5 A 6", "100 50 8")[1..] == [
    "Drill out from Ø5 × 6 deep in face A (on top) and Ø5 × 6 deep in face B (underneath) to Ø8 right through at (100, 50).",
  ]
  expect side_steps("100 50 5 | 100 50 10 A 3", "100 50 5 | 100 50 10 A 4")[1..]
    == ["Drill out from Ø10 × 3 deep in face A (on top) to Ø10 × 4 deep at (100, 50)."]
}

test "a hole that's kept isn't drilled out, and nor is one that lies inside it" {
  expect side_steps("100 50 5 A 8", "100 50 5 A 8 | 100 50 10 A 8")
    == [lay, "Drill Ø10 × 8 deep in face A (on top) at (100, 50)."]
  job = job_of(drilled_side("100 50 5 A 8 | 100 50 8"), drilled_side("100 50 8"))
  expect stacks_in(job).map(stack => stack.fate()) == [:reuse]
}

fn top(length: Int, right_depth: Int = 30) -> Text {
  "T,Top,1,Oak,{length},580,18,lengthwise,,0 50 8 W1 30 | {length} 50 8 W2 {right_depth}"
}

test "the hole in a trimmed end is drilled out, unless the trim leaves it just deep enough" {
  cut = "Cut 10 mm off the right end (W2), leaving 954."
  expect steps_in(job_of(top(964), top(954)))
    == [lay, cut, "Drill out from Ø8 × 20 deep in edge W2 to Ø8 × 30 deep at (954, 50)."]
  expect steps_in(job_of(top(964), top(954, right_depth: 20))) == [lay, cut]
}

test "a trim that would leave a hole too near the cut is shared between the two ends" {
  expect steps_in(job_of(top(964), top(933)))[1..] == [
    "Cut 15.5 mm off the left end (W1), leaving 948.5.",
    "Cut 15.5 mm off the right end (W2), leaving 933.",
    "Drill out from Ø8 × 14.5 deep in edge W1 to Ø8 × 30 deep at (0, 50).",
    "Drill out from Ø8 × 14.5 deep in edge W2 to Ø8 × 30 deep at (933, 50).",
  ]
  expect steps_in(job_of(top(964), top(931)))[1..] == [
    "Cut 33 mm off the right end (W2), leaving 931.",
    "Drill Ø8 × 30 deep in edge W2 at (931, 50).",
  ]
}

test "a part slides along a hole in an edge until it clears another hole" {
  job = job_of(
    "T,,1,Oak,500,200,18,l,,0 50 8 W1 30 | 5 150 8 | 450 100 8",
    "T,,1,Oak,420,200,18,l,,0 50 8 W1 30",
  )
  expect steps_in(job)[1..] == [
    "Cut 12 mm off the left end (W1), leaving 488.",
    "Cut 68 mm off the right end (W2), leaving 420.",
    "Drill out from Ø8 × 18 deep in edge W1 to Ø8 × 30 deep at (0, 50).",
  ]
}

test "one of two shelves has the old hole drilled out, and so does a shelf by itself" {
  var job = job_of(
    "T,Top,1,Oak,1004,400,18,lengthwise,,100 150 5",
    "H,Shelf,2,Oak,500,400,18,lengthwise,,100 150 8",
  )
  drill_out = "Drill out from Ø5 right through to Ø8 right through at (100, 150)."
  expect outline_of(job) == ["1 T>H+H"]
  expect steps_in(job)[2..] == [
    "Part 1: {drill_out}",
    "Part 1: Label it H Shelf.",
    "Part 2: Drill Ø8 right through at (100, 150).",
    "Part 2: Label it H Shelf.",
  ]

  job.shop.can_make_several = false
  expect outline_of(job) == ["1 T>H", "cut 1 H"]
  expect steps_in(job)
    == [lay, "Cut 504 mm off the right end (W2), leaving 500.", drill_out, "Relabel it H Shelf."]
}

test "a piece that's right already is chosen first, but one to drill out can be moved there" {
  old_rows =
    "{drilled_side("100 50 8 A 12", code: "A")}\n{drilled_side("100 50 5 A 12", code: "B")}"
  var job = job_of(old_rows, drilled_side("100 50 8 A 12", code: "N"))
  job.shop.can_make_several = each(true, false)
  shown = stacks_in(job)
  expect outline_of(job) == ["1 A>N", "1 B>"] and shown[0].fate() == :reuse

  expect make_move(edit job, Move { piece: "B", from: [], to: "N", count: 1 }) == 1
  expect outline_of(job) == ["1 A>", "1 B>N"] and stacks_in(job)[1].fate() == :rework
  expect steps_in(job)[1]
    == "Drill out from Ø5 × 12 deep in face A (on top) to Ø8 × 12 deep at (100, 50)."
}

test "ten doors get one ticket, which drills both cups 1 deeper" with test_tabs {
  set_time_limit(120s)
  door = "D,Door,1,Oak,700,400,18,lengthwise,,100 22 35 B 12 | 600 22 35 B 12"
  tab = plan_for(door, door.replace("B 12", "B 13"), cut: 10)
  tab.click("Parts lists")
  tab.type("New wardrobes to build", "10")
  tab.press("enter")
  tab.reload()
  expect totals(tab) == ["0", "10", "0", "0"]
  expect tab.texts(css(".stack-row")) == ["10 D Door Rework: 2 holes"]

  tab.click("Tickets")
  expect tab.texts(css(".ticket :is(strong, .count, ol li)")) == [
    "Ticket 1 of 1",
    "10 ×",
    lay,
    "Drill out from Ø35 × 12 deep in face B (underneath) to Ø35 × 13 deep at (100, 22), (600, 22).",
  ]
  expect marks_in(tab) == [0, 2, 0, 0] and tab.count(css(".overlay .underneath")) == 2
}

// How many holes are drawn as kept, drilled out, drilled afresh and cut away.
fn marks_in(tab: BrowserTab) -> List<Int> {
  ["kept", "enlarged", "added", "removed"].map(mark => {
    tab.count(css(".overlay .hole[data-mark={mark}]"))
  })
}

test "the drawing and its key tell the four kinds of hole apart" with test_tabs {
  set_time_limit(120s)
  tab = plan_for(
    "S,Side,1,Oak,800,400,18,l,,100 50 5 | 200 50 5 | 300 50 5 | 750 50 9",
    drilled_side("100 50 8 | 200 50 5 | 300 50 5 | 400 50 4 | 500 50 4 | 600 50 4"),
  )
  expect marks_in(tab) == [2, 1, 3, 1] and tab.count(css(".overlay .ring")) == 1
  expect tab.texts(css(".legend li:has(.hole)"))
    == ["Hole kept", "To drill", "To drill out", "Cut away", "Underneath"]
  expect tab.texts(css(".legend li:has(.ring)")) == ["To drill out"]
}

test "a hole to drill out is drawn once on a piece that makes several parts" with test_tabs {
  set_time_limit(120s)

  // The shelf that has it is turned round.
  tab = plan_for("T,,1,Oak,1004,400,18,l,,904 250 5", "H,,2,Oak,500,400,18,l,,100 150 8")
  expect marks_in(tab) == [0, 1, 1, 0]
  expect tab.texts(css(".steps li"))
    .has("Part 2: Drill out from Ø5 right through to Ø8 right through at (100, 150).")
}

test "a move that needs a hole drilled out is offered, and gets a ticket" with test_tabs {
  set_time_limit(120s)
  old_rows =
    "{drilled_side("100 50 8 A 12", code: "A")}\n{drilled_side("100 50 5 A 12", code: "B")}"
  tab = plan_for(old_rows, drilled_side("100 50 8 A 12", code: "N"))
  tab.click("1 × B Side → Scrap")
  expect tab.texts(css(".choice")) == ["N Side Rework: 1 hole"]
  tab.click("Move to N Side")
  tab.click("Tickets")
  expect tab.texts(css("tbody tr:has(td + td)"))
    == ["A Side 700 × 400 × 18 1 Scrap", "B Side 700 × 400 × 18 1 Ticket 1 N Side"]
  expect tab.texts(css(".ticket ol li")).count(step => step.starts_with("Drill out")) == 1
}

test "the sample supplies as much as it did, and has the same mark" with test_tabs {
  tab = open_tab("/")
  expect tab.is_visible("They supply 63.08 m² of the 102.35 m² needed for 12 wardrobes.")
  expect tab.texts(css(".plan-mark")) == ["Plan mark 9336-4529"]
}

test "a hole in a trimmed end is drawn as drilled out or kept, and not as cut away" with test_tabs {
  set_time_limit(120s)
  (depth, marks) = each((30, [1, 1, 0, 0]), (20, [2, 0, 0, 0]))
  expect marks_in(plan_for(top(964), top(954, right_depth: depth))) == marks
}
