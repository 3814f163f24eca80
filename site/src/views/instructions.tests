import ../rules/fit { Placement }
import ../rules/pose { Turn }
import ../rules/sawing { sawing_for }
import ../testing/panels { mm }

const door = Part {
  code: "DR",
  name: "Door",
  quantity: 1,
  panel: Panel { length: 900, width: 500, thickness: 18, finished: [:w1] },
}

test "the steps follow the piece from the way it's laid to its new label" {
  holes: List<Hole> = [
    Hole { x: 10, y: 20, diameter: 5, bore: :face_b(12) },
    Hole { x: 0, y: 20.5, diameter: 8, bore: :edge(:w1, 30) },
    Hole { x: 42, y: 20, diameter: 5, bore: :face_b(12) },
  ]
  panel = Panel { length: 400, width: 300, thickness: 18, finished: [:w2], holes }
  at = Placement { pose: Pose { turn: :quarter, is_flipped: true }, x: 30, y: 0 }
  pairing = Pairing(door, Part { code: "SH", name: "Shelf", quantity: 1, panel }, at)
  expect brief_work(Stack { piece: door, count: 1, pairings: [pairing] })
    == "Rework: flip, 3 cuts, 1 edge, 3 holes"
  expect steps_for(door, pairing) == [
    "Lay it as drawn, with its old face B up and its old edge W1 nearest you. They're now face A and edge L1.",
    "Cut 600 mm off the far edge (L2), leaving 300.",
    "Cut 30 mm off the left end (W1), leaving 470.",
    "Cut 70 mm off the right end (W2), leaving 400.",
    "Finish the right end (W2).",
    "Drill Ø5 × 12 deep in face B (underneath) at (10, 20), (42, 20).",
    "Drill Ø8 × 30 deep in edge W1 at (0, 20.5).",
    "Leave the old finish on the near edge (L1), though it isn't needed.",
    "Relabel it SH Shelf.",
  ]
}

test "an unchanged part has no steps" {
  expect steps_for(door, Pairing(door, door, Placement { pose: Pose {}, x: 0, y: 0 })).is_empty()
}

test "several parts are sawn out first, and then each is finished, drilled and labeled" {
  holes: List<Hole> = [Hole { x: 10, y: 20, diameter: 5 }]
  shelf = Part {
    code: "SH",
    name: "Shelf",
    quantity: 1,
    panel: Panel { ..door.panel, length: 300, holes },
  }

  rail = Part {
    code: "RL",
    name: "Rail",
    quantity: 1,
    panel: Panel { length: 498, width: 100, thickness: 18 },
  }

  var stack = Stack { piece: door, count: 1 }
  for (part, turn, x, y) in [
    (shelf, Turn.straight, 0, 0),
    (shelf, Turn.straight, 304, 0),
    (rail, Turn.quarter, 2, 608),
  ] {
    at = Placement { pose: Pose { turn }, x: mm(x), y: mm(y) }
    stack.pairings.push(Pairing(door, part, at))
  }

  stack.cuts =
    sawing_for(door.panel.outline(), stack.places(), 4)?.cuts else panic("it can be sawn")
  expect brief_work(stack) == "Rework: 4 cuts, 1 edge, 2 holes"
  expect stack_steps(stack, 4) == [
    "Lay it with face A up and edge L1 nearest you. Put each bit back that way after each cut.",
    "Cut the piece (900 × 500) at 708 mm from its left end (W1), leaving the bit with parts 1–3 (708 × 500) and an offcut (188 × 500).",
    "Cut the bit with parts 1–3 (708 × 500) at 604 mm from its left end (W1), leaving the bit with parts 1–2 (604 × 500) and the bit with part 3 (100 × 500).",
    "Cut the bit with parts 1–2 (604 × 500) at 300 mm from its left end (W1), leaving part 1 (300 × 500) and part 2 (300 × 500).",
    "Cut the bit with part 3 (100 × 500) at 498 mm from its near edge (L1), leaving part 3 (100 × 498).",
    "Part 1: Drill Ø5 right through at (10, 20).",
    "Part 1: Label it SH Shelf.",
    "Part 2: Finish the left end (W1).",
    "Part 2: Drill Ø5 right through at (10, 20).",
    "Part 2: Label it SH Shelf.",
    "Part 3: Turn it so that its old face A is up, and the edge that faced W1 is nearest you. They're now face A and edge L1.",
    "Part 3: Label it RL Rail.",
  ]
}
