import ../rules/fit { Placement }

const door = Part {
  code: "DR",
  name: "Door",
  quantity: 1,
  panel: Panel { length: 900, width: 500, thickness: 18, finished: [:w1] },
}

test "the steps follow the piece from the way it's laid to its new label" {
  holes: List<Hole> = [
    Hole { x: 10, y: 20, diameter: 5, bore: :face_b(12) },
    Hole { x: 0, y: 20.5, diameter: 8, bore: :edge(:w1, 30) },
    Hole { x: 42, y: 20, diameter: 5, bore: :face_b(12) },
  ]
  panel = Panel { length: 400, width: 300, thickness: 18, finished: [:w2], holes }
  at = Placement { pose: Pose { turn: :quarter, is_flipped: true }, x: 30, y: 0 }
  pairing = Pairing(door, Part { code: "SH", name: "Shelf", quantity: 1, panel }, at)
  expect brief_work(pairing) == "Rework: flip, 3 cuts, 1 edge, 3 holes"
  expect steps_for(door, pairing) == [
    "Lay it as drawn, with its old face B up and its old edge W1 nearest you. They're now face A and edge L1.",
    "Cut 600 mm off the far edge (L2), leaving 300.",
    "Cut 30 mm off the left end (W1), leaving 470.",
    "Cut 70 mm off the right end (W2), leaving 400.",
    "Finish the right end (W2).",
    "Drill Ø5 × 12 deep in face B (underneath) at (10, 20), (42, 20).",
    "Drill Ø8 × 30 deep in edge W1 at (0, 20.5).",
    "Leave the old finish on the near edge (L1), though it isn't needed.",
    "Relabel it SH Shelf.",
  ]
}

test "an unchanged part has no steps" {
  expect steps_for(door, Pairing(door, door, Placement { pose: Pose {}, x: 0, y: 0 })).is_empty()
}
