import ./pose { Pose }

const hinge = Hole { x: 150, y: 22, diameter: 35, bore: :face_a(13) }

const door = Panel {
  length: 800,
  width: 400,
  thickness: 18,
  finished: [:l1, :l2, :w1],
  holes: [hinge],
}

test "a trimmed edge is finished again, and a hole that's there isn't drilled again" {
  handle = Hole { x: 300, y: 350, diameter: 5 }
  part = Panel {
    ..door,
    length: 700,
    finished: [:l1, :w1],
    holes: [Hole { ..hinge, x: 110 }, handle],
  }

  expect work_for(door, part, Placement { pose: Pose {}, x: 40, y: 0 }) == Work {
    cuts: [Cut { edge: :w1, amount: 40 }, Cut { edge: :w2, amount: 60 }],
    to_finish: [:w1],
    to_drill: [handle],
    still_finished: [:l1, :l2],
  }
}

test "a spare finished edge is no work, but a missing one is" {
  at = Placement { pose: Pose {}, x: 0, y: 0 }
  expect not work_for(door, Panel { ..door, finished: [:l1] }, at).is_needed()
  expect work_for(door, Panel { ..door, finished: [:w2] }, at).is_needed()
}
