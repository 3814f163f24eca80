const door = Panel {
  length: 700,
  width: 400,
  thickness: 18,
  grain: :lengthwise,
  finished: [:l1, :w1],
  holes: [
    Hole { x: 100, y: 22, diameter: 35, bore: :face_b(13) },
    Hole { x: 0, y: 50, diameter: 8, bore: :edge(:w1, 30) },
  ],
}

test "a quarter turn carries the grain, the edges and the holes round" {
  expect Pose { turn: :quarter }.lay(door) == Panel {
    length: 400,
    width: 700,
    thickness: 18,
    grain: :crosswise,
    finished: [:w2, :l1],
    holes: [
      Hole { x: 378, y: 100, diameter: 35, bore: :face_b(13) },
      Hole { x: 350, y: 0, diameter: 8, bore: :edge(:l1, 30) },
    ],
  }
}

test "a flip brings the blind holes in face B to the top" {
  flipped = Pose { is_flipped: true }.lay(door)
  expect flipped.finished == [:l2, :w1]
  expect flipped.holes[0] == Hole { x: 100, y: 378, diameter: 35, bore: :face_a(13) }
}

test "the eight poses all differ, and each can be undone" {
  expect Set.of(all_poses).size == 8
  for pose in all_poses {
    expect all_poses.count(back => back.lay(pose.lay(door)) == door) == 1
  }
}
