import ./panel { Hole }
import ./part { Part }
import ./pose { all_poses }

const top = Panel { length: 1004, width: 400, thickness: 18 }

const shelves = [
  Batch {
    part: Part { code: "H", name: "", quantity: 2, panel: Panel { ..top, length: 500 } },
    count: 2,
  },
]

const both = Layout {
  parts: [
    Placed { to: 0, at: Placement { pose: Pose {}, x: 0, y: 0 } },
    Placed { to: 0, at: Placement { pose: Pose { turn: :half }, x: 0, y: 0 } },
  ],
  cuts: [SawCut { bit: top.outline(), fence: :w1, size: 500 }],
}

const sharing = Shop { can_make_several: true }

test "two parts need the setting, the kerf between them, and a cut that parts them" {
  expect both.is_sound(top, shelves, sharing)
  expect not both.is_sound(top, shelves, Shop {})
  expect not both.is_sound(top, shelves, Shop { ..sharing, kerf: 4.01 })
  expect not Layout { ..both, cuts: [] }.is_sound(top, shelves, sharing)
  expect not Layout { ..both, parts: [both.parts[0], both.parts[0]] }.is_sound(
    top, shelves, sharing,
  )
}

test "an unwanted hole in the second part spoils the layout" {
  expect not both.is_sound(
    Panel { ..top, holes: [Hole { x: 900, y: 50, diameter: 5 }] },
    shelves,
    sharing,
  )
}

test "a footprint and a pose give the placement back" {
  part = Panel { ..top, length: 300, width: 100 }
  for pose in all_poses {
    at = Placement { pose, x: 10, y: 25 }
    expect placement_of(footprint(top, part, at), top, pose) == at
  }

  turned = Placement { pose: Pose { turn: :quarter }, x: 10, y: 25 }
  expect footprint(top, part, turned) == Bounds { left: 25, right: 125, near: 90, far: 390 }
}
