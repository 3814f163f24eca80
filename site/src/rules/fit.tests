import ../testing/panels { mm }
import ./panel { Bore, Length }

const blank = Panel { length: 800, width: 400, thickness: 18, material: "Oak", grain: :lengthwise }
const shelf = Panel { ..blank, length: 600 }

fn fits(piece: Panel, part: Panel, x: Mm = 0, pose: Pose = Pose {}, shop: Shop = Shop {}) -> Bool {
  is_sound(piece, part, Placement { pose, x, y: 0 }, shop)
}

fn drilled(panel: Panel, hole: Hole) -> Panel { Panel { ..panel, holes: [hole] } }

test "a part has to lie wholly on the piece" {
  expect fits(blank, shelf) and fits(blank, shelf, x: 200)
  expect not fits(blank, shelf, x: 200.01) and not fits(blank, shelf, x: -0.01)
  expect not fits(blank, Panel { ..shelf, width: 400.01 })
}

test "the thickness and the material have to match, but not the material's capitals" {
  expect not fits(blank, Panel { ..shelf, thickness: 16 })
  expect not fits(blank, Panel { ..shelf, material: "White" })
  expect fits(blank, Panel { ..shelf, material: "OAK" })
}

test "a material's name matches in any alphabet, however its accents were typed" {
  (was, now) = each(("Chêne", "CHÊNE"), ("Дуб", "дуб"), ("Ch\u{ea}ne", "Che\u{302}ne"))
  expect fits(Panel { ..blank, material: was }, Panel { ..shelf, material: now })
  expect not fits(Panel { ..blank, material: was }, Panel { ..shelf, material: "Бук" })
}

test "a piece may be turned across its grain only for a part that doesn't mind" {
  square = Panel { ..blank, length: 300, width: 300 }
  sideways = Pose { turn: :quarter }
  expect not fits(blank, square, pose: sideways)
  expect fits(blank, Panel { ..square, grain: :any }, pose: sideways)
  expect fits(blank, Panel { ..square, grain: :crosswise }, pose: sideways)
}

test "a piece whose grain isn't known can't be a part that needs one" {
  expect not fits(Panel { ..blank, grain: :any }, shelf)
}

test "a hole that's cut away has to clear the cut" {
  expect fits(drilled(blank, Hole { x: 607, y: 50, diameter: 8 }), shelf)
  expect not fits(drilled(blank, Hole { x: 606.99, y: 50, diameter: 8 }), shelf)
  expect fits(drilled(blank, Hole { x: 604, y: 50, diameter: 8 }), shelf, shop: Shop {
    clearance: 0,
  })
}

test "the gap is just the clearance beyond each of the part's four edges" {
  part = Panel { ..blank, length: 600, width: 200 }
  at = Placement { pose: Pose {}, x: 100, y: 100 }
  pin = Hole { x: 400, y: 200, diameter: 8 }
  for (clear, too_near) in [
    (Hole { ..pin, y: 93 }, Hole { ..pin, y: 93.01 }),
    (Hole { ..pin, y: 307 }, Hole { ..pin, y: 306.99 }),
    (Hole { ..pin, x: 93 }, Hole { ..pin, x: 93.01 }),
    (Hole { ..pin, x: 707 }, Hole { ..pin, x: 706.99 }),
    (Hole { ..pin, y: 0, bore: :edge(:l1, 97) }, Hole { ..pin, y: 0, bore: :edge(:l1, 97.01) }),
    (Hole { ..pin, y: 400, bore: :edge(:l2, 97) }, Hole { ..pin, y: 400, bore: :edge(:l2, 97.01) }),
    (Hole { ..pin, x: 0, bore: :edge(:w1, 97) }, Hole { ..pin, x: 0, bore: :edge(:w1, 97.01) }),
    (Hole { ..pin, x: 800, bore: :edge(:w2, 97) }, Hole { ..pin, x: 800, bore: :edge(:w2, 97.01) }),
  ] {
    expect is_sound(drilled(blank, clear), part, at, Shop {})
    expect not is_sound(drilled(blank, too_near), part, at, Shop {})
  }
}

test "a hole in an edge is gone only once its whole depth is" {
  piece = drilled(blank, Hole { x: 0, y: 50, diameter: 8, bore: :edge(:w1, 30) })
  expect not fits(piece, shelf, x: 32) and fits(piece, shelf, x: 33)
}

test "a hole in a trimmed edge has the depth that's left, and needs the gap once none is" {
  (edge, at_old, at_new) = each(
    (Edge.w1, (0, 150), (0, 140)),
    (Edge.w2, (800, 150), (780, 140)),
    (Edge.l1, (150, 0), (140, 0)),
    (Edge.l2, (150, 400), (140, 380)),
  )
  part = Panel { ..blank, length: 780, width: 380 }
  at = Placement { pose: Pose {}, x: 10, y: 10 }
  cases: List<(Length, Length, Bool)> = [
    (30, 20, true),
    (30, 30, true),
    (30, 19.99, false),
    (10.01, 30, true),
    (10, 30, false),
    (7.01, 30, false),
    (7, 30, true),
  ]
  for (was, now, is_allowed) in cases {
    piece = drilled(blank, dowel_at(at_old, :edge(edge, was)))
    expect is_sound(piece, drilled(part, dowel_at(at_new, :edge(edge, now))), at, Shop {})
      == is_allowed
  }
}

fn dowel_at(place: (Int, Int), bore: Bore) -> Hole {
  Hole { x: mm(place.0), y: mm(place.1), diameter: 8, bore }
}

test "a hole stays only if one that's at least as large is wanted in its place and face" {
  hole = Hole { x: 300, y: 50, diameter: 5, bore: :face_a(12) }
  piece = drilled(blank, hole)
  expect fits(piece, drilled(shelf, hole))
  expect fits(piece, drilled(shelf, Hole { ..hole, x: 250 }), x: 50)
  expect not fits(piece, drilled(shelf, Hole { ..hole, y: 50.5 }))
  expect fits(piece, drilled(shelf, Hole { ..hole, diameter: 8 }))
  expect not fits(piece, drilled(shelf, Hole { ..hole, diameter: 4.99 }))
  expect not fits(piece, drilled(shelf, Hole { ..hole, bore: :face_b(12) }))
  expect not fits(piece, drilled(shelf, Hole { ..hole, bore: :face_a(10) }))
}

test "a hole may be made wider or deeper, but never narrower or shallower" {
  pin = Hole { x: 300, y: 50, diameter: 5 }
  bores: List<Bore> = [:face_a(12), :face_a(12.01), :face_b(12), :face_b(12.01), :through]
  can_become = [
    [true, true, false, false, true],
    [false, true, false, false, true],
    [false, false, true, true, true],
    [false, false, false, true, true],
    [false, false, false, false, true],
  ]
  for i, was in bores {
    for j, bore in bores {
      piece = drilled(blank, Hole { ..pin, bore: was })
      expect fits(piece, drilled(shelf, Hole { ..pin, bore })) == can_become[i][j]
      expect fits(piece, drilled(shelf, Hole { ..pin, diameter: 8, bore })) == can_become[i][j]
      expect not fits(piece, drilled(shelf, Hole { ..pin, diameter: 4.99, bore }))
      expect not fits(piece, drilled(shelf, Hole { ..pin, x: 300.01, diameter: 35, bore }))
    }
  }
}

test "a hole in an edge never becomes one in a face or in another edge" {
  dowel = Hole { x: 0, y: 0, diameter: 8, bore: :edge(:w1, 30) }
  expect fits(drilled(blank, dowel), drilled(shelf, Hole { ..dowel, bore: :edge(:w1, 31) }))
  for bore in [Bore.through, :face_a(17), :edge(:l1, 31)] {
    other = Hole { ..dowel, bore }
    expect not fits(drilled(blank, dowel), drilled(shelf, other))
    expect not fits(drilled(blank, other), drilled(shelf, Hole { ..dowel, bore: :edge(:w1, 40) }))
  }
}

test "a piece is flipped only where the workshop allows it" {
  flipped = Pose { is_flipped: true }
  expect fits(blank, shelf, pose: flipped)
  expect not fits(blank, shelf, pose: flipped, shop: Shop { can_flip: false })
}
