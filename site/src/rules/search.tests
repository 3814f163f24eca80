import random
import ../testing/panels { hole_in_edge, mm, small_panel }
import ./fit { is_sound }
import ./panel { Bore, Edge, Hole }
import ./pose { Pose }

const blank = Panel { length: 800, width: 400, thickness: 18, grain: :lengthwise }

test "each obstacle is named" {
  shop = Shop {}
  expect best_fit(blank, Panel { ..blank, thickness: 16 }, shop) == :impossible(:thickness)
  expect best_fit(blank, Panel { ..blank, material: "Oak" }, shop) == :impossible(:material)
  expect best_fit(blank, Panel { ..blank, length: 401, width: 401 }, shop) == :impossible(:size)
  expect best_fit(blank, Panel { ..blank, grain: :crosswise }, shop) == :impossible(:grain)

  drilled = Panel { ..blank, holes: [Hole { x: 400, y: 200, diameter: 5 }] }
  expect best_fit(drilled, Panel { ..blank, length: 500 }, shop) == :impossible(:holes)
}

test "a part is found in a gap between holes that's only just wide enough" {
  piece = Panel {
    ..blank,
    holes: [Hole { x: 50, y: 37, diameter: 8 }, Hole { x: 664, y: 37, diameter: 8 }],
  }

  expect best_fit(piece, Panel { ..blank, length: 600 }, Shop {}) is :possible(at, _) and at.x == 57
  expect best_fit(piece, Panel { ..blank, length: 600.01 }, Shop {}) == :impossible(:holes)
}

const bores: List<Bore> = [:through, :through, :face_a(1), :face_b(1), :edge(:w1, 2)]

fn least_effort_anywhere(
  piece: Panel,
  part: Panel,
  shop: Shop,
  step: Mm = 1,
  count: Int = 10,
) -> Int? {
  var efforts = List<Int>()
  for pose in all_poses {
    for x in 0..count {
      for y in 0..count {
        at = Placement { pose, x: step * x, y: step * y }
        if is_sound(piece, part, at, shop) { efforts.push(work_for(piece, part, at).effort()) }
      }
    }
  }

  efforts.min()
}

test "the search does as well as trying every pose at every millimeter" {
  set_time_limit(120s)
  var rng = random.new(1), possible = 0, blocked_by_holes = 0
  for _ in 0..600 {
    piece = small_panel(edit rng, 6, 11, 5, bores)
    part = small_panel(edit rng, 3, 8, 3, bores)
    shop = Shop { can_flip: rng.below(2) == 0, clearance: mm(rng.below(2)) }
    least = least_effort_anywhere(piece, part, shop)
    match best_fit(piece, part, shop) {
      :possible(at, effort) => {
        expect is_sound(piece, part, at, shop) and least == effort
        possible += 1
      }
      :impossible(obstacle) => {
        expect least is none
        if obstacle == :holes { blocked_by_holes += 1 }
      }
    }
  }

  expect possible > 100 and blocked_by_holes > 100
}

// A piece with holes in its edges, and a part whose holes mostly line up with those.
fn doweled_pair(edit rng: random.Rng) -> (Panel, Panel) {
  var piece = small_panel(edit rng, 8, 13, 1, bores)
  (x, y) = (rng.below(3), rng.below(3))
  (length, width) = (piece.length - mm(x + rng.below(3)), piece.width - mm(y + rng.below(3)))
  var part = Panel { ..piece, length, width, holes: [] }
  for edge in Edge.all {
    if rng.below(2) == 0 { continue }
    along = 1 + rng.below(3)
    offset = if edge is :l1 | :l2 { x } else { y }
    piece.holes.push(hole_in_edge(piece, edge, along + offset, 1 + rng.below(3)))
    if rng.below(5) > 0 {
      part.holes.push(hole_in_edge(part, edge, along, 1 + rng.below(3)))
    }
  }

  (piece, part)
}

// It takes half millimeters, since a trim has to leave some of a hole, however little.
test "the search does as well as trying every place, when holes in edges may be trimmed" {
  set_time_limit(120s)
  var rng = random.new(2), drilled_out = 0
  for _ in 0..1000 {
    (piece, part) = doweled_pair(edit rng)
    shop = Shop { can_flip: rng.below(2) == 0, clearance: mm(rng.below(2)) }
    least = least_effort_anywhere(piece, part, shop, step: 0.5, count: 19)
    match best_fit(piece, part, shop) {
      :possible(at, effort) => {
        expect is_sound(piece, part, at, shop) and least == effort
        if not work_for(piece, part, at).drill_outs.is_empty() { drilled_out += 1 }
      }
      :impossible(_) => expect least is none
    }
  }

  expect drilled_out > 100
}

test "a part slides along a hole in any edge, just far enough to clear another hole" {
  pose = all_poses[each(0..8)]
  dowel = Hole { x: 0, y: 50, diameter: 8, bore: :edge(:w1, 30) }
  piece = pose.lay(Panel { ..blank, holes: [dowel, Hole { x: 5, y: 150, diameter: 8 }] })
  part = pose.lay(Panel { ..blank, length: 769, holes: [dowel] })
  expect best_fit(piece, part, Shop { can_flip: false }) is :possible(at, _)
    and work_for(piece, part, at).drill_outs.map(it => it.from.bore)
      == [:edge(pose.move_edge(:w1), 18)]
}
