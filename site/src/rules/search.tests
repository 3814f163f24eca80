import random
import ./fit { is_sound }
import ./panel { Bore, Edge, Grain, Hole }
import ./pose { Pose }

const blank = Panel { length: 800, width: 400, thickness: 18, grain: :lengthwise }

test "each obstacle is named" {
  shop = Shop {}
  expect best_fit(blank, Panel { ..blank, thickness: 16 }, shop) == :impossible(:thickness)
  expect best_fit(blank, Panel { ..blank, material: "Oak" }, shop) == :impossible(:material)
  expect best_fit(blank, Panel { ..blank, length: 401, width: 401 }, shop) == :impossible(:size)
  expect best_fit(blank, Panel { ..blank, grain: :crosswise }, shop) == :impossible(:grain)

  drilled = Panel { ..blank, holes: [Hole { x: 400, y: 200, diameter: 5 }] }
  expect best_fit(drilled, Panel { ..blank, length: 500 }, shop) == :impossible(:holes)
}

test "a part is found in a gap between holes that's only just wide enough" {
  piece = Panel {
    ..blank,
    holes: [Hole { x: 50, y: 37, diameter: 8 }, Hole { x: 664, y: 37, diameter: 8 }],
  }

  expect best_fit(piece, Panel { ..blank, length: 600 }, Shop {}) is :possible(at, _) and at.x == 57
  expect best_fit(piece, Panel { ..blank, length: 600.01 }, Shop {}) == :impossible(:holes)
}

// Whole millimeters and even diameters, so that trying every millimeter misses nothing.
fn small_panel(edit rng: random.Rng, least: Int, most_holes: Int) -> Panel {
  (length, width) = (least + rng.below(6), least + rng.below(6))
  bores: List<Bore> = [:through, :through, :face_a(1), :face_b(1), :edge(:w1, 2)]
  var holes = List<Hole>()
  for _ in 0..rng.below(most_holes + 1) {
    bore = bores[rng.below(5)]
    x = if bore is :edge(_, _) { 0 } else { 1 + rng.below(length - 1) }
    holes.push(Hole { x: mm(x), y: mm(1 + rng.below(width - 1)), diameter: 2, bore })
  }

  finished = Edge.all.filter(_ => rng.below(2) == 0)
  Panel {
    length: mm(length),
    width: mm(width),
    thickness: 2,
    grain: Grain.all[rng.below(3)],
    finished,
    holes,
  }
}

fn mm(whole: Int) -> Mm { Mm.units(100 * whole) }

fn least_effort_anywhere(piece: Panel, part: Panel, shop: Shop) -> Int? {
  var efforts = List<Int>()
  for pose in all_poses {
    for x in 0..10 {
      for y in 0..10 {
        at = Placement { pose, x: mm(x), y: mm(y) }
        if is_sound(piece, part, at, shop) { efforts.push(work_for(piece, part, at).effort()) }
      }
    }
  }

  efforts.min()
}

test "the search does as well as trying every pose at every millimeter" {
  set_time_limit(120s)
  var rng = random.new(1), possible = 0, blocked_by_holes = 0
  for _ in 0..600 {
    (piece, part) = (small_panel(edit rng, 6, 5), small_panel(edit rng, 3, 3))
    shop = Shop { can_flip: rng.below(2) == 0, clearance: mm(rng.below(2)) }
    least = least_effort_anywhere(piece, part, shop)
    match best_fit(piece, part, shop) {
      :possible(at, effort) => {
        expect is_sound(piece, part, at, shop) and least == effort
        possible += 1
      }
      :impossible(obstacle) => {
        expect least is none
        if obstacle == :holes { blocked_by_holes += 1 }
      }
    }
  }

  expect possible > 100 and blocked_by_holes > 100
}
