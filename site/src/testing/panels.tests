// Sizes, holes, panels and parts, for the tests that need no list.
import random
import ../rules/panel { Bore, Edge, Grain, Hole, Length, Mm, Panel }
import ../rules/part { Part }

pub fn mm(whole: Int) -> Mm { Mm.units(100 * whole) }

pub fn board(code: Str, length: Length = 600) -> Part {
  Part { code, name: "", quantity: 2, panel: Panel { length, width: 400, thickness: 18 } }
}

// Whole millimeters and even diameters, so that trying every millimeter misses nothing. Each side
// is from `least` to `most`, and a hole in an edge has to be in W1.
pub fn small_panel(
  edit rng: random.Rng,
  least: Int,
  most: Int,
  most_holes: Int,
  bores: [Bore],
) -> Panel {
  (length, width) = (least + rng.below(most - least + 1), least + rng.below(most - least + 1))
  var holes = List<Hole>()
  for _ in 0..rng.below(most_holes + 1) {
    bore = bores[rng.below(bores.size)]
    x = if bore is :edge(_, _) { 0 } else { 1 + rng.below(length - 1) }
    holes.push(Hole { x: mm(x), y: mm(1 + rng.below(width - 1)), diameter: 2, bore })
  }

  finished = Edge.all.filter(_ => rng.below(2) == 0)
  Panel {
    length: mm(length),
    width: mm(width),
    thickness: 2,
    grain: Grain.all[rng.below(3)],
    finished,
    holes,
  }
}

// A hole for a small panel.
pub fn hole_in_edge(panel: Panel, edge: Edge, along: Int, depth: Int) -> Hole {
  (x, y) = match edge {
    :l1 => (mm(along), mm(0))
    :l2 => (mm(along), panel.width)
    :w1 => (mm(0), mm(along))
    :w2 => (panel.length, mm(along))
  }

  Hole { x, y, diameter: 2, bore: :edge(edge, mm(depth)) }
}
