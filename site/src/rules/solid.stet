// A panel as a solid block of board, for the claims about holes. It calls none of the code that it
// checks, and none of it is built into the page. Sizes are in hundredths of a millimeter.
import ./panel { Edge, Hole, Panel }
import ./pose { Pose }

// x and y are measured as a hole's are, and z is the height above face B.
pub spec data Point { x: Int, y: Int, z: Int }

// How far a point is inside one of the panel's edges. It's below zero for a point beyond that edge.
pub spec fn inset(point: Point, edge: Edge, panel: Panel) -> Int {
  match edge {
    :l1 => point.y
    :l2 => panel.width.units - point.y
    :w1 => point.x
    :w2 => panel.length.units - point.x
  }
}

// Whether (x, y) is over the board that a drill has taken away. For a hole in a face, that counts
// the whole square round it.
spec fn is_over_hole(hole: Hole, x: Int, y: Int) -> Bool {
  (dx, dy) = (x - hole.x.units, y - hole.y.units)
  is_in_column = -hole.diameter.units <= 2 * dx <= hole.diameter.units
  is_in_row = -hole.diameter.units <= 2 * dy <= hole.diameter.units
  match hole.bore {
    :edge(:l1, depth) => is_in_column and 0 <= dy <= depth.units
    :edge(:l2, depth) => is_in_column and 0 <= -dy <= depth.units
    :edge(:w1, depth) => is_in_row and 0 <= dx <= depth.units
    :edge(:w2, depth) => is_in_row and 0 <= -dx <= depth.units
    else => is_in_column and is_in_row
  }
}

pub spec fn is_drilled_out(point: Point, hole: Hole, panel: Panel) -> Bool {
  top = panel.thickness.units
  is_in_layer = match hole.bore {
    :through => true
    :face_a(depth) => point.z >= top - depth.units
    :face_b(depth) => point.z <= depth.units
    :edge(_, _) => -hole.diameter.units <= 2 * point.z - top <= hole.diameter.units
  }

  is_in_layer and is_over_hole(hole, point.x, point.y)
}

// Seen from above, the center of a hole in an edge is a line.
pub spec fn is_centered_on(point: Point, hole: Hole) -> Bool {
  (point.x == hole.x.units or hole.bore is :edge(:w1 | :w2, _))
    and (point.y == hole.y.units or hole.bore is :edge(:l1 | :l2, _))
}

// A drill that goes in at this edge breaks through neither face, and stops by the opposite edge.
pub spec fn is_buried(hole: Hole, edge: Edge, panel: Panel) -> Bool {
  every point: Point {
    if is_drilled_out(point, hole, panel) {
      0 < point.z < panel.thickness.units
        and if edge is :l1 | :l2 {
          0 <= point.y <= panel.width.units
        } else {
          0 <= point.x <= panel.length.units
        }
    }
  }
}

// Where a point of the panel ends up when someone picks the panel up and lays it in this pose.
pub spec fn carried(point: Point, pose: Pose, panel: Panel) -> Point {
  start = if pose.is_flipped { rolled_over(point, panel) } else { point }
  once = turned(start, panel.width.units)
  twice = turned(once, panel.length.units)
  match pose.turn {
    :straight => start
    :quarter => once
    :half => twice
    :three_quarters => turned(twice, panel.width.units)
  }
}

spec fn rolled_over(point: Point, panel: Panel) -> Point {
  Point { x: point.x, y: panel.width.units - point.y, z: panel.thickness.units - point.z }
}

// A quarter turn, counterclockwise, of a block whose far edge is at `far`.
spec fn turned(point: Point, far: Int) -> Point {
  Point { x: far - point.y, y: point.x, z: point.z }
}

// Hands can't make a mirror image. Steps along, across and up the panel stay right-handed, so it's
// reversed as seen from above just when it's upside down.
pub proof fn carrying_never_mirrors(point: Point, pose: Pose, panel: Panel) {
  spec from = carried(point, pose, panel)
  spec along = carried(Point { ..point, x: point.x + 1 }, pose, panel)
  spec across = carried(Point { ..point, y: point.y + 1 }, pose, panel)
  spec up = carried(Point { ..point, z: point.z + 1 }, pose, panel)
  claim (along.x - from.x) * (across.y - from.y) - (along.y - from.y) * (across.x - from.x)
    == up.z - from.z
}
