// Decides whether a new part may be taken from a given place in an old piece. Whoever suggests the
// place, this file has the last word.
import unicode
import ./panel { Edge, Hole, Mm, Panel }
import ./pose { Pose }
import ./solid { Point, carried, inset, is_centered_on, is_drilled_out }

pub type Clearance = Mm where 0 <= it <= 100, "Enter 0 to 100 mm."
pub type Kerf = Mm where 0 <= it <= 10, "Enter 0 to 10 mm."

// What this workshop allows. `clearance` is the least board between the new part and a hole that's
// cut away. The defaults are part of the saved format, and the page begins with the sample's.
pub data Shop {
  can_flip: Bool = true,
  clearance: Clearance = 3,
  can_make_several: Bool = false,
  kerf: Kerf = 4,
}

// The old piece is laid in `pose`, and the new part's near left corner is at (x, y) on it.
pub data Placement { pose: Pose, x: Mm, y: Mm }

pub fn is_sound(piece: Panel, part: Panel, at: Placement, shop: Shop) -> Bool {
  (shop.can_flip or not at.pose.is_flipped) and fits_as_laid(at.pose.lay(piece), part, at, shop)
}

// `laid` is the piece in the placement's pose. A search lays it once, and tries many places.
pub fn fits_as_laid(laid: Panel, part: Panel, at: Placement, shop: Shop) -> Bool {
  laid.thickness == part.thickness
    and has_material(laid, part)
    and has_grain(laid, part)
    and 0 <= at.x <= laid.length - part.length
    and 0 <= at.y <= laid.width - part.width
    and laid.holes.all(hole => is_harmless(hole, laid, part, at, shop))
}

// A search asks this at each place that it tries, so the quick test comes first.
pub fn has_material(piece: Panel, part: Panel) -> Bool {
  piece.material == part.material
    or unicode.name_key(piece.material) == unicode.name_key(part.material)
}

pub fn has_grain(laid: Panel, part: Panel) -> Bool {
  part.grain == :any or part.grain == laid.grain
}

// Takes a hole of the laid piece, and measures it from the new part's corner.
pub fn Placement.measure_from_part(self, hole: Hole) -> Hole {
  Hole { ..hole, x: hole.x - @x, y: hole.y - @y }
}

// How far the laid piece sticks out past one of the part's edges.
pub fn overhang(laid: Panel, part: Panel, at: Placement, edge: Edge) -> Mm {
  match edge {
    :l1 => at.y
    :l2 => laid.width - part.width - at.y
    :w1 => at.x
    :w2 => laid.length - part.length - at.x
  }
}

// A hole of the laid piece, as the new part has it after the cuts. One in an edge that's trimmed is
// then in the new edge, if the trim leaves any of it.
pub fn after_trim(hole: Hole, laid: Panel, part: Panel, at: Placement) -> Hole {
  moved = at.measure_from_part(hole)
  :edge(edge, depth) = hole.bore else return moved

  // These two are equal for any hole that a list can have, since its mouth is on the old edge.
  trim = min(overhang(laid, part, at, edge), moved.bounds().margin(edge, part.outline()))
  if not (0 < trim < depth) { return moved }
  shorter = Hole { ..moved, bore: :edge(edge, depth - trim) }
  match edge {
    :l1 => Hole { ..shorter, y: moved.y + trim }
    :l2 => Hole { ..shorter, y: moved.y - trim }
    :w1 => Hole { ..shorter, x: moved.x + trim }
    :w2 => Hole { ..shorter, x: moved.x - trim }
  }
}

// An old hole has to go with the offcut, unless it's wanted.
fn is_harmless(hole: Hole, laid: Panel, part: Panel, at: Placement, shop: Shop) -> Bool {
  bounds = at.measure_from_part(hole).bounds()
  bounds.right + shop.clearance <= 0
    or bounds.left - shop.clearance >= part.length
    or bounds.far + shop.clearance <= 0
    or bounds.near - shop.clearance >= part.width
    or is_wanted(hole, laid, part, at)
}

// Whether the new part has this very hole of the laid piece, or one that it can be drilled out to.
pub fn is_wanted(hole: Hole, laid: Panel, part: Panel, at: Placement) -> Bool {
  left = after_trim(hole, laid, part, at)
  part.holes.any(wanted => left.can_become(wanted))
}

// The claims below say what must never come out of the workshop, without using the tests above.

pub proof fn never_larger_or_of_another_thickness(
  piece: Panel,
  part: Panel,
  at: Placement,
  shop: Shop,
) {
  require is_sound(piece, part, at, shop)
  claim max(part.length.units, part.width.units) <= max(piece.length.units, piece.width.units)
  claim min(part.length.units, part.width.units) <= min(piece.length.units, piece.width.units)
  claim part.thickness == piece.thickness
}

pub proof fn never_against_the_workshop(piece: Panel, part: Panel, at: Placement, shop: Shop) {
  require is_sound(piece, part, at, shop)
  claim unicode.name_key(part.material) == unicode.name_key(piece.material)
  claim shop.can_flip or not at.pose.is_flipped
}

// Where a point of the old piece is on the new part.
pub spec fn on_part(point: Point, piece: Panel, at: Placement) -> Point {
  laid = carried(point, at.pose, piece)
  Point { x: laid.x - at.x.units, y: laid.y - at.y.units, z: laid.z }
}

pub proof fn never_over_an_edge(
  piece: Panel,
  part: Panel,
  at: Placement,
  shop: Shop,
  point: Point,
) {
  require is_sound(piece, part, at, shop)
  require every edge: Edge { inset(on_part(point, piece, at), edge, part) >= 0 }
  claim every edge: Edge { inset(point, edge, piece) >= 0 }
}

spec fn grain_runs_beside(edge: Edge, panel: Panel) -> Bool {
  panel.grain == if edge is :l1 | :l2 { :lengthwise } else { :crosswise }
}

// If the part needs its grain to run beside an edge, then it runs beside the edge of the piece that
// has been laid there.
pub proof fn never_against_the_grain(
  piece: Panel,
  part: Panel,
  at: Placement,
  shop: Shop,
  edge: Edge,
) {
  require is_sound(piece, part, at, shop)
  claim if grain_runs_beside(at.pose.move_edge(edge), part) { grain_runs_beside(edge, piece) }
}

// No unwanted hole remains. If a hole comes nearer to the part than the clearance, on any side, the
// part has a hole on the same center that takes away all the same board, but for what's trimmed
// off. This goes from the piece as it's listed, without trusting `lay` or `measure_from_part`.
pub proof fn every_hole_is_wanted_or_clear(
  piece: Panel,
  part: Panel,
  at: Placement,
  shop: Shop,
  index: Size,
  near: Point,
) {
  require is_sound(piece, part, at, shop) and index < piece.holes.size
  require is_drilled_out(near, piece.holes[index], piece)
  require every edge: Edge {
    inset(on_part(near, piece, at), edge, part) > -shop.clearance.units
  }

  spec hole = piece.holes[index]
  spec center = on_part(Point { x: hole.x.units, y: hole.y.units, z: 0 }, piece, at)
  claim any wanted in part.holes {
    (wanted.bore is :edge(_, _)) == (hole.bore is :edge(_, _))
      and is_centered_on(center, wanted)
      and every point: Point {
        if is_drilled_out(point, hole, piece) {
          is_drilled_out(on_part(point, piece, at), wanted, part)
            or (wanted.bore is :edge(edge, _) and inset(on_part(point, piece, at), edge, part) < 0)
        }
      }
  }
}

// The rules aren't kept by refusing everything: a part that hasn't changed fits as it lies.
pub proof fn an_unchanged_part_fits(panel: Panel, shop: Shop) {
  claim is_sound(panel, panel, Placement { pose: Pose {}, x: 0, y: 0 }, shop)
}
