// Decides whether several new parts may be taken from one old piece. Whoever suggests the places
// and the cuts, this file has the last word.
import ./fit { Placement, Shop, is_sound, on_part }
import ./panel { Bounds, Edge, Panel }
import ./part { Batch }
import ./pose { Pose }
import ./sawing { SawCut, bits_after }
import ./solid { Point, inset }

pub const most_parts = 12

// The part of `needs[to]`, and its place. Each part has a pose of its own, as if it were the only
// one, since it can be turned or flipped once it's sawn out.
pub data Placed { to: Size, at: Placement }

// All that one piece makes. A single part has no `cuts`, since its own work has its trims.
pub data Layout { parts: List<Placed>, cuts: List<SawCut> = [] }

pub fn Layout.copies_of(self, to: Size) -> Size { @parts.count(placed => placed.to == to) }

// Where a part is on the piece as it's listed, before any turn or flip.
pub fn footprint(piece: Panel, part: Panel, at: Placement) -> Bounds {
  as_laid = Bounds { left: at.x, right: at.x + part.length, near: at.y, far: at.y + part.width }
  if at.pose.is_sideways() {
    at.pose.undone().move_bounds(as_laid, piece.width, piece.length)
  } else {
    at.pose.undone().move_bounds(as_laid, piece.length, piece.width)
  }
}

// The placement in this pose that has this footprint.
pub fn placement_of(place: Bounds, piece: Panel, pose: Pose) -> Placement {
  as_laid = pose.move_bounds(place, piece.length, piece.width)
  Placement { pose, x: as_laid.left, y: as_laid.near }
}

pub fn Layout.is_sound(self, piece: Panel, needs: [Batch], shop: Shop) -> Bool {
  1 <= @parts.size <= (if shop.can_make_several { most_parts } else { 1 })
    and @parts.all(placed => {
      placed.to < needs.size and is_sound(piece, needs[placed.to].part.panel, placed.at, shop)
    })
    and (@parts.size == 1 or @gives_each_part(piece, needs, shop))
}

// After the cuts, each part is one of the bits on the bench, and no two are the same bit.
fn Layout.gives_each_part(self, piece: Panel, needs: [Batch], shop: Shop) -> Bool {
  bits = bits_after(piece.outline(), @cuts, shop.kerf) else return false
  places = @parts.map(placed => footprint(piece, needs[placed.to].part.panel, placed.at))
  for i, place in places {
    if not bits.has(place) or places[..i].has(place) { return false }
  }

  true
}

// The claims below say what must never come out of the workshop.

pub proof fn each_part_keeps_the_rules(layout: Layout, piece: Panel, needs: [Batch], shop: Shop) {
  require layout.is_sound(piece, needs, shop)
  claim 1 <= layout.parts.size <= 12 and (shop.can_make_several or layout.parts.size == 1)
  claim every placed in layout.parts {
    is_sound(piece, needs[placed.to].part.panel, placed.at, shop)
  }
}

// Whether a point of the old piece is inside a part, and not just on its edge.
spec fn is_inside(point: Point, piece: Panel, part: Panel, at: Placement) -> Bool {
  every edge: Edge { inset(on_part(point, piece, at), edge, part) > 0 }
}

// A footprint is just the board that's checked for holes, however the part is turned or flipped.
pub proof fn a_footprint_is_its_part(piece: Panel, part: Panel, at: Placement, point: Point) {
  spec place = footprint(piece, part, at)
  claim is_inside(point, piece, part, at)
    == (place.left.units < point.x < place.right.units
      and place.near.units < point.y < place.far.units)
}

// Any point of one part is more than a kerf from any point of another, along the piece or across
// it.
pub proof fn parts_are_a_kerf_apart(
  layout: Layout,
  piece: Panel,
  needs: [Batch],
  shop: Shop,
  i: Size,
  j: Size,
  a: Point,
  b: Point,
) {
  require layout.is_sound(piece, needs, shop) and i < j < layout.parts.size
  require is_inside(a, piece, needs[layout.parts[i].to].part.panel, layout.parts[i].at)
  require is_inside(b, piece, needs[layout.parts[j].to].part.panel, layout.parts[j].at)
  claim max((a.x - b.x).abs(), (a.y - b.y).abs()) > shop.kerf.units

  // The cuts keep the footprints apart, and the footprints are the parts.
  a_footprint_is_its_part(piece, needs[layout.parts[i].to].part.panel, layout.parts[i].at, a)
  a_footprint_is_its_part(piece, needs[layout.parts[j].to].part.panel, layout.parts[j].at, b)
}

// The cuts can be made in their order, none touches a part, and each part ends up as a bit by
// itself.
pub proof fn sawing_gives_each_part_whole(
  layout: Layout,
  piece: Panel,
  needs: [Batch],
  shop: Shop,
  i: Size,
) {
  require layout.is_sound(piece, needs, shop) and layout.parts.size > 1 and i < layout.parts.size

  spec place = footprint(piece, needs[layout.parts[i].to].part.panel, layout.parts[i].at)
  claim bits_after(piece.outline(), layout.cuts, shop.kerf) is some(bits) and bits.has(place)
  claim every cut in layout.cuts { not cut.touches(place, shop.kerf) }
}

// The rules aren't kept by refusing everything: a part that may be taken from a piece is a layout.
pub proof fn a_sound_part_is_a_layout(placed: Placed, piece: Panel, needs: [Batch], shop: Shop) {
  require placed.to < needs.size and is_sound(piece, needs[placed.to].part.panel, placed.at, shop)
  claim Layout { parts: [placed] }.is_sound(piece, needs, shop)
}
