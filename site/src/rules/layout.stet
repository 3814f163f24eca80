// Decides whether several new parts may be taken from one old piece. Whoever suggests the places
// and the cuts, this file has the last word.
import ./fit { Placement, Shop, is_sound }
import ./panel { Bounds, Panel }
import ./part { Batch }
import ./pose { Pose }
import ./sawing { SawCut, bits_after }

pub const most_parts = 12

// The part of `needs[to]`, and its place. Each part has a pose of its own, as if it were the only
// one, since it can be turned or flipped once it's sawn out.
pub data Placed { to: Size, at: Placement }

// All that one piece makes. A single part has no `cuts`, since its own work has its trims.
pub data Layout { parts: List<Placed>, cuts: List<SawCut> = [] }

pub fn Layout.copies_of(self, to: Size) -> Size { @parts.count(placed => placed.to == to) }

// Where a part is on the piece as it's listed, before any turn or flip.
pub fn footprint(piece: Panel, part: Panel, at: Placement) -> Bounds {
  as_laid = Bounds { left: at.x, right: at.x + part.length, near: at.y, far: at.y + part.width }
  if at.pose.is_sideways() {
    at.pose.undone().move_bounds(as_laid, piece.width, piece.length)
  } else {
    at.pose.undone().move_bounds(as_laid, piece.length, piece.width)
  }
}

// The placement in this pose that has this footprint.
pub fn placement_of(place: Bounds, piece: Panel, pose: Pose) -> Placement {
  as_laid = pose.move_bounds(place, piece.length, piece.width)
  Placement { pose, x: as_laid.left, y: as_laid.near }
}

pub fn Layout.is_sound(self, piece: Panel, needs: [Batch], shop: Shop) -> Bool {
  1 <= @parts.size <= (if shop.can_make_several { most_parts } else { 1 })
    and @parts.all(placed => {
      placed.to < needs.size and is_sound(piece, needs[placed.to].part.panel, placed.at, shop)
    })
    and (@parts.size == 1 or @gives_each_part(piece, needs, shop))
}

// After the cuts, each part is one of the bits on the bench, and no two are the same bit.
fn Layout.gives_each_part(self, piece: Panel, needs: [Batch], shop: Shop) -> Bool {
  bits = bits_after(piece.outline(), @cuts, shop.kerf) else return false
  places = @parts.map(placed => footprint(piece, needs[placed.to].part.panel, placed.at))
  for i, place in places {
    if not bits.has(place) or places[..i].has(place) { return false }
  }

  true
}
