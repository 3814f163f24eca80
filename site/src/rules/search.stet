// Looks for the way to get a new part out of an old piece that takes the least work.
import ./fit { Placement, Shop, fits_as_laid, has_grain, has_material, is_sound }
import ./panel { Mm, Panel }
import ./pose { all_poses }
import ./work { work_for }

pub table Obstacle | reason: Str {
  thickness        | "Another thickness"
  material         | "Another material"
  size             | "The piece is too small"
  grain            | "The grain wouldn't run the right way"
  holes            | "An unwanted hole would remain"
}

pub type Fit = possible(at: Placement, effort: Int) | impossible(Obstacle)

pub fn best_fit(piece: Panel, part: Panel, shop: Shop) -> Fit {
  if piece.thickness != part.thickness { return :impossible(:thickness) }
  if not has_material(piece, part) { return :impossible(:material) }

  // The obstacle to report is the one that stops the pose that gets furthest.
  var poses = all_poses
    .filter(pose => shop.can_flip or not pose.is_flipped)
    .map(pose => (pose, pose.lay(piece)))
  poses.retain(((_, laid)) => part.length <= laid.length and part.width <= laid.width)
  if poses.is_empty() { return :impossible(:size) }
  poses.retain(((_, laid)) => has_grain(laid, part))
  if poses.is_empty() { return :impossible(:grain) }

  var found = List<(Placement, Int)>()
  for (pose, laid) in poses {
    for (x, y) in Set.of(
      corners_between_holes(laid, part, shop) + corners_that_keep_a_hole(laid, part)
    ) {
      at = Placement { pose, x, y }
      if fits_as_laid(laid, part, at, shop) { found.push((at, work_for(piece, part, at).effort())) }
    }
  }

  (at, effort) = found.min_by(way => way.1) else return :impossible(:holes)
  :possible(at, effort)
}

// If an old hole stays, it becomes one of the new part's, and that fixes where the part is.
pub fn corners_that_keep_a_hole(laid: Panel, part: Panel) -> List<(Mm, Mm)> {
  laid.holes.flat_map(hole => {
    alike = part.holes.filter(wanted => hole.is_no_larger_than(wanted))
    alike.map(wanted => (hole.x - wanted.x, hole.y - wanted.y))
  })
}

// If no hole stays, the part can slide left, and then nearer, until it meets a hole or an edge.
// That adds no work unless it leaves the opposite edge, so only those stops need to be tried.
fn corners_between_holes(laid: Panel, part: Panel, shop: Shop) -> List<(Mm, Mm)> {
  xs = stops(
    laid.length - part.length,
    laid.holes.map(hole => hole.bounds().right + shop.clearance),
  )
  ys = stops(laid.width - part.width, laid.holes.map(hole => hole.bounds().far + shop.clearance))
  xs.flat_map(x => ys.map(y => (x, y)))
}

fn stops(slack: Mm, past_holes: [Mm]) -> List<Mm> {
  var found: List<Mm> = [0, slack]
  for stop in past_holes {
    if stop < slack and not found.has(stop) { found.push(stop) }
  }

  found
}
