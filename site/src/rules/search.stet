// Looks for the way to get a new part out of an old piece that takes the least work.
import ./fit { Placement, Shop, fits_as_laid, has_grain, has_material, is_sound }
import ./panel { Bounds, Edge, Mm, Panel }
import ./pose { all_poses }
import ./work { work_for }

pub table Obstacle | reason: Str {
  thickness        | "Another thickness"
  material         | "Another material"
  size             | "The piece is too small"
  grain            | "The grain wouldn't run the right way"
  holes            | "An unwanted hole would remain"
}

pub type Fit = possible(at: Placement, effort: Int) | impossible(Obstacle)

pub fn best_fit(piece: Panel, part: Panel, shop: Shop) -> Fit {
  if piece.thickness != part.thickness { return :impossible(:thickness) }
  if not has_material(piece, part) { return :impossible(:material) }

  // The obstacle to report is the one that stops the pose that gets furthest.
  var poses = all_poses
    .filter(pose => shop.can_flip or not pose.is_flipped)
    .map(pose => (pose, pose.lay(piece)))
  poses.retain(((_, laid)) => part.length <= laid.length and part.width <= laid.width)
  if poses.is_empty() { return :impossible(:size) }
  poses.retain(((_, laid)) => has_grain(laid, part))
  if poses.is_empty() { return :impossible(:grain) }

  var found = List<(Placement, Int)>()
  for (pose, laid) in poses {
    for (x, y) in Set.of(
      corners_between_holes(laid, part, shop) + corners_that_keep_a_hole(laid, part, shop)
    ) {
      at = Placement { pose, x, y }
      if fits_as_laid(laid, part, at, shop) { found.push((at, work_for(piece, part, at).effort())) }
    }
  }

  (at, effort) = found.min_by(way => way.1) else return :impossible(:holes)
  :possible(at, effort)
}

// If an old hole stays, it becomes one of the new part's. That fixes where the part is, unless the
// hole is in an edge that's trimmed.
pub fn corners_that_keep_a_hole(laid: Panel, part: Panel, shop: Shop) -> List<(Mm, Mm)> {
  var corners = laid.holes.flat_map(hole => {
    alike = part.holes.filter(wanted => hole.is_no_larger_than(wanted))
    alike.map(wanted => (hole.x - wanted.x, hole.y - wanted.y))
  })

  slides = slides_for(laid, part)
  if slides.is_empty() { return corners }

  // The part can slide toward less trim with no more work, so only its stops need to be tried.
  (xs, ys) = stops_along_slides(slides, laid, part, shop)
  for slide in slides {
    for x in xs.filter(it => slide.line.left <= it <= slide.line.right) {
      for y in ys.filter(it => slide.line.near <= it <= slide.line.far) { corners.push((x, y)) }
    }
  }

  corners
}

// The places for the part's corner at which an old hole in `edge` becomes one of the new part's.
// They run from the least trim that the new hole is deep enough for, to the most that leaves any.
pub data Slide { edge: Edge, line: Bounds }

pub fn slides_for(laid: Panel, part: Panel) -> List<Slide> {
  var slides = List<Slide>()
  for hole in laid.holes {
    :edge(edge, depth) = hole.bore else continue
    for wanted in part.holes {
      :edge(other, wanted_depth) = wanted.bore else continue
      if other != edge or hole.diameter > wanted.diameter { continue }
      (least, most) = (max(depth - wanted_depth, 0), depth - 0.01)
      (x, y) = (hole.x - wanted.x, hole.y - wanted.y)
      untrimmed = Bounds { left: x, right: x, near: y, far: y }
      line = untrimmed.strip(edge, most).strip(edge.opposite(), most - least)
      if not slides.has(Slide { edge, line }) { slides.push(Slide { edge, line }) }
    }
  }

  slides
}

// The part stops at an edge, where a slide begins, or at the gap from a hole. If it stays on holes
// in two opposite edges, any place between their ends may do, so it also stops midway.
fn stops_along_slides(
  slides: [Slide],
  laid: Panel,
  part: Panel,
  shop: Shop,
) -> (List<Mm>, List<Mm>) {
  starts = slides.map(slide => slide.line.strip(slide.edge, 0))
  var xs = starts.map(start => start.left) + [0, laid.length - part.length]
  var ys = starts.map(start => start.near) + [0, laid.width - part.width]
  for hole in laid.holes {
    gap = hole.bounds().grown(shop.clearance)
    xs.extend([gap.right, gap.left - part.length])
    ys.extend([gap.far, gap.near - part.width])
  }

  for left in tunnels_in(:w1, laid) {
    for right in tunnels_in(:w2, laid) { xs.push(midway(left.right, right.left - part.length)) }
  }

  for near in tunnels_in(:l1, laid) {
    for far in tunnels_in(:l2, laid) { ys.push(midway(near.far, far.near - part.width)) }
  }

  (Set.of(xs).keys(), Set.of(ys).keys())
}

fn tunnels_in(edge: Edge, panel: Panel) -> List<Bounds> {
  panel.holes.filter(it => it.bore is :edge(side, _) and side == edge).map(it => it.bounds())
}

fn midway(a: Mm, b: Mm) -> Mm { Mm.units((a.units + b.units) / 2) }

// If no hole stays, the part can slide left, and then nearer, until it meets a hole or an edge.
// That adds no work unless it leaves the opposite edge, so only those stops need to be tried.
fn corners_between_holes(laid: Panel, part: Panel, shop: Shop) -> List<(Mm, Mm)> {
  xs = stops_past_holes(
    laid.length - part.length,
    laid.holes.map(hole => hole.bounds().right + shop.clearance),
  )
  ys = stops_past_holes(
    laid.width - part.width,
    laid.holes.map(hole => hole.bounds().far + shop.clearance),
  )
  xs.flat_map(x => ys.map(y => (x, y)))
}

fn stops_past_holes(slack: Mm, past_holes: [Mm]) -> List<Mm> {
  var found: List<Mm> = [0, slack]
  for stop in past_holes {
    if stop < slack and not found.has(stop) { found.push(stop) }
  }

  found
}
