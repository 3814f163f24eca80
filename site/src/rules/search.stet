// Looks for the way to get a new part out of an old piece that takes the least work.
import ./fit { Placement, Shop, fits_as_laid, has_grain, has_material, is_sound }
import ./panel { Bounds, Edge, Hole, Mm, Panel, point }
import ./pose { all_poses }
import ./work { work_for }

pub table Obstacle | reason: Str {
  thickness        | "Another thickness"
  material         | "Another material"
  size             | "The piece is too small"
  grain            | "The grain wouldn't run the right way"
  holes            | "An unwanted hole would remain"
}

pub type Fit = possible(at: Placement, effort: Int) | impossible(Obstacle)

pub fn best_fit(piece: Panel, part: Panel, shop: Shop) -> Fit {
  if piece.thickness != part.thickness { return :impossible(:thickness) }
  if not has_material(piece, part) { return :impossible(:material) }

  // The obstacle to report is the one that stops the pose that gets furthest.
  var poses = all_poses
    .filter(pose => shop.can_flip or not pose.is_flipped)
    .map(pose => (pose, pose.lay(piece)))
  poses.retain(((_, laid)) => part.length <= laid.length and part.width <= laid.width)
  if poses.is_empty() { return :impossible(:size) }
  poses.retain(((_, laid)) => has_grain(laid, part))
  if poses.is_empty() { return :impossible(:grain) }

  var found = List<(Placement, Int)>()
  for (pose, laid) in poses {
    on_holes = corners_in(berths_in(laid, part), laid, part, shop)
    for (x, y) in Set.of(corners_between_holes(laid, part, shop) + on_holes) {
      at = Placement { pose, x, y }
      if fits_as_laid(laid, part, at, shop) { found.push((at, work_for(piece, part, at).effort())) }
    }
  }

  (at, effort) = found.min_by(way => way.1) else return :impossible(:holes)
  :possible(at, effort)
}

// The places for the part's corner at which one old hole becomes one new hole. A hole in a face
// allows just (x, y). One in an edge allows a line, from the least trim at (x, y) to the most.
pub data Berth { x: Mm, y: Mm, range: Bounds }

pub fn berths_in(laid: Panel, part: Panel) -> List<Berth> {
  laid.holes.flat_map(hole => part.holes.filter_map(wanted => berth_for(hole, wanted)))
}

fn berth_for(hole: Hole, wanted: Hole) -> Berth? {
  (x, y) = (hole.x - wanted.x, hole.y - wanted.y)
  :edge(edge, depth) = hole.bore else {
    return if hole.is_no_larger_than(wanted) { Berth { x, y, range: point(x, y) } } else { none }
  }

  :edge(other, wanted_depth) = wanted.bore else return none
  if other != edge or hole.diameter > wanted.diameter { return none }
  (least_trim, most_trim) = (max(depth - wanted_depth, 0), depth - 0.01)
  range = point(x, y).strip(edge, most_trim).strip(edge.opposite(), most_trim - least_trim)
  start = range.strip(edge, 0)
  Berth { x: start.left, y: start.near, range }
}

// The ranges that are more than a point, once each.
pub fn lines_of(berths: [Berth]) -> List<Bounds> {
  Set.of(berths.map(it => it.range).filter(range => range.length() + range.width() > 0)).keys()
}

// If an old hole stays, the part is in a berth. On a line it can slide toward less trim with no
// more work, until something stops it, so only those stops need to be tried.
pub fn corners_in(berths: [Berth], laid: Panel, part: Panel, shop: Shop) -> List<(Mm, Mm)> {
  var corners = berths.map(berth => (berth.x, berth.y))
  lines = lines_of(berths)
  if lines.is_empty() { return corners }

  (xs, ys) = stops_on_lines(berths, laid, part, shop)
  for line in lines {
    for x in xs.filter(it => line.left <= it <= line.right) {
      for y in ys.filter(it => line.near <= it <= line.far) { corners.push((x, y)) }
    }
  }

  corners
}

// The part stops at an edge, in another berth, or at the gap from a hole. If it stays on holes in
// two opposite edges, any place between their ends may do, so it also stops midway.
fn stops_on_lines(berths: [Berth], laid: Panel, part: Panel, shop: Shop) -> (List<Mm>, List<Mm>) {
  var xs = berths.map(berth => berth.x) + [0, laid.length - part.length]
  var ys = berths.map(berth => berth.y) + [0, laid.width - part.width]
  for hole in laid.holes {
    gap = hole.bounds().grown(shop.clearance)
    xs.extend([gap.right, gap.left - part.length])
    ys.extend([gap.far, gap.near - part.width])
  }

  for left in tunnels_in(:w1, laid) {
    for right in tunnels_in(:w2, laid) { xs.push(midway(left.right, right.left - part.length)) }
  }

  for near in tunnels_in(:l1, laid) {
    for far in tunnels_in(:l2, laid) { ys.push(midway(near.far, far.near - part.width)) }
  }

  (Set.of(xs).keys(), Set.of(ys).keys())
}

fn tunnels_in(edge: Edge, panel: Panel) -> List<Bounds> {
  panel.holes.filter(it => it.bore is :edge(side, _) and side == edge).map(it => it.bounds())
}

fn midway(a: Mm, b: Mm) -> Mm { Mm.units((a.units + b.units) / 2) }

// If no hole stays, the part can slide left, and then nearer, until it meets a hole or an edge.
// That adds no work unless it leaves the opposite edge, so only those stops need to be tried.
fn corners_between_holes(laid: Panel, part: Panel, shop: Shop) -> List<(Mm, Mm)> {
  xs = stops(
    laid.length - part.length,
    laid.holes.map(hole => hole.bounds().right + shop.clearance),
  )
  ys = stops(laid.width - part.width, laid.holes.map(hole => hole.bounds().far + shop.clearance))
  xs.flat_map(x => ys.map(y => (x, y)))
}

fn stops(slack: Mm, past_holes: [Mm]) -> List<Mm> {
  var found: List<Mm> = [0, slack]
  for stop in past_holes {
    if stop < slack and not found.has(stop) { found.push(stop) }
  }

  found
}
