// What there is to know about cutting up an old part, whatever the counts. All places are measured
// on the piece as it's listed.
import ./fit { Placement, Shop, fits_as_laid, has_grain, is_sound }
import ./layout { footprint, placement_of }
import ./panel { Bounds, Edge, Mm, Panel }
import ./part { Part }
import ./pose { Pose, all_poses }
import ./search { Fit, corners_that_keep_a_hole, slides_for }
import ./work { Work, edge_effort, work_for }

// New part number `to`, lying at `place` as one of its blank's shapes. `effort` leaves out the saw.
pub data Spot { to: Size, shape: Size, place: Bounds, pose: Pose, effort: Int }

// A pose, its effort if nothing old is kept, and the edges of the piece whose finish it could keep.
data Stance { pose: Pose, effort: Int, finishes: List<Edge> }

// The board along which a part can slide in one pose, while an old hole in an edge stays one of its
// own. Other holes may be in the way.
pub data Track { space: Bounds, pose: Pose, part: Panel }

// A new part lying one way round. It can go on any clear board, and at its `anchors`, which are the
// places where it keeps an old hole or has it drilled out. From some, it can slide along `tracks`.
pub data Shape {
  to: Size,
  length: Mm,
  width: Mm,
  stances: List<Stance>,
  anchors: List<Spot>,
  tracks: List<Track>,
}

// The shapes are in the order of their parts' codes. `alone` has the best place for each new part
// by itself, and `clear` the largest rectangles that keep the gap from every old hole.
pub data Blank {
  panel: Panel,
  shop: Shop,
  shapes: List<Shape> = [],
  alone: List<Spot?> = [],
  clear: List<Bounds> = [],
}

// `fits` has the piece's Fit for each of the parts.
pub fn Blank.new(piece: Part, parts: [Part], fits: [Fit], shop: Shop) -> Blank {
  var blank = Blank { panel: piece.panel, shop, alone: List.filled(parts.size, none) }
  for to in in_code_order(parts) {
    :possible(best, _) = fits[to] else continue
    for is_sideways in [false, true] {
      poses = all_poses.filter(pose => {
        pose.is_sideways() == is_sideways and (shop.can_flip or not pose.is_flipped)
      })

      blank.add_shape(piece, parts[to], to, poses)
      if best.pose.is_sideways() == is_sideways {
        blank.alone[to] = spot_at(best, piece, parts[to], to, blank.shapes.size - 1)
      }
    }
  }

  var clear: List<Bounds> = [piece.panel.outline()]
  for hole in piece.panel.holes {
    clear = blank.without(clear, hole.bounds().grown(shop.clearance))
  }

  blank.clear = clear
  blank
}

// The positions of these parts. Going by their codes keeps a list's order out of the plan.
pub fn in_code_order(parts: [Part]) -> List<Size> {
  var order: List<Size> = List.filled_by(parts.size, i => i)
  order.sort_by(i => parts[i].code[..])
  order
}

fn Blank.add_shape(edit self, piece: Part, part: Part, to: Size, poses: [Pose]) {
  first = poses[0].lay(@panel)
  if part.panel.length > first.length or part.panel.width > first.width { return }
  if not has_grain(first, part.panel) { return }

  var stances = List<Stance>(), anchors = List<Spot>(), tracks = List<Track>()
  bare = Work {
    cuts: [],
    to_finish: part.panel.finished,
    to_drill: part.panel.holes,
    still_finished: [],
  }

  for pose in poses {
    finishes = @panel.finished.filter(edge => part.panel.finished.has(pose.move_edge(edge)))
    stances.push(Stance { pose, effort: bare.effort() + labeling(piece, part), finishes })
    laid = pose.lay(@panel)
    for (x, y) in Set.of(corners_that_keep_a_hole(laid, part.panel, @shop)) {
      at = Placement { pose, x, y }
      if fits_as_laid(laid, part.panel, at, @shop) {
        anchors.push(spot_at(at, piece, part, to, @shapes.size))
      }
    }

    for slide in slides_for(laid, part.panel) {
      space = swept(slide.line, pose, laid, part.panel)
      if anchors.any(anchor => anchor.pose == pose and space.holds(anchor.place)) {
        tracks.push(Track { space, pose, part: part.panel })
      }
    }
  }

  size = footprint(@panel, part.panel, Placement { pose: poses[0], x: 0, y: 0 })
  @shapes.push(Shape { to, length: size.length(), width: size.width(), stances, anchors, tracks })
}

// All that a part covers as its corner goes along a line on the laid piece.
fn swept(line: Bounds, pose: Pose, laid: Panel, part: Panel) -> Bounds {
  as_laid = Bounds { ..line, right: line.right + part.length, far: line.far + part.width }
  pose.undone().move_bounds(as_laid, laid.length, laid.width)
}

// Puts a shape's near left corner at a place on a track, unless a hole or an edge is in the way.
// The effort is as if it kept nothing old.
pub fn Blank.spot_on(self, track: Track, shape: Size, left: Mm, near: Mm) -> Spot? {
  Shape { to, length, width, stances, .. } = @shapes[shape]
  place = Bounds { left, right: left + length, near, far: near + width }
  if not is_sound(@panel, track.part, placement_of(place, @panel, track.pose), @shop) {
    return none
  }

  stance = stances.first_where(it => it.pose == track.pose) else panic("it's one of the shape's")
  Spot { to, shape, place, pose: track.pose, effort: stance.effort }
}

pub fn spot_at(at: Placement, piece: Part, part: Part, to: Size, shape: Size) -> Spot {
  work = Work { ..work_for(piece.panel, part.panel, at), cuts: [] }
  place = footprint(piece.panel, part.panel, at)
  Spot { to, shape, place, pose: at.pose, effort: work.effort() + labeling(piece, part) }
}

// A change of role counts as a little work, since the part needs a new label.
pub fn labeling(piece: Part, part: Part) -> Int {
  if piece.code == part.code { 0 } else { 1 }
}

pub fn Blank.shape_of(self, to: Size, pose: Pose) -> Size? {
  @shapes.find_where(shape => shape.to == to and shape.stances.any(stance => stance.pose == pose))
}

pub fn Blank.by_itself(self, to: Size) -> Spot { @alone[to] else panic("the part fits") }

pub fn Shape.fits_in(self, space: Bounds) -> Bool {
  @length <= space.length() and @width <= space.width()
}

// Puts a shape's near left corner on clear board, in the pose that keeps the most finish.
pub fn Blank.spot(self, shape: Size, left: Mm, near: Mm) -> Spot {
  Shape { to, length, width, stances, .. } = @shapes[shape]
  place = Bounds { left, right: left + length, near, far: near + width }
  outline = @panel.outline()
  var pose = stances[0].pose, least = stances[0].effort
  for stance in stances {
    kept = stance.finishes.count(edge => outline.margin(edge, place) == 0)
    if stance.effort - edge_effort * kept < least {
      pose = stance.pose
      least = stance.effort - edge_effort * kept
    }
  }

  Spot { to, shape, place, pose, effort: least }
}

// The largest rectangles that are left of `spaces`, which may overlap, once `taken` is gone. Those
// that are too small for any shape are dropped.
pub fn Blank.without(self, spaces: [Bounds], taken: Bounds) -> List<Bounds> {
  var left = List<Bounds>(), strips = List<Bounds>()
  for space in spaces {
    if space.is_clear_of(taken) {
      left.push(space)
      continue
    }

    for edge in Edge.all {
      depth = space.margin(edge, taken)
      if depth <= 0 { continue }
      strip = space.strip(edge, depth)
      if @shapes.any(shape => shape.fits_in(strip)) and not strips.has(strip) { strips.push(strip) }
    }
  }

  for strip in strips {
    if not left.any(other => other.holds(strip))
        and not strips.any(other => other != strip and other.holds(strip)) {
      left.push(strip)
    }
  }

  left
}
