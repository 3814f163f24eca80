// The eight ways to lay a panel on the bench, and what each does to its grain, edges and holes.
import ./panel { Bore, Bounds, Edge, Grain, Hole, Mm, Panel }
import ./solid { Point, carried, inset, is_drilled_out }

// Turns are counterclockwise.
pub type Turn = straight | quarter | half | three_quarters

// A panel that's flipped is rolled over its long axis first, and turned after that.
pub data Pose { turn: Turn = :straight, is_flipped: Bool = false }

// The simplest come first, so that they win ties.
pub const all_poses: List<Pose> =
  [false, true].flat_map(is_flipped => { Turn.all.map(turn => Pose { turn, is_flipped }) })

pub fn Pose.is_sideways(self) -> Bool { @turn is :quarter | :three_quarters }

// Describes the panel as it lies, so that whatever is now on top is its face A.
pub fn Pose.lay(self, panel: Panel) -> Panel {
  Panel {
    length: if @is_sideways() { panel.width } else { panel.length },
    width: if @is_sideways() { panel.length } else { panel.width },
    thickness: panel.thickness,
    material: panel.material,
    grain: @move_grain(panel.grain),
    finished: panel.finished.map(edge => @move_edge(edge)),
    holes: panel.holes.map(hole => @move_hole(hole, panel)),
  }
}

fn Pose.move_grain(self, grain: Grain) -> Grain {
  match grain {
    :lengthwise if @is_sideways() => :crosswise
    :crosswise if @is_sideways() => :lengthwise
    else => grain
  }
}

// Where one of the panel's edges ends up.
pub fn Pose.move_edge(self, edge: Edge) -> Edge {
  rolled = if @is_flipped and edge is :l1 | :l2 { edge.opposite() } else { edge }
  match @turn {
    :straight => rolled
    :quarter => next_edge(rolled)
    :half => rolled.opposite()
    :three_quarters => next_edge(rolled.opposite())
  }
}

table next_edge(edge: Edge) -> Edge {
  :l1 => :w2
  :w2 => :l2
  :l2 => :w1
  :w1 => :l1
}

// Where one of the panel's holes ends up.
pub fn Pose.move_hole(self, hole: Hole, panel: Panel) -> Hole {
  along = hole.x
  across: Mm = if @is_flipped { panel.width - hole.y } else { hole.y }
  (x, y) = match @turn {
    :straight => (along, across)
    :quarter => (panel.width - across, along)
    :half => (panel.length - along, panel.width - across)
    :three_quarters => (across, panel.length - along)
  }

  Hole { x, y, diameter: hole.diameter, bore: @move_bore(hole.bore) }
}

// Where a rectangle ends up, if it's on a panel of this length and width.
pub fn Pose.move_bounds(self, bounds: Bounds, length: Mm, width: Mm) -> Bounds {
  Bounds { left, right, .. } = bounds
  near: Mm = if @is_flipped { width - bounds.far } else { bounds.near }
  far: Mm = if @is_flipped { width - bounds.near } else { bounds.far }
  match @turn {
    :straight => Bounds { left, right, near, far }
    :quarter => Bounds { left: width - far, right: width - near, near: left, far: right }
    :half => Bounds {
      left: length - right,
      right: length - left,
      near: width - far,
      far: width - near,
    }
    :three_quarters => Bounds { left: near, right: far, near: length - right, far: length - left }
  }
}

// The pose that puts a panel back as it was.
pub fn Pose.undone(self) -> Pose {
  match @turn {
    :quarter if not @is_flipped => Pose { turn: :three_quarters }
    :three_quarters if not @is_flipped => Pose { turn: :quarter }
    else => self
  }
}

fn Pose.move_bore(self, bore: Bore) -> Bore {
  match bore {
    :face_a(depth) if @is_flipped => :face_b(depth)
    :face_b(depth) if @is_flipped => :face_a(depth)
    :edge(edge, depth) => :edge(@move_edge(edge), depth)
    else => bore
  }
}

spec fn distance_to(edge: Edge, hole: Hole, panel: Panel) -> Int {
  match edge {
    :l1 => hole.y.units
    :l2 => panel.width.units - hole.y.units
    :w1 => hole.x.units
    :w2 => panel.length.units - hole.x.units
  }
}

// However a panel is laid, it keeps every hole, and each stays as far from each edge as it was.
pub proof fn laying_is_rigid(pose: Pose, panel: Panel, edge: Edge) {
  spec laid = pose.lay(panel)
  claim laid.holes.size == panel.holes.size
  claim every i in 0..panel.holes.size { laid.holes[i].diameter == panel.holes[i].diameter }
  claim every i in 0..panel.holes.size {
    distance_to(pose.move_edge(edge), laid.holes[i], laid)
      == distance_to(edge, panel.holes[i], panel)
  }
}

// A blind hole keeps its depth. It stays in its edge, and changes face only if the panel is
// flipped.
pub proof fn laying_keeps_each_bore(pose: Pose, panel: Panel, index: Size) {
  require index < panel.holes.size

  spec bore = pose.lay(panel).holes[index].bore
  claim match panel.holes[index].bore {
    :through => bore == :through
    :face_a(depth) => if pose.is_flipped { bore == :face_b(depth) } else { bore == :face_a(depth) }
    :face_b(depth) => if pose.is_flipped { bore == :face_a(depth) } else { bore == :face_b(depth) }
    :edge(edge, depth) => bore == :edge(pose.move_edge(edge), depth)
  }
}

// `lay` describes the real panel: each hole takes away the same board as it did, now in the place
// that the board was carried to. A mirror image that didn't swap the faces would break this.
pub proof fn holes_move_with_the_board(pose: Pose, panel: Panel, index: Size, point: Point) {
  require index < panel.holes.size

  spec laid = pose.lay(panel)
  claim is_drilled_out(carried(point, pose, panel), laid.holes[index], laid)
    == is_drilled_out(point, panel.holes[index], panel)
}

// Each edge goes where the board that's beside it goes, and takes its finish along.
pub proof fn edges_move_with_the_board(pose: Pose, panel: Panel, edge: Edge, point: Point) {
  spec laid = pose.lay(panel)
  claim inset(carried(point, pose, panel), pose.move_edge(edge), laid) == inset(point, edge, panel)
  claim laid.finished.has(pose.move_edge(edge)) == panel.finished.has(edge)
}
