// A flat, rectangular panel, as a parts list describes it. It's seen from face A, with its length
// running from left to right. A hole's x is measured from edge W1, and its y from edge L1.
//
//            L2
//        ┌────────┐
//     W1 │ face A │ W2
//        └────────┘
//            L1

pub type Mm = Decimal(2)

// No board is ten meters long, so a larger size is a slip of the hand.
pub type Length = Mm where 0 < it <= 10_000

// The way that the grain runs. With `any`, a new part may be cut either way, and an old piece may
// have been.
pub type Grain = lengthwise | crosswise | any

pub table Edge | label: Str | place: Str {
  l1           | "L1"       | "near edge"
  l2           | "L2"       | "far edge"
  w1           | "W1"       | "left end"
  w2           | "W2"       | "right end"
}

// Where the drill goes in, and how deep.
pub type Bore =
  | through
  | face_a(depth: Length)
  | face_b(depth: Length)
  | edge(edge: Edge, depth: Length)

pub data Hole { x: Mm, y: Mm, diameter: Length, bore: Bore = :through }

pub data Panel {
  length: Length,
  width: Length,
  thickness: Length,
  material: Text = "",
  grain: Grain = :any,
  finished: List<Edge> = [],
  holes: List<Hole> = [],
}

pub data Bounds { left: Mm, right: Mm, near: Mm, far: Mm }

pub table Edge.opposite(self) -> Edge {
  :l1 => :l2
  :l2 => :l1
  :w1 => :w2
  :w2 => :w1
}

pub fn Bounds.length(self) -> Mm { @right - @left }
pub fn Bounds.width(self) -> Mm { @far - @near }

// How far it is from this edge to the opposite one.
pub fn Bounds.depth_from(self, edge: Edge) -> Mm {
  if edge is :l1 | :l2 { @width() } else { @length() }
}

// All that's within `depth` of one edge.
pub fn Bounds.strip(self, edge: Edge, depth: Mm) -> Bounds {
  match edge {
    :l1 => Bounds { ..self, far: @near + depth }
    :l2 => Bounds { ..self, near: @far - depth }
    :w1 => Bounds { ..self, right: @left + depth }
    :w2 => Bounds { ..self, left: @right - depth }
  }
}

// How far this sticks out past one edge of `inner`.
pub fn Bounds.margin(self, edge: Edge, inner: Bounds) -> Mm {
  match edge {
    :l1 => inner.near - @near
    :l2 => @far - inner.far
    :w1 => inner.left - @left
    :w2 => @right - inner.right
  }
}

pub fn Bounds.holds(self, inner: Bounds) -> Bool {
  @left <= inner.left and inner.right <= @right and @near <= inner.near and inner.far <= @far
}

// They may touch.
pub fn Bounds.is_clear_of(self, other: Bounds) -> Bool {
  @right <= other.left or other.right <= @left or @far <= other.near or other.far <= @near
}

pub fn Bounds.grown(self, by: Mm) -> Bounds {
  Bounds { left: @left - by, right: @right + by, near: @near - by, far: @far + by }
}

pub fn Panel.outline(self) -> Bounds { Bounds { left: 0, right: @length, near: 0, far: @width } }

// In square millimeters, rounded up so that every panel has some.
pub fn Panel.area(self) -> Int { (@length.units * @width.units).ceil_div(10_000) }

pub fn Panel.edge_length(self, edge: Edge) -> Mm {
  if edge is :l1 | :l2 { @length } else { @width }
}

// The rectangle round a hole, seen from above. One that's drilled into an edge is a tunnel.
pub fn Hole.bounds(self) -> Bounds {
  radius = Mm.units((@diameter.units + 1) / 2)
  around = Bounds { left: @x - radius, right: @x + radius, near: @y - radius, far: @y + radius }
  match @bore {
    :edge(:l1, depth) => Bounds { ..around, near: @y, far: @y + depth }
    :edge(:l2, depth) => Bounds { ..around, near: @y - depth, far: @y }
    :edge(:w1, depth) => Bounds { ..around, left: @x, right: @x + depth }
    :edge(:w2, depth) => Bounds { ..around, left: @x - depth, right: @x }
    else => around
  }
}

// Whether this hole is `wanted` already, or can be drilled out to it.
pub fn Hole.can_become(self, wanted: Hole) -> Bool {
  @x == wanted.x and @y == wanted.y and @is_no_larger_than(wanted)
}

// The same, wherever the two holes are.
pub fn Hole.is_no_larger_than(self, wanted: Hole) -> Bool {
  @diameter <= wanted.diameter and match @bore {
    :through => wanted.bore is :through
    :face_a(depth) => wanted.bore is :through or (wanted.bore is :face_a(most) and depth <= most)
    :face_b(depth) => wanted.bore is :through or (wanted.bore is :face_b(most) and depth <= most)
    :edge(edge, depth) => wanted.bore is :edge(other, most) and other == edge and depth <= most
  }
}

// Writes a size without needless zeros, as in 600 or 18.5.
pub fn mm_text(size: Mm) -> Text {
  text = "{size}"
  text.strip_suffix(".00") else (text.strip_suffix("0") else text[..])
}

expect [mm_text(600), mm_text(18.5), mm_text(6.35), mm_text(0)] == ["600", "18.5", "6.35", "0"]
