// Turns millimeters on the bench into the units of a drawing, in which y runs downward.
import ../rules/panel { Bounds, Edge, Mm, Panel }

pub data Area { x: F64, y: F64, width: F64, height: F64 }
pub data Line { x1: F64, y1: F64, x2: F64, y2: F64 }

// `left` and `bottom` are where the point (0, 0) of the bench is drawn.
pub data Sheet { scale: F64, left: F64, bottom: F64 }

// Draws the panel as large as it can be in the middle of `frame`.
pub fn Sheet.new(panel: Panel, frame: Area) -> Sheet {
  (length, width) = (float(panel.length), float(panel.width))
  scale = min(frame.width / length, frame.height / width)
  Sheet {
    scale,
    left: frame.center_x() - scale * length / 2.0,
    bottom: frame.center_y() + scale * width / 2.0,
  }
}

// The same sheet, measured from another point of the bench.
pub fn Sheet.from_corner(self, x: Mm, y: Mm) -> Sheet {
  Sheet { scale: @scale, left: @left + @span(x), bottom: @bottom - @span(y) }
}

pub fn Sheet.span(self, size: Mm) -> F64 { @scale * float(size) }

pub fn Sheet.area(self, bounds: Bounds) -> Area {
  Area {
    x: @left + @span(bounds.left),
    y: @bottom - @span(bounds.far),
    width: @span(bounds.right - bounds.left),
    height: @span(bounds.far - bounds.near),
  }
}

pub fn Sheet.outline(self, panel: Panel) -> Area { @area(panel.outline()) }

fn float(size: Mm) -> F64 { F64(size.units) / 100.0 }

pub fn Area.right(self) -> F64 { @x + @width }
pub fn Area.bottom(self) -> F64 { @y + @height }
pub fn Area.center_x(self) -> F64 { @x + @width / 2.0 }
pub fn Area.center_y(self) -> F64 { @y + @height / 2.0 }

pub fn Area.grown(self, by: F64) -> Area {
  Area { x: @x - by, y: @y - by, width: @width + 2.0 * by, height: @height + 2.0 * by }
}

// The smallest area that holds both.
pub fn Area.joined_with(self, other: Area) -> Area {
  (x, y) = (min(@x, other.x), min(@y, other.y))
  Area { x, y, width: max(@right(), other.right()) - x, height: max(@bottom(), other.bottom()) - y }
}

// How far this sticks out past the other, on the side where that's most.
pub fn Area.reach_beyond(self, other: Area) -> F64 {
  max(max(other.x - @x, @right() - other.right()), max(other.y - @y, @bottom() - other.bottom()))
}

pub fn Area.side(self, edge: Edge) -> Line {
  match edge {
    :l1 => Line { x1: @x, y1: @bottom(), x2: @right(), y2: @bottom() }
    :l2 => Line { x1: @x, y1: @y, x2: @right(), y2: @y }
    :w1 => Line { x1: @x, y1: @y, x2: @x, y2: @bottom() }
    :w2 => Line { x1: @right(), y1: @y, x2: @right(), y2: @bottom() }
  }
}

// One of this area's sides, carried right across a larger one, as a saw would carry it.
pub fn Area.side_across(self, edge: Edge, outer: Area) -> Line {
  if edge is :l1 | :l2 {
    Line { ..@side(edge), x1: outer.x, x2: outer.right() }
  } else {
    Line { ..@side(edge), y1: outer.y, y2: outer.bottom() }
  }
}
