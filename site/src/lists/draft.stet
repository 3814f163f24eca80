// A part as a person wrote it, in a file or in the form. Both are checked here, in the same way.
import ../rules/panel { Bore, Edge, Grain, Hole, Length, Mm, Panel, mm_text }
import ../rules/part { Count, Part }
import ../rules/solid { is_buried }

pub data Problem { message: Text }

// CAD programs often write a through hole as one that's as deep as the board, or a little deeper.
const most_overshoot: Mm = 2

// Where the drill goes in. A file has these names.
pub table Entry | label: Str | edge: Edge? {
  through       | "Through"  | none
  a             | "Face A"   | none
  b             | "Face B"   | none
  l1            | "Edge L1"  | Edge.l1
  l2            | "Edge L2"  | Edge.l2
  w1            | "Edge W1"  | Edge.w1
  w2            | "Edge W2"  | Edge.w2
}

pub data HoleDraft {
  x: Text = "",
  y: Text = "",
  diameter: Text = "",
  entry: Entry = :through,
  depth: Text = "",
}

pub data PartDraft {
  code: Text = "",
  name: Text = "",
  quantity: Text = "1",
  material: Text = "",
  length: Text = "",
  width: Text = "",
  thickness: Text = "",
  grain: Grain? = none,
  finished: List<Edge> = [],
  holes: List<HoleDraft> = [],
}

pub fn PartDraft.of(part: Part) -> PartDraft {
  PartDraft {
    code: part.code,
    name: part.name,
    quantity: "{part.quantity}",
    material: part.panel.material,
    length: mm_text(part.panel.length),
    width: mm_text(part.panel.width),
    thickness: mm_text(part.panel.thickness),
    grain: part.panel.grain,
    finished: part.panel.finished,
    holes: part.panel.holes.map(HoleDraft.of),
  }
}

pub fn HoleDraft.of(hole: Hole) -> HoleDraft {
  draft = HoleDraft { x: mm_text(hole.x), y: mm_text(hole.y), diameter: mm_text(hole.diameter) }
  (entry, depth) = match hole.bore {
    :through => return draft
    :face_a(depth) => (Entry.a, depth)
    :face_b(depth) => (Entry.b, depth)
    :edge(edge, depth) => (Entry.from_name(edge.name) else panic("each edge is an entry"), depth)
  }

  HoleDraft { ..draft, entry, depth: mm_text(depth) }
}

pub fn PartDraft.to_part(self) -> Part {
  claim if succeeds { @describes_board(result.panel) }
  claim if succeeds {
    result.code == @code.trim() and @quantity.trim().to_int() == result.quantity
  }

  // Otherwise the job would be saved, and then refused at the next visit.
  claim if succeeds { result.is_well_formed() }

  // The part has every hole that was written and no other. A hole that got lost here would be left
  // in a piece whatever the rules proved.
  claim if succeeds {
    every draft in @holes {
      any hole in result.panel.holes { draft.describes(hole, result.panel.thickness) }
    }
  }

  claim if succeeds {
    every hole in result.panel.holes {
      any draft in @holes { draft.describes(hole, result.panel.thickness) }
    }
  }

  claim if succeeds {
    every draft in @holes { draft.is_within_limits(result.panel) }
  }

  claim if succeeds {
    every hole in result.panel.holes {
      if hole.bore is :edge(edge, _) { is_buried(hole, edge, result.panel) }
    }
  }

  if @code.is_blank() { fail Problem { message: "The part needs a code." } }
  quantity = Count.of(@quantity.trim().to_int() else -1)
    else fail Problem { message: "The quantity has to be a whole number from 0 to 99,999." }

  var panel = @to_undrilled_panel()
  for i, draft in @holes {
    hole = draft.to_hole(panel) catch problem {
      fail Problem { message: "Hole {i + 1}: {problem.message}" }
    }

    if not panel.holes.has(hole) { panel.holes.push(hole) }
  }

  Part { code: @code.trim(), name: @name.trim(), quantity, panel }
}

pub fn PartDraft.to_undrilled_panel(self) -> Panel {
  claim if succeeds { @describes_board(result) and result.holes.is_empty() }

  Panel {
    length: read_length(@length, "length"),
    width: read_length(@width, "width"),
    thickness: read_length(@thickness, "thickness"),
    material: @material.trim(),
    grain: @grain else fail Problem { message: "Choose a grain, or “any” for board with none." },
    finished: Edge.all.filter(edge => @finished.has(edge)),
  }
}

pub fn HoleDraft.to_hole(self, panel: Panel) -> Hole {
  claim if succeeds { @describes(result, panel.thickness) }

  x = read_position(@x, "x", panel.length)
  y = read_position(@y, "y", panel.width)
  if @entry.edge is some(edge) {
    (axis, given, needed) = match edge {
      :l1 => ("y", y, Mm.units(0))
      :l2 => ("y", y, panel.width)
      :w1 => ("x", x, Mm.units(0))
      :w2 => ("x", x, panel.length)
    }

    if given != needed {
      fail Problem { message: "In edge {edge.label}, {axis} has to be {mm_text(needed)}." }
    }
  }

  Hole { x, y, diameter: @to_diameter(panel), bore: @to_bore(panel) }
}

fn HoleDraft.to_diameter(self, panel: Panel) -> Length {
  diameter = read_length(@diameter, "diameter")
  if @entry.edge is none {
    refuse_beyond(diameter, panel, "The diameter", is_lengthwise: panel.length < panel.width)
  } else if diameter >= panel.thickness {
    fail Problem {
      message: "In an edge, the diameter has to be less than {mm_text(panel.thickness)}, which is the thickness.",
    }
  }

  diameter
}

fn HoleDraft.to_bore(self, panel: Panel) -> Bore {
  if @entry == :through { return :through }
  depth = read_length(@depth, "depth")
  if @entry.edge is some(edge) {
    refuse_beyond(depth, panel, "In edge {edge.label}, the depth", is_lengthwise: edge is :w1 | :w2)
    return :edge(edge, depth)
  }

  most = panel.thickness + most_overshoot
  if depth > most {
    fail Problem {
      message: "In a face, the depth can be at most {mm_text(most)}, which is {mm_text(most_overshoot)} more than the thickness.",
    }
  }

  if depth >= panel.thickness {
    :through
  } else if @entry == :a {
    :face_a(depth)
  } else {
    :face_b(depth)
  }
}

// Refuses a size that's more than the panel's length, or else its width.
fn refuse_beyond(size: Mm, panel: Panel, subject: Str, is_lengthwise: Bool) {
  (most, name) = if is_lengthwise { (panel.length, "length") } else { (panel.width, "width") }
  if size > most {
    fail Problem {
      message: "{subject} can be at most {mm_text(most)}, which is the panel's {name}.",
    }
  }
}

fn read_length(text: Str, name: Str) -> Length {
  Length.of(read_mm(text) else 0) else fail Problem {
    message: "The {name} has to be in millimeters, above 0 and up to 10000, with at most two decimals.",
  }
}

fn read_position(text: Str, axis: Str, most: Mm) -> Mm {
  if read_mm(text) is some(position) and 0 <= position <= most { return position }
  fail Problem { message: "To be on the panel, {axis} has to be from 0 to {mm_text(most)}." }
}

// Takes a decimal point or comma. Three decimals are refused, since 1,200 may well mean 1200.
pub fn read_mm(text: Str) -> Mm? {
  number = text.trim().replace(",", ".")
  if number.cut('.').1 is some(decimals) and decimals.size > 2 { return none }
  Mm.read(number)
}

// What a draft means, for the claims above. They take `read_mm`'s word for each number.

spec fn PartDraft.describes_board(self, panel: Panel) -> Bool {
  read_mm(@length) == panel.length
    and read_mm(@width) == panel.width
    and read_mm(@thickness) == panel.thickness
    and panel.material == @material.trim()
    and @grain == panel.grain
    and every edge: Edge { panel.finished.has(edge) == @finished.has(edge) }
}

spec fn HoleDraft.describes(self, hole: Hole, thickness: Mm) -> Bool {
  has_bore = match hole.bore {
    :through => @entry == :through
      or (@entry is :a | :b and read_mm(@depth) is some(depth) and depth >= thickness)
    :face_a(depth) => @entry == :a and read_mm(@depth) == depth and depth < thickness
    :face_b(depth) => @entry == :b and read_mm(@depth) == depth and depth < thickness
    :edge(edge, depth) => @entry.name == edge.name and read_mm(@depth) == depth
  }

  has_bore
    and read_mm(@x) == hole.x
    and read_mm(@y) == hole.y
    and read_mm(@diameter) == hole.diameter
}

spec fn HoleDraft.is_within_limits(self, panel: Panel) -> Bool {
  diameter = read_mm(@diameter) else return false
  fits_face = diameter <= panel.length and diameter <= panel.width
  if @entry == :through { return fits_face }
  depth = read_mm(@depth) else return false
  match @entry {
    :l1 | :l2 => diameter < panel.thickness and depth <= panel.width
    :w1 | :w2 => diameter < panel.thickness and depth <= panel.length
    else => fits_face and depth <= panel.thickness + 2
  }
}
