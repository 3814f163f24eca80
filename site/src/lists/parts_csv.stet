// Reads and writes a parts list as CSV. A list with any mistake is refused whole, since a part that
// had quietly lost a hole would be salvaged for the wrong thing.
import csv
import ../rules/panel { Edge, Grain }
import ../rules/part { Part, codes_differ }
import ./draft { Entry, HoleDraft, PartDraft, Problem, read_mm }

pub data BadList { problems: List<Text> }

// All of these have to be there, so that a misspelled heading can't pass for an empty column.
pub const columns: List<Text> = [
  "code", "name", "quantity", "material", "length", "width", "thickness", "grain", "edges", "holes",
]

const stray_quote = "A quotation mark has run several lines into one cell. Take it out."

pub fn read_parts(text: Str) -> List<Part> {
  claim if succeeds { codes_differ(result) }

  read_rows(text) catch csv.ParseError(error) {
    fail BadList { problems: ["Line {error.line}: {error.kind.message()}."] }
  }
}

fn read_rows(text: Str) -> List<Part> {
  separator = csv.guess_separator(text)
  repaired = csv.repair(text, separator)
  var reader = csv.named_reader(repaired, separator)
  reader.rename_columns(name => usual_heading(name.trim().lower_ascii()))
  missing = columns.filter(name => not reader.names.has(name))
  if not missing.is_empty() {
    fail BadList { problems: ["The first line lacks these headings: {missing.join(", ")}."] }
  }

  var parts = List<Part>(), problems = List<Text>()
  if reader.names.any(name => has_swallowed_row(name, separator)) {
    problems.push("Line 1: {stray_quote}")
  }

  while reader.next() {
    if reader.row.all(cell => cell.is_blank()) { continue }
    if reader.row.any(cell => has_swallowed_row(cell, separator)) {
      problems.push("Line {reader.line}: {stray_quote}")
      continue
    }

    part = read_draft(reader).to_part() catch problem {
      problems.push("Line {reader.line}: {problem.message}")
      continue
    }

    if parts.any(other => other.code == part.code) {
      problems.push("Line {reader.line}: The code {part.code} is used twice.")
    }

    parts.push(part)
  }

  if parts.is_empty() and problems.is_empty() {
    problems.push("There are no parts under the headings.")
  }

  if not problems.is_empty() { fail BadList { problems } }
  parts
}

// Two ditto or inch marks in one column quote all that's between them, which is still valid CSV.
// That cell then has a line break and a row's worth of separators. So may a long cell of holes.
fn has_swallowed_row(text: Str, separator: csv.Separator) -> Bool {
  (text.has('\n') or text.has('\r'))
    and text.split(separator).list().size >= columns.size
    and not split_holes(text).all(piece => looks_like_hole(piece))
}

fn usual_heading(name: Str) -> Text {
  match name {
    "qty" => "quantity"
    "finished edges" => "edges"
    else => name
  }
}

fn cell(reader: csv.Reader, name: Str) -> Text {
  csv.unescape_formula(reader.get(name) else panic("the headings were checked")).trim()
}

// A hole that's outside the holes' column would be lost without a word. It may have been given a
// column of its own, anywhere. Or a spreadsheet that splits a cell of holes may have spilled it to
// the right, into the next columns or into new ones with empty headings.
fn refuse_stray_holes(reader: csv.Reader) {
  for column, name in reader.names {
    (text, earlier) = (reader.row[column].trim(), reader.names[..column])
    if text.is_empty() { continue }
    if not columns.has(name) {
      // A column before the first heading can't have been spilled into, and may number the rows.
      may_be_spilled = name.is_empty() and earlier.any(other => not other.is_empty())
      check_ignored_cell(text, may_be_spilled)
    } else if earlier.has("holes") {
      check_cell_right_of_holes(text)
    }
  }
}

fn check_ignored_cell(text: Str, may_be_spilled: Bool) {
  if ways_to_divide.any(dividers => has_a_hole(text, dividers)) {
    fail Problem {
      message: "“{text}” looks like a hole, in a column that isn't read. "
        + "Put a part's holes in one cell, or remove the column if they aren't holes.",
    }
  }

  if may_be_spilled {
    fail Problem {
      message: "“{text}” is in a column with no heading. A part's holes all go in one cell.",
    }
  }
}

// This cell is under one of the ten headings, so only a spill can have put a hole there. What's
// spilled is divided as the holes' own cell is.
fn check_cell_right_of_holes(text: Str) {
  if has_a_hole(text, []) {
    fail Problem {
      message: "“{text}” looks like a hole, and a part's holes all go in one cell. "
        + "If it isn't one, move its column to the left of the holes.",
    }
  }
}

// What else may divide the holes in a column that isn't read. A line break or a comma can come
// between two holes or within one, so no single way finds them all. Each has an example that only
// it finds.
const ways_to_divide: List<List<Text>> = [
  [],                  // "100 50\n5"
  ["\n", "\r"],        // "100, 50, 5\nhinges"
  ["\n", "\r", ", "],  // "100 50,5 5, 200 50,5 5"
  ["\n", "\r", ","],   // "100 50 5,200 50 5"
]

// Whether any of the text reads as a hole, if it's split as a cell of holes is, and at these too.
fn has_a_hole(text: Str, dividers: [Text]) -> Bool {
  var listed = Text(text)
  for divider in dividers { listed = listed.replace(divider, ";") }

  split_holes(listed).any(piece => looks_like_hole(piece))
}

fn looks_like_hole(text: Str) -> Bool {
  hole = read_hole(text) catch _ { return false }
  [hole.x, hole.y, hole.diameter].all(size => read_mm(size) is not none)
}

fn split_holes(text: Str) -> List<Text> {
  listed = text.replace("|", ";")
  listed.split(';').list().filter(hole => not hole.is_blank()).map(hole => Text(hole))
}

fn read_draft(reader: csv.Reader) -> PartDraft {
  refuse_stray_holes(reader)
  PartDraft {
    code: cell(reader, "code"),
    name: cell(reader, "name"),
    quantity: cell(reader, "quantity"),
    material: cell(reader, "material"),
    length: cell(reader, "length"),
    width: cell(reader, "width"),
    thickness: cell(reader, "thickness"),
    grain: read_grain(cell(reader, "grain")),
    finished: cell(reader, "edges").replace(",", " ").words().list().map(word => read_edge(word)),
    holes: split_holes(cell(reader, "holes")).map(hole => read_hole(hole)),
  }
}

fn read_grain(text: Str) -> Grain {
  match text.lower_ascii() {
    "lengthwise" | "length" | "l" => :lengthwise
    "crosswise" | "width" | "w" => :crosswise
    "any" | "none" => :any
    "" => fail Problem {
      message: "The part needs a grain: lengthwise or crosswise. Write “any” for board with no grain.",
    }
    else => fail Problem {
      message: "The grain has to be lengthwise, crosswise or any, not “{text}”.",
    }
  }
}

fn read_edge(word: Str) -> Edge {
  Edge.from_name(word.lower_ascii())
    else fail Problem { message: "An edge has to be L1, L2, W1 or W2, not “{word}”." }
}

fn read_hole(text: Str) -> HoleDraft {
  match text.words().list() {
    [x, y, diameter] => HoleDraft { x, y, diameter }
    [x, y, diameter, side, depth] if Entry.from_name(side.lower_ascii()) is some(entry) => {
      HoleDraft { x, y, diameter, entry, depth }
    }
    else => fail Problem {
      message: "“{text.trim()}” isn't a hole such as “100 22 5” or “100 22 35 B 13”.",
    }
  }
}

pub fn write_parts(parts: [Part]) -> Text {
  var writer = csv.Writer.for_people(',')
  writer.write_row(columns)
  for part in parts {
    draft = PartDraft.of(part)
    edges = draft.finished.map(edge => edge.label).join(" ")

    // A semicolon is read too, but many spreadsheets would take it for the end of the cell.
    holes = draft.holes.map(hole_text).join(" | ")
    writer.write_row([
      draft.code,
      draft.name,
      draft.quantity,
      draft.material,
      draft.length,
      draft.width,
      draft.thickness,
      part.panel.grain.name,
      edges,
      holes,
    ])
  }

  writer.take_text()
}

fn hole_text(hole: HoleDraft) -> Text {
  bore = if hole.entry == :through { "" } else { " {hole.entry.name.upper_ascii()} {hole.depth}" }
  "{hole.x} {hole.y} {hole.diameter}{bore}"
}
