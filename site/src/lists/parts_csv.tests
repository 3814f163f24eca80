import random
import ../rules/panel { Bore, Hole, Mm, Panel }
import ../testing/rows { headings }
import ./sample

fn problems_in(text: Str) -> List<Text> {
  _ = read_parts(text) catch bad { return bad.problems }
  []
}

test "a list is read with any separator, and its headings in any order and case" {
  list = """
    Name;CODE;Qty;Material;Width;Length;Thickness;Grain;Finished edges;Holes;Note
    Door;DR;2;Oak;400;700;18.5;W;w1 L1;100 22 35 b 13 | 700 50 8 W2 30 | 9 8 5;rush
    ;;;;;;;;;;
    """
  panel = Panel {
    length: 700,
    width: 400,
    thickness: 18.5,
    material: "Oak",
    grain: :crosswise,
    finished: [:l1, :w1],
    holes: [
      Hole { x: 100, y: 22, diameter: 35, bore: :face_b(13) },
      Hole { x: 700, y: 50, diameter: 8, bore: :edge(:w2, 30) },
      Hole { x: 9, y: 8, diameter: 5 },
    ],
  }

  expect read_parts("\u{feff}" + list.replace(";", each(";", ",", "\t")))
    == [Part { code: "DR", name: "Door", quantity: 2, panel }]
}

test "every word for a grain is read as its direction, in any capitals" {
  meanings: List<(List<Text>, Grain)> = [
    (["lengthwise", "length", "l"], Grain.lengthwise),
    (["crosswise", "width", "w"], Grain.crosswise),
    (["any", "none"], Grain.any),
  ]

  for (words, grain) in meanings {
    for word in words {
      rows = "A,,1,,600,400,18,{word},,\nB,,1,,600,400,18, {word.upper_ascii()} ,,"
      expect read_parts(headings + rows).map(part => part.panel.grain) == [grain, grain]
    }
  }
}

test "a grain that could mean either direction isn't guessed at" {
  word = each("yes", "1", "horizontal", "vertical", "lw", "length or width")
  expect problems_in("{headings}A,,1,,600,400,18,{word},,")
    == ["Line 2: The grain has to be lengthwise, crosswise or any, not “{word}”."]
}

test "edges may have commas between them, and holes semicolons" {
  expect read_parts(headings + `A,,1,,600,400,18,any,"L1,W1, W2",10 10 5;20 20 5;`)
    == read_parts(headings + "A,,1,,600,400,18,any,L1 W1 W2,10 10 5 | 20 20 5")
}

// Returns a hole, and how README.md says to write it. There are so few places that holes often
// share one.
fn random_hole(edit rng: random.Rng, panel: Panel) -> (Hole, Text) {
  sizes: List<Mm> = [5, 8.25]
  (x, y) = (sizes[rng.below(2)] * 3, sizes[rng.below(2)] * 2)
  (diameter, depth) = (sizes[rng.below(2)], sizes[rng.below(2)] + 1)
  kinds: List<(Mm, Mm, Bore, Text)> = [
    (x, y, :through, ""),
    (x, y, :face_a(depth), " A {depth}"),
    (x, y, :face_b(depth), " B {depth}"),
    (x, 0, :edge(:l1, depth), " L1 {depth}"),
    (x, panel.width, :edge(:l2, depth), " L2 {depth}"),
    (0, y, :edge(:w1, depth), " W1 {depth}"),
    (panel.length, y, :edge(:w2, depth), " W2 {depth}"),
  ]

  (from_w1, from_l1, bore, ending) = kinds[rng.below(kinds.size)]
  (Hole { x: from_w1, y: from_l1, diameter, bore }, "{from_w1} {from_l1} {diameter}{ending}")
}

// Returns a part, and its cells in the order of `headings`. They're written without the page's own
// writer, which could share a mistake with the reader.
fn random_row(edit rng: random.Rng, code: Str) -> (Part, List<Text>) {
  (grain, grain_word) = [
    (Grain.lengthwise, "lengthwise"),
    (Grain.crosswise, "crosswise"),
    (Grain.any, "any"),
  ][rng.below(3)]
  edges = [(Edge.l1, "L1"), (Edge.l2, "L2"), (Edge.w1, "W1"), (Edge.w2, "W2")].filter(
    _ => rng.below(2) == 0
  )
  var panel = Panel {
    length: Mm.units(3000 + rng.below(997_001)),
    width: Mm.units(3000 + rng.below(997_001)),
    thickness: Mm.units(1000 + rng.below(2000)),
    material: "Oak {rng.below(9)}",
    grain,
    finished: edges.map(edge => edge.0),
  }

  var holes = List<Text>()
  for _ in 0..rng.below(12) {
    (hole, text) = random_hole(edit rng, panel)
    holes.push(text)
    if not panel.holes.has(hole) { panel.holes.push(hole) }
  }

  part = Part { code, name: "Side {rng.below(9)}", quantity: rng.below(100_000), panel }
  cells: List<Text> = [
    code, part.name, "{part.quantity}", panel.material, "{panel.length}", "{panel.width}",
    "{panel.thickness}", grain_word, edges.map(edge => edge.1).join(" "), holes.join(" | "),
  ]

  (part, cells)
}

test "a list is read as it was meant, whatever its columns' order, and survives a download" (
  seed: u32,
) {
  var rng = random.new(seed), order = List.filled_by(10, i => i)
  rng.shuffle(edit order)
  separator = [",", ";", "\t"][rng.below(3)]
  names = headings.trim().split(',').list()
  var list = order.map(i => names[i]).join(separator), parts = List<Part>()
  for number in 0..3 {
    (part, cells) = random_row(edit rng, "P{number}")
    parts.push(part)
    list.add("\n{order.map(i => cells[i]).join(separator)}")
  }

  expect read_parts(list) == parts
  expect read_parts(write_parts(parts)) == parts
}

test "nothing is made up for a blank cell: the part has none of it, or its line is refused" (
  seed: u32,
) {
  var rng = random.new(seed)
  (part, whole) = random_row(edit rng, "P")
  for column, name in columns {
    var cells = copy whole, without = copy part
    cells[column] = ["", " ", `""`, `" "`][rng.below(4)]
    list = headings + cells.join(",")
    match name {
      "name" => without.name = ""
      "material" => without.panel.material = ""
      "edges" => without.panel.finished = []
      "holes" => without.panel.holes = []
      else => {
        expect problems_in(list) is [problem]
          and problem.starts_with("Line 2: ")
          and problem.contains(name)
        continue
      }
    }

    expect read_parts(list) == [without]
  }
}

test "a list that's written reads back the same" {
  var parts = read_parts(each(sample.old_list, sample.new_list))
  parts[0].name = `=Side, "left"`
  expect read_parts(write_parts(parts)) == parts
}

test "every line's mistake is reported" {
  rows = """
    A,,1,,600,400,18,diagonal,,
    B,,1,,600,400,18,any,top,
    C,,1,,600,400,18,any,,37 37
    D,,1,,600,400,18,any,,
    D,,1,,600,400,18,any,,
    """
  expect problems_in(headings + rows) == [
    "Line 2: The grain has to be lengthwise, crosswise or any, not “diagonal”.",
    "Line 3: An edge has to be L1, L2, W1 or W2, not “top”.",
    "Line 4: “37 37” isn't a hole such as “100 22 5” or “100 22 35 B 13”.",
    "Line 6: The code D is used twice.",
  ]
}

test "a list with a missing column, a short line or no parts is refused" {
  expect problems_in(headings.replace("holes", "drilling"))
    == ["The first line lacks these headings: holes."]
  expect problems_in(headings + "A,,1,,600,400,18")[0].starts_with("Line 2: ")
  expect problems_in(headings) == ["There are no parts under the headings."]
  expect problems_in("").size == 1
}

const unread_hole = "looks like a hole, in a column that isn't read. "
  + "Put a part's holes in one cell, or remove the column if they aren't holes."

test "holes that a spreadsheet has split into cells with no heading aren't lost" {
  wider = headings.replace("\n", ",,\n")
  expect problems_in(
    "{wider}A,,1,,600,400,18,any,,10 10 5,,\nB,,1,,600,400,18,any,,10 10 5, 20 20 5,"
  ) == ["Line 3: “20 20 5” {unread_hole}"]
  expect problems_in("{wider}A,,1,,600,400,18,any,,10 10 5 A 12,5,")
    == ["Line 2: “5” is in a column with no heading. A part's holes all go in one cell."]
  expect problems_in("{wider}A,,1,,600,400,18,any,,10 10 5,,20 20 5").size == 1
}

test "a hole that has spilled under another heading isn't lost" {
  noted = headings.replace("\n", ",Note\n")
  expect problems_in("{noted}A,,1,,600,400,18,any,,10 10 5, 20 20 5")
    == ["Line 2: “20 20 5” {unread_hole}"]

  name_last = noted.replace("name,", "").replace("Note", "name")
  expect problems_in("{name_last}A,1,,600,400,18,any,,10 10 5, 20 20 5") == [
    "Line 2: “20 20 5” looks like a hole, and a part's holes all go in one cell. If it isn't one, move its column to the left of the holes.",
  ]
}

test "a line break or a comma may be within a stray hole or beside it, and each way is needed" {
  examples: List<Text> = [
    "100 50\n5",
    "100, 50, 5\nhinges",
    "100 50,5 5, 200 50,5 5",
    "100 50 5,200 50 5",
  ]
  for text in examples {
    expect problems_in("Note,{headings}\"{text}\",A,,1,,600,400,18,any,,")
      == ["Line 2: “{text}” {unread_hole}"]
  }

  for dividers in ways_to_divide {
    expect examples.any(text => ways_to_divide.filter(way => has_a_hole(text, way)) == [dividers])
  }
}

// Returns a list's rows, headings first, with its columns in any order and two more for notes.
fn random_sheet(edit rng: random.Rng) -> (List<Part>, List<List<Text>>) {
  var order = List.filled_by(12, i => i), parts = List<Part>()
  rng.shuffle(edit order[..10 + rng.below(3)])
  names = "{headings.trim()},Note,Drawing"
  var rows: List<List<Text>> = [order.map(i => names.split(',').list()[i])]
  notes: List<Text> = ["", "", "", "rush", "12", "cut 2 of 5", "see\nsheet 2"]
  for number in 0..3 {
    (part, cells) = random_row(edit rng, "P{number}")
    parts.push(part)
    rows.push(order.map(i => cells.get(i) else notes[rng.below(notes.size)]))
  }

  (parts, rows)
}

fn sheet_text(rows: [List<Text>], separator: csv.Separator) -> Text {
  var writer = csv.Writer.for_programs(separator, line_ending: :lf)
  for row in rows { writer.write_row(row) }

  writer.take_text()
}

fn is_refused_or_read_as(list: Str, parts: [Part]) -> Bool {
  (read_parts(list) catch _ { return true }) == parts
}

test "wherever split holes land, the list is refused or every hole is read" {
  set_time_limit(120s)
  var rng = random.new(7)
  for _ in 0..500 {
    (parts, whole) = random_sheet(edit rng)
    expect read_parts(sheet_text(whole, ',')) == parts

    // The rest of the row is either pushed along or written over.
    var rows = copy whole
    at = rows[0].find("holes") else panic("it's a heading")
    (first, some(rest)) = whole[2][at].cut('|') else continue
    rows[2][at] = first
    rows[2].insert(at + 1, rest)
    if at < 11 and rng.below(2) == 0 { _ = rows[2].remove(at + 2) }
    for edit row in rows { row.grow_by(13 - row.size, "") }

    expect is_refused_or_read_as(sheet_text(rows, ','), parts)
  }
}

test "wherever another column is, its notes load, and a hole in it is refused by line and text" {
  set_time_limit(120s)
  var rng = random.new(26)
  separators: List<csv.Separator> = [',', ';', '\t']
  notes: List<Text> = ["700 x 400 x 18", "700x400x18", "cut 2 of 5", "12,5", "1, 2 or 3\n4 5", "7"]
  for _ in 0..500 {
    (parts, whole) = random_sheet(edit rng)
    var rows = whole.map(row => row.map(text => text.replace("\n", " ")))
    (column, line, separator) = (rng.below(13), 2 + rng.below(3), separators[rng.below(3)])
    heading = ["Face B", ""][rng.below(2)]
    for i, edit row in rows {
      row.insert(column, if i == 0 { heading } else { "" })
    }

    if column == 0 or not heading.is_empty() {
      rows[line - 1][column] = notes[rng.below(notes.size)]
      expect read_parts(sheet_text(rows, separator)) == parts
    }

    var entries = List.filled_by(1 + rng.below(3), _ => random_hole(edit rng, parts[0].panel).1)
    if rng.below(3) == 0 { entries.insert(rng.below(entries.size + 1), "hinges") }
    text = entries.join([" | ", ";", "\n", ", "][rng.below(4)])
    rows[line - 1][column] = text
    expect problems_in(sheet_text(rows, separator)) is [problem]
      and problem.starts_with("Line {line}: “{text}” ")
      and problem.contains("in one cell, or remove the column")
  }
}

test "two ditto marks don't run two parts into one" {
  rows = """
    A,Side,1,Oak,600,400,18,l,,
    B,",1,Oak,300,400,18,l,,10 10 5
    C,",1,Oak,900,400,18,l,,
    """
  expect problems_in((headings + rows).replace(",", "\t"))
    == ["Line 3: A quotation mark has run several lines into one cell. Take it out."]
}

test "wherever stray quotation marks fall, the list is refused or each line is its own part" {
  set_time_limit(120s)
  var rng = random.new(8)
  for _ in 0..500 {
    (parts, whole) = random_sheet(edit rng)
    var rows = whole.map(row => row.map(text => text.replace("\n", " ")))
    (column, first) = (rng.below(12), rng.below(3))
    rows[first][column] = "\"{rows[first][column]}"
    rows[first + 1 + rng.below(3 - first)][column].add("\"")
    separator = [",", ";", "\t"][rng.below(3)]
    expect is_refused_or_read_as(rows.map(row => row.join(separator)).join("\n"), parts)
  }
}

test "a cell may have a line for each hole" {
  holes = List.filled_by(12, i => "{10 * i} 10 5").join(";\n")
  list = "{headings.replace(",", ";")}A;;1;;600;400;18;any;;\"{holes}\""
  expect read_parts(list)[0].panel.holes.size == 12
}

test "an empty column needs no heading, and nor do row numbers at the left" {
  list = ",{headings.replace("\n", ",\n")}7,A,,1,,600,400,18,any,,10 10 5, "
  expect read_parts(list) == read_parts("{headings}A,,1,,600,400,18,any,,10 10 5")
}

test "no text makes the reader panic" (text: Text) {
  _ = problems_in(text)
  _ = problems_in("{headings}A,,1,,600,400,18,any,,{text}")
}

fn side_with(hole: Str) -> Text { "{headings}A,,1,,900,400,18,l,,10 10 5 | {hole}" }

test "a hole in a face goes through from the board's thickness to 2 mm more" {
  for (depth, bore) in [("17.99", Bore.face_b(17.99)), ("18", Bore.through), ("20", Bore.through)] {
    expect read_parts(side_with("100 22 35 B {depth}"))[0].panel.holes[1].bore == bore
  }
}

test "a hole that's just within the limits is read, even if it breaks out at an edge" {
  hole =
    each("450 200 400", "100 9.5 20 A 14", "0 50 17.99 W1 30", "0 50 8 W1 900", "50 0 8 L1 400")
  expect read_parts(side_with(hole))[0].panel.holes.size == 2
}

test "an impossible hole is refused, with its number and the limit that it breaks" {
  too_deep = "In a face, the depth can be at most 20, which is 2 more than the thickness."
  too_wide = "The diameter can be at most 400, which is the panel's width."
  (hole, limit) = each(
    ("100 22 35 B 20.01", too_deep),
    ("100 22 35 B 130", too_deep),
    ("450 200 400.01", too_wide),
    ("450 200 401 A 5", too_wide),
    ("0 50 18 W1 30", "In an edge, the diameter has to be less than 18, which is the thickness."),
    ("0 50 8 W1 900.01", "In edge W1, the depth can be at most 900, which is the panel's length."),
    ("50 0 8 L1 401", "In edge L1, the depth can be at most 400, which is the panel's width."),
  )
  expect problems_in(side_with(hole)) == ["Line 2: Hole 2: {limit}"]
}
