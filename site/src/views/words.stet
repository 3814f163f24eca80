// How sizes and panels are put into words, wherever they're shown.
import ../rules/outcome { Stack }
import ../rules/panel { Panel, mm_text }
import ../rules/part { Part }

pub fn size_text(panel: Panel) -> Text {
  "{mm_text(panel.length)} × {mm_text(panel.width)} × {mm_text(panel.thickness)}"
}

pub fn area_text(square_mm: i128) -> Text { "{(F64(square_mm) / 1_000_000.0).to_fixed(2)} m²" }

pub fn panel_text(panel: Panel) -> Text {
  "{"{size_text(panel)} {panel.material}".trim()}, {panel.grain.name} grain"
}

pub fn stack_title(stack: Stack) -> Text { "{stack.piece.title()} → {yield_text(stack)}" }

// What one piece of the stack makes.
pub fn yield_text(stack: Stack) -> Text {
  if stack.pairings.is_empty() { return "Scrap" }
  tally_text(stack.pairings.sorted_by(it => it.part.code[..]).map(it => it.part.title()))
}

// As in "A Divider + 2 × B Base".
pub fn tally_text(titles: [Text]) -> Text {
  var counts = Map<Text, Int>()
  for title in titles { counts.get_or_insert(title, 0) += 1 }

  counts.map((title, count) => if count == 1 { title } else { "{count} × {title}" }).join(" + ")
}

// Joins rising numbers, as in "1–4, 6".
pub fn numbers_text(numbers: [Int]) -> Text {
  var runs = List<Text>(), start = 0
  for i, number in numbers {
    if numbers.get(i + 1) == number + 1 { continue }
    runs.push(if i == start { "{number}" } else { "{numbers[start]}–{number}" })
    start = i + 1
  }

  runs.join(", ")
}

expect [numbers_text([3]), numbers_text([1, 2, 3, 4, 6, 8, 9])] == ["3", "1–4, 6, 8–9"]

// Which of the drawing's numbers are this part, as in "Parts 1–4".
pub fn numbers_of(part: Part, stack: Stack) -> Text {
  var numbers = List<Int>()
  for i, pairing in stack.pairings {
    if pairing.part.code == part.code { numbers.push(i + 1) }
  }

  "{if numbers.size == 1 { "Part" } else { "Parts" }} {numbers_text(numbers)}"
}

pub fn board_text(panel: Panel) -> Text { "{mm_text(panel.thickness)} mm {panel.material}".trim() }

pub fn edges_text(panel: Panel) -> Text {
  if panel.finished.is_empty() { "none" } else { panel.finished.map(edge => edge.label).join(" ") }
}
