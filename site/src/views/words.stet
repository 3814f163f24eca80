// How sizes and panels are put into words, wherever they're shown.
import ../rules/outcome { Stack }
import ../rules/panel { Panel, mm_text }

pub fn size_text(panel: Panel) -> Text {
  "{mm_text(panel.length)} × {mm_text(panel.width)} × {mm_text(panel.thickness)}"
}

pub fn area_text(square_mm: i128) -> Text { "{(F64(square_mm) / 1_000_000.0).to_fixed(2)} m²" }

pub fn panel_text(panel: Panel) -> Text {
  "{"{size_text(panel)} {panel.material}".trim()}, {panel.grain.name} grain"
}

pub fn stack_title(stack: Stack) -> Text {
  "{stack.piece.title()} → {stack.pairings.first()?.part.title() else "Scrap"}"
}

pub fn board_text(panel: Panel) -> Text { "{mm_text(panel.thickness)} mm {panel.material}".trim() }

pub fn edges_text(panel: Panel) -> Text {
  if panel.finished.is_empty() { "none" } else { panel.finished.map(edge => edge.label).join(" ") }
}
