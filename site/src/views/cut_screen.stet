// The list for the saw.
import fields
import icons { Icon }
import extra/data_table { column }
import ../rules/cut_list { CutLine, boards_for, cut_list }
import ../rules/panel { mm_text }
import ../rules/part { Part }
import ../state
import ./download { download_parts }
import ./plan_mark { PlanMark }
import ./words { area_text, board_text, edges_text }

data CutRow {
  code: Text,
  part: Text,
  board: Text,
  size: Text,
  grain: Text,
  edges: Text,
  holes: Int,
  needed: Int,
  salvaged: Int,
  to_cut: Int,
}

CutRow is fields.Fields

const columns = [
  column("part", "Part", cell_class: "wrap"),
  column("board", "Board"),
  column("size", "Size in mm", sortable: false),
  column("grain", "Grain", sortable: false),
  column("edges", "Edges", sortable: false),
  column("holes", "Holes", sortable: false),
  column("needed", "Needed", sortable: false),
  column("salvaged", "Salvaged", sortable: false),
  column("to_cut", "To cut", cell_class: "main-figure"),
]

fn cut_row(line: CutLine) -> CutRow {
  panel = line.part.panel
  CutRow {
    code: line.part.code,
    part: line.part.title(),
    board: board_text(panel),
    size: "{mm_text(panel.length)} × {mm_text(panel.width)}",
    grain: panel.grain.name,
    edges: edges_text(panel),
    holes: panel.holes.size,
    needed: line.needed,
    salvaged: line.needed - line.to_cut,
    to_cut: line.to_cut,
  }
}

pub view CutScreen() {
  live lines = cut_list(state.plan)
  live rows = @lines.map(cut_row)
  live table = data_table.table(@rows, row => row.code, columns, is_paged: false)

  fn download() {
    download_parts(@lines.map(line => Part { ..line.part, quantity: line.to_cut }), "cut-list.csv")
  }

  <header class="screen-header">
    <hgroup>
      <h1>"{@lines.sum(line => line.to_cut).with_noun("piece", "pieces")} still to cut"</h1>
      <p>
        "With the salvaged pieces, these complete {state.job.wardrobes.with_noun("wardrobe", "wardrobes")}. " "Sizes are finished sizes, and areas allow for no waste."
      </p>
      <p class="print-only">{state.job.title}</p>
    </hgroup>
    <PlanMark/>
    <button disabled={@lines.is_empty()} on.click={download()}>
      <Icon name={icons.download}/>"Download CSV"
    </button>
    <button class="primary" disabled={@lines.is_empty()} on.click={Window.print()}>
      <Icon name={icons.printer}/>"Print"
    </button>
  </header>
  <dl class="stats">
    for i, board in boards_for(@lines) key i {
      <div>
        <dt>{board_text(board.like)}</dt>
        <dd>{area_text(board.area)}</dd>
        <dd>{board.pieces.with_noun("piece", "pieces")}</dd>
      </div>
    }
  </dl>
  <data_table.Table table={@table} label="Cut list" empty="Nothing has to be cut."/>
}
