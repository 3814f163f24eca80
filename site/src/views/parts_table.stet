// One design's parts. The old design's have a field for the pieces cut, and the new design's say
// what has changed.
import fields
import icons { Icon }
import extra/data_table { Column, column }
import widgets/toasts
import ../drawing/overlay { Thumbnail }
import ../rules/fit { has_material }
import ../rules/job { Design }
import ../rules/part { Count, Part }
import ../state
import ./words { panel_text }

data PartRow { code: Text, title: Text, quantity: Int }
PartRow is fields.Fields

fn columns_for(design: Design) -> List<Column> {
  [
    column("title", "Part", cell_class: "wrap"),
    column("quantity", "Qty", sortable: false, width: 56),
    if design == :previous {
      column("pieces", "Pieces cut", width: 144, has_data: false)
    } else {
      column("changes", "Changed", width: 120, cell_class: "wrap", has_data: false)
    },
    data_table.actions_column("Edit"),
  ]
}

pub view PartsTable(design: Design, on.open: Part) {
  live parts = state.job.parts(design)
  live rows =
    @parts.map(part => PartRow { code: part.code, title: part.title(), quantity: part.quantity })
  live columns = columns_for(design)
  live table = data_table.table(@rows, row => row.code, @columns, is_paged: false)

  <data_table.Table table={@table} label="The {design.word} design's parts">
    view cell(row, field) {
      part = @parts.first_where(other => other.code == row.code) else return
      match field {
        "title" => <PartName part={part}/>
        "pieces" => <PiecesField part={part}/>
        "changes" => <span class="changes">{changes_text(part, state.job.old_parts())}</span>
        "actions" => {
          <button
            class="ghost icon"
            aria-label="Edit {design.word} {row.title}"
            on.click={on.open(part)}
          >
            <Icon name={icons.pencil}/>
          </button>
        }
        else => "{row.quantity}"
      }
    }
  </data_table.Table>
}

view PartName(part: Part) {
  <div class="part">
    <Thumbnail piece={part.panel}/>
    <div><strong>{part.title()}</strong><small>{panel_text(part.panel)}</small></div>
  </div>
}

view PiecesField(part: Part) {
  live count: Int = state.job.pieces_cut(part.code)

  fn save(typed: Int) {
    valid = Count.of(typed)
      else return toasts.show("Enter a whole number from 0 to 99,999.", kind: :error)
    state.set_pieces_cut(part.code, valid)
  }

  <input
    type="number"
    min="0"
    aria-label="Pieces cut of {part.title()}"
    value={@count}
    on.change={save(value)}
  />
}

fn changes_text(part: Part, old_parts: [Part]) -> Text {
  namesake = old_parts.first_where(other => other.code == part.code) else return "new part"
  (was, now) = (namesake.panel, part.panel)
  var changes = List<Text>()
  if was.length != now.length or was.width != now.width { changes.push("size") }
  if was.thickness != now.thickness { changes.push("thickness") }
  if not has_material(was, now) { changes.push("material") }
  if was.grain != now.grain { changes.push("grain") }
  if was.finished != now.finished { changes.push("edges") }
  if Set.of(was.holes) != Set.of(now.holes) { changes.push("holes") }
  if namesake.quantity != part.quantity { changes.push("quantity") }
  if changes.is_empty() { "nothing" } else { changes.join(", ") }
}
