// The paper for the shop floor: a sheet for sorting the old pieces, and a ticket for each stack
// that needs rework.
import fields
import icons { Icon }
import extra/data_table { column }
import ../drawing/marks { Legend }
import ../drawing/overlay { Overlay, Thumbnail }
import ../rules/outcome { Stack, ticketed }
import ../rules/panel { mm_text }
import ../rules/part { Part }
import ../state
import ./instructions { stack_steps }
import ./plan_mark { PlanMark }
import ./words { numbers_of, panel_text, size_text, stack_title, yield_text }

pub view TicketsScreen() {
  live reworked = ticketed(state.stacks)

  <header class="screen-header">
    <hgroup>
      <h1>"Rework tickets"</h1>
      <p>"Sort the old pieces by this sheet, and put each ticket on its stack."</p>
      <p class="print-only">{state.job.title}</p>
    </hgroup>
    <PlanMark/>
    <button class="primary" disabled={state.stacks.is_empty()} on.click={Window.print()}>
      <Icon name={icons.printer}/>"Print"
    </button>
  </header>
  <SortingSheet reworked={@reworked}/>
  for stack in state.stacks if stack.fate() == :reuse key stack.id() { <ReuseNote stack={stack}/> }
  if @reworked.is_empty() {
    <p class="empty">"No piece needs rework, so there are no tickets."</p>
  }
  <div class="tickets">
    for i, stack in @reworked key stack.id() {
      <Ticket stack={stack} number={i + 1} total={@reworked.size}/>
    }
  </div>
}

data SortingRow { id: Text, piece: Text, size: Text, count: Int, goes_to: Text, becomes: Text }
SortingRow is fields.Fields

const sorting_columns = [
  column("piece", "Old part"),
  column("size", "Size in mm", sortable: false),
  column("count", "Pieces"),
  column("goes_to", "Goes to"),
  column("becomes", "Becomes", cell_class: "wrap"),
]

fn sorting_row(stack: Stack, reworked: [Stack]) -> SortingRow {
  ticket = reworked.find_where(other => other.id() == stack.id())
  SortingRow {
    id: stack.id(),
    piece: stack.piece.title(),
    size: size_text(stack.piece.panel),
    count: stack.count,
    goes_to: if ticket is some(i) { "Ticket {i + 1}" } else { stack.fate().label },
    becomes: match stack.pairings.size {
      0 => ""
      1 => yield_text(stack)
      else => "{yield_text(stack)} from each"
    },
  }
}

view SortingSheet(reworked: [Stack]) {
  live rows = state.stacks.map(stack => sorting_row(stack, reworked))
  live table = data_table.table(@rows, row => row.id, sorting_columns, is_paged: false)

  <data_table.Table table={@table} label="Sorting sheet" empty="There are no old pieces to sort."/>
}

// A piece that needs no rework may still have to be turned over, or given a new label.
view ReuseNote(stack: Stack) {
  steps = stack_steps(stack, state.job.shop.kerf)

  if steps.is_empty() { return }
  <section class="reuse-note">
    <Thumbnail piece={stack.piece.panel} pairings={stack.pairings}/>
    <div>
      <h2>"Use as is: {stack.count} × {stack_title(stack)}"</h2>
      <ol>
        for step in steps { <li>{step}</li> }
      </ol>
    </div>
  </section>
}

view Ticket(stack: Stack, number: Int, total: Int) {
  is_several = stack.pairings.size > 1

  <article class="ticket light">
    <header>
      <strong>"Ticket {number} of {total}"</strong>
      <span>{state.job.title}</span>
      <PlanMark/>
    </header>
    <div class="route">
      <p class="count">"{stack.count} ×"</p>
      <End label="Take old" part={stack.piece}/>
      for part in stack.parts() {
        <End
          label={
            if is_several {
              "Make new, as {numbers_of(part, stack).lower_ascii()}"
            } else {
              "Make new"
            }
          }
          part={part}
        />
      }
    </div>
    <Overlay
      piece={stack.piece.panel}
      pairings={stack.pairings}
      cuts={stack.cuts}
      label="Drawing of {stack_title(stack)}"
    />
    <Legend/>
    <ol>
      for i, step in stack_steps(stack, state.job.shop.kerf) key i { <li>{step}</li> }
    </ol>
    <footer>
      <p>
        "Sizes are finished sizes, in mm. A hole's place is (from W1, from L1), after cutting."
        if is_several {
          " It's measured on its own part. The cuts allow for a kerf of {mm_text(state.job.shop.kerf)} mm."
        }
      </p>
      <span>"Done by"</span>
      <span>"Checked by"</span>
    </footer>
  </article>
}

view End(label: Str, part: Part) {
  <div><small>{label}</small><h2>{part.title()}</h2><small>{panel_text(part.panel)}</small></div>
}
