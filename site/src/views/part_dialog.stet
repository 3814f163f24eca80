// The form for one part, with a drawing that follows what's typed.
import icons { Icon }
import ../drawing/overlay { Overlay }
import ../lists/draft { Entry, HoleDraft, PartDraft }
import ../rules/job { Design }
import ../rules/panel { Edge, Grain, Panel }
import ../rules/part { Part }
import ../state
import ./entry_dialog { EntryDialog }

// With no `original`, it adds a part.
pub view PartDialog(design: Design, original: Part?, on.close) {
  var draft = first_draft(original)
  var problem: Text? = none

  fn save() {
    part = @draft.to_part() catch refusal {
      @problem = refusal.message
      return
    }

    if state.put_part(design, original, part) {
      on.close()
    } else if original is some(shown) and not state.job.parts(design).has(shown) {
      @problem =
        "This part has been changed or removed in another tab. Cancel to see how it is now."
    } else {
      @problem = "Another part already has the code {part.code}."
    }
  }

  fn remove(code: Str) {
    state.remove_part(design, code)
    on.close()
  }

  <EntryDialog
    class="part-form"
    aria-label="Part"
    has_typing={@draft != first_draft(original)}
    on.close={on.close()}
  >
    <form on.submit={save()} on.input={@problem = none}>
      <h2>"A part of the {design.word} design"</h2>
      <Sizes draft={edit @draft}/>
      <Edges finished={edit @draft.finished}/>
      if sketch(@draft) is some(panel) {
        <Overlay piece={panel} label="The part, seen from face A"/>
      }
      <Holes holes={edit @draft.holes}/>
      <footer>
        if @problem is some(message) { <p class="alert danger" role="alert">{message}</p> }
        if original is some(part) {
          <button type="button" class="ghost danger remove" on.click={remove(part.code)}>
            "Remove part"
          </button>
        }
        <button type="button" on.click={on.close()}>"Cancel"</button>
        <button class="primary">"Save"</button>
      </footer>
    </form>
  </EntryDialog>
}

fn first_draft(original: Part?) -> PartDraft {
  if original is some(part) { PartDraft.of(part) } else { PartDraft {} }
}

// As much of the draft as makes sense so far. Until a grain is chosen, it's drawn with none.
fn sketch(draft: PartDraft) -> Panel? {
  drawn = PartDraft { ..draft, grain: draft.grain else :any }
  var panel = drawn.to_undrilled_panel() catch _ { return none }
  for typed in draft.holes {
    hole = typed.to_hole(panel) catch _ { continue }
    panel.holes.push(hole)
  }

  panel
}

view Sizes(edit draft: PartDraft) {
  <div class="sizes">
    <label>"Code" <input value={edit @draft.code}/></label>
    <label>"Name" <input value={edit @draft.name}/></label>
    <label>"Material" <input value={edit @draft.material}/></label>
    <label>"In one wardrobe" <input inputmode="numeric" value={edit @draft.quantity}/></label>
    <label>"Length in mm" <input inputmode="decimal" value={edit @draft.length}/></label>
    <label>"Width in mm" <input inputmode="decimal" value={edit @draft.width}/></label>
    <label>"Thickness in mm" <input inputmode="decimal" value={edit @draft.thickness}/></label>
    <label>
      "Grain"
      <select value={edit @draft.grain}>
        <option value="">"Choose…"</option>
        for grain in Grain.all { <option value={grain.name}>{grain.name}</option> }
      </select>
    </label>
  </div>
}

view Edges(edit finished: List<Edge>) {
  fn set(edge: Edge, is_finished: Bool) {
    @finished.retain(other => other != edge)
    if is_finished { @finished.push(edge) }
  }

  <fieldset class="edges">
    <legend>"Finished edges"</legend>
    for edge in Edge.all {
      <label>
        <input type="checkbox" checked={@finished.has(edge)} on.change={set(edge, checked)}/>
        "{edge.label}, {edge.place}"
      </label>
    }
  </fieldset>
}

view Holes(edit holes: List<HoleDraft>) {
  // Holes come in rows, so a new one starts as a copy of the last, all but its x.
  fn add() {
    @holes.push(HoleDraft { ..@holes.last() else HoleDraft {}, x: "" })
    Window.focus("hole-{@holes.size}")
  }

  <fieldset class="holes">
    <legend>"Holes"</legend>
    if not @holes.is_empty() {
      <div class="hole-row muted" aria-hidden="true">
        for heading in ["x from W1", "y from L1", "Diameter", "Drilled in", "Depth"] {
          <small>{heading}</small>
        }
      </div>
    }
    for i in 0..@holes.size {
      <HoleRow hole={edit @holes[i]} number={i + 1} on.remove={_ = @holes.remove(i)}/>
    }
    <button type="button" on.click={add()}><Icon name={icons.plus}/>"Add a hole"</button>
  </fieldset>
}

// A double click removes one hole, and not also the one that moves up into its row.
view HoleRow(edit hole: HoleDraft, number: Int, on.remove) {
  <div class="hole-row">
    <input
      id="hole-{number}"
      aria-label="Hole {number} x"
      inputmode="decimal"
      value={edit @hole.x}
    />
    <input aria-label="Hole {number} y" inputmode="decimal" value={edit @hole.y}/>
    <input aria-label="Hole {number} diameter" inputmode="decimal" value={edit @hole.diameter}/>
    <select aria-label="Hole {number} drilled in" value={edit @hole.entry}>
      for entry in Entry.all { <option value={entry.name}>{entry.label}</option> }
    </select>
    <input
      aria-label="Hole {number} depth"
      inputmode="decimal"
      disabled={@hole.entry == :through}
      value={edit @hole.depth}
    />
    <button
      type="button"
      class="ghost icon"
      aria-label="Remove hole {number}"
      on.click={if event.click_count <= 1 { on.remove() }}
    >
      <Icon name={icons.x}/>
    </button>
  </div>
}
