// Where a job is entered: the run, the two parts lists, and how many old pieces there are.
import ../rules/job { Design }
import ../rules/part { Count }
import ../state
import ./parts_table { PartsTable }

pub view PartsScreen() {
  <header class="screen-header">
    <hgroup>
      <h1>"Parts lists"</h1>
      <p>"Load both designs, and count the old pieces. The plan follows each change."</p>
    </hgroup>
  </header>
  <RunSettings/>
  <div class="designs">
    for design in Design.all { <DesignCard design={design}/> }
  </div>
}

view RunSettings() {
  <section class="settings" aria-label="This run">
    <label>"Job" <input value={state.job.title} on.change={state.set_title(value)}/></label>
    <label>
      "New wardrobes to build"
      <input
        type="number"
        min="0"
        value={state.job.wardrobes}
        on.change={state.set_wardrobes(value)}
      />
    </label>
    <label>
      "Least gap from cut to old hole, in mm"
      <input
        inputmode="decimal"
        value={state.job.shop.clearance}
        on.change={state.set_clearance(value)}
      />
    </label>
    <label>
      <input
        type="checkbox"
        role="switch"
        checked={state.job.shop.can_flip}
        on.change={state.set_can_flip(checked)}
      />
      "Pieces may be flipped over"
    </label>
  </section>
}

view DesignCard(design: Design) {
  <section class="design" data-design={design}>
    <header><h2>"The {design.word} design"</h2></header>
    <PartsTable design={design}/>
    if design == :previous { <FillCounts/> }
  </section>
}

view FillCounts() {
  var wardrobes: Count? = none

  <form
    class="fill"
    on.submit={if @wardrobes.take() is some(count) { state.fill_pieces_cut(count) }}
  >
    <label>"Whole wardrobes cut" <input type="number" min="0" value={edit @wardrobes}/></label>
    <button disabled={@wardrobes is none}>"Set every count"</button>
  </form>
}
