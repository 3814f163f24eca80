// Where a job is entered: the run, the two parts lists, and how many old pieces there are.
import icons { Icon }
import ../rules/job { Design }
import ../rules/part { Count, Part }
import ../state
import ./download { download_parts }
import ./load_dialog { LoadDialog }
import ./part_dialog { PartDialog }
import ./parts_table { PartsTable }

pub view PartsScreen() {
  <header class="screen-header">
    <hgroup>
      <h1>"Parts lists"</h1>
      <p>"Load both designs, and count the old pieces. The plan follows each change."</p>
    </hgroup>
  </header>
  <RunSettings/>
  <div class="designs">
    for design in Design.all { <DesignCard design={design}/> }
  </div>
}

view RunSettings() {
  <section class="settings" aria-label="This run">
    <label>"Job" <input value={state.job.title} on.change={state.set_title(value)}/></label>
    <label>
      "New wardrobes to build"
      <input
        type="number"
        min="0"
        value={state.job.wardrobes}
        on.change={state.set_wardrobes(value)}
      />
    </label>
    <label>
      "Least gap from cut to old hole, in mm"
      <input
        inputmode="decimal"
        value={state.job.shop.clearance}
        on.change={state.set_clearance(value)}
      />
    </label>
    <label>
      "Saw kerf, in mm"
      <input inputmode="decimal" value={state.job.shop.kerf} on.change={state.set_kerf(value)}/>
    </label>
    <label>
      <input
        type="checkbox"
        role="switch"
        checked={state.job.shop.can_make_several}
        on.change={state.set_can_make_several(checked)}
      />
      "A piece may make several parts"
    </label>
    <label>
      <input
        type="checkbox"
        role="switch"
        checked={state.job.shop.can_flip}
        on.change={state.set_can_flip(checked)}
      />
      "Pieces may be flipped over"
    </label>
  </section>
}

type OpenDialog = closed | load | part(original: Part?)

view DesignCard(design: Design) {
  var dialog = OpenDialog.closed
  live parts = state.job.parts(design)

  <section class="design" data-design={design}>
    <header>
      <h2>"The {design.word} design"</h2>
      <button aria-label="Load the {design.word} list" on.click={@dialog = :load}>
        <Icon name={icons.upload}/>"Load"
      </button>
      <button aria-label="Add a part to the {design.word} list" on.click={@dialog = :part(none)}>
        <Icon name={icons.plus}/>"Add a part"
      </button>
      <button
        class="ghost icon"
        aria-label="Download the {design.word} list"
        data-tip="Download as CSV"
        disabled={@parts.is_empty()}
        on.click={download_parts(@parts, "{design.word}-parts.csv")}
      >
        <Icon name={icons.download}/>
      </button>
    </header>
    if @parts.is_empty() {
      <p class="empty">"There are no parts yet. Load a list, or add them one by one."</p>
    } else {
      <PartsTable design={design} on.open={@dialog = :part(value)}/>
      if design == :previous { <FillCounts/> }
    }
  </section>
  match @dialog {
    :closed => {}
    :load => <LoadDialog design={design} on.close={@dialog = :closed}/>
    :part(original) => <PartDialog
      key={original?.code else ""}
      design={design}
      original={original}
      on.close={@dialog = :closed}
    />
  }
}

view FillCounts() {
  var wardrobes: Count? = none

  <form
    class="fill"
    on.submit={if @wardrobes.take() is some(count) { state.fill_pieces_cut(count) }}
  >
    <label>"Whole wardrobes cut" <input type="number" min="0" value={edit @wardrobes}/></label>
    <button disabled={@wardrobes is none}>"Set every count"</button>
  </form>
}
