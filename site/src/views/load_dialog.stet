// Loads one design's parts list, from a file or from cells that were copied from a spreadsheet.
import browser
import uploads
import widgets/toasts
import ../lists/parts_csv { columns, read_parts }
import ../lists/sample { sample_job }
import ../rules/job { Design }
import ../state
import ./download { download_parts }
import ./entry_dialog { EntryDialog }

const most_problems_shown = 6

pub view LoadDialog(design: Design, on.close) {
  var pasted = ""
  var problems = List<Text>()

  // Returns whether the list could be read.
  fn load(text: Str) -> Bool {
    parts = read_parts(text) catch bad {
      @problems = bad.problems
      return false
    }

    state.load_list(design, parts)
    advice = if design == :previous { " Now check how many of each are cut." } else { "" }
    toasts.show("Loaded {parts.size.with_noun("part", "parts")}.{advice}", kind: :success)
    true
  }

  action load_file(files: List<File>) {
    restart if running

    [file] = files else {
      @problems = ["Choose one file at a time."]
      return
    }

    text = await Files.read_text(file) else {
      @problems = ["That isn't a text file in UTF-8. Save it from the spreadsheet as “CSV UTF-8”."]
      return
    }

    if load(text) { await on.close() }
  }

  <EntryDialog
    class="load"
    aria-label="Load a parts list"
    has_typing={not @pasted.is_blank()}
    on.close={on.close()}
  >
    <form on.submit={if load(@pasted) { on.close() }}>
      <h2>"Load the {design.word} design's parts"</h2>
      if state.is_sample {
        <p class="alert warning">
          "Loading a list starts a new job. The sample will go, with its lists, counts and overrides. "
          "Undo brings it back."
        </p>
      }
      <uploads.DropZone class="drop" on.files={load_file(value)}>
        <uploads.FileButton accept=".csv,.tsv,.txt" multiple={false} on.files={load_file(value)}>
          "Choose a CSV file"
        </uploads.FileButton>
        <span class="muted">"or drop one here. It replaces the whole list."</span>
      </uploads.DropZone>
      <label>
        "Or paste from a spreadsheet" <textarea rows="3" value={edit @pasted}></textarea>
      </label>
      if not @problems.is_empty() { <Problems problems={@problems}/> }
      <FormatHelp/>
      <footer>
        <button
          type="button"
          class="link"
          on.click={download_parts(sample_job.parts(design), "example-parts.csv")}
        >
          "Download an example"
        </button>
        <button type="button" on.click={on.close()}>"Cancel"</button>
        <button class="primary" disabled={@pasted.is_blank()}>"Load pasted list"</button>
      </footer>
    </form>
  </EntryDialog>
}

view Problems(problems: [Text]) {
  <div class="alert danger problems" role="alert">
    <strong>"Nothing was loaded."</strong>
    for i, problem in problems[..min(problems.size, most_problems_shown)] key i { <p>{problem}</p> }
    if problems.size > most_problems_shown {
      <p>"And {problems.size - most_problems_shown} more."</p>
    }
  </div>
}

view FormatHelp() {
  <dl class="format">
    <dt>"Headings"</dt>
    <dd>
      "{columns.join(", ")}. Sizes are finished sizes in mm, and the quantity is for one wardrobe."
    </dd>
    <dt>"Grain"</dt>
    <dd>"lengthwise, crosswise, or any for board with no grain. It can't be left blank."</dd>
    <dt>"Edges"</dt>
    <dd>
      "The finished ones, as in "
      <code>"L1 W2"</code>
      ". Seen from face A, L1 is near, L2 far, W1 left and W2 right."
    </dd>
    <dt>"Holes"</dt>
    <dd>
      "From W1, from L1 and the diameter, and then the face or edge and the depth of a blind hole: "
      <code>"944 460 5 | 100 22 35 B 13 | 0 50 8 W1 30"</code>
    </dd>
  </dl>
}
