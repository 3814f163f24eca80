// The plan: every old part's stacks down one side, and the chosen stack beside them.
import icons { Icon }
import ../drawing/overlay { Thumbnail }
import ../rules/moves { Move, codes_of }
import ../rules/outcome { Stack }
import ../screens
import ../state
import ./instructions { brief_work }
import ./override_list { OverrideList }
import ./plan_mark { PlanMark }
import ./stack_detail { StackDetail }
import ./summary { Summary }
import ./words { size_text, stack_title, yield_text }

pub view PlanScreen() {
  if missing_entry() is some(advice) {
    <div class="empty">
      <h1>"There's nothing to plan yet"</h1>
      <p>{advice}</p>
      <button class="primary" on.click={screens.show(:parts)}>"Go to the parts lists"</button>
      <PlanMark/>
    </div>
  } else {
    <Proposal/>
  }
}

fn missing_entry() -> Text? {
  if state.job.stock.is_empty() { return "Load the old design's parts list." }
  if state.job.new_parts.is_empty() { return "Load the new design's parts list." }
  if state.stacks.is_empty() { return "Enter how many of the old pieces have been cut." }
  none
}

view Proposal() {
  var chosen: (Text, List<Text>)? = none
  live shown = stack_to_show(state.stacks, @chosen)

  // Brings the stack's drawing into view. On a narrow screen, it's below the list.
  fn choose(piece: Text, codes: List<Text>) {
    @chosen = (piece, codes)
    Window.scroll("detail", 0, 0)
    if Window.matches_media("(width < 60rem)") { Window.scroll_to("detail") }
  }

  fn make_move(move: Move) {
    choose(move.piece, codes_of(move.to))
    state.make_move(move)
  }

  <Summary/>
  <OverrideList/>
  <div class="plan">
    <div class="stacks">
      for batch in state.job.stock if batch.count > 0 key batch.part.code {
        <section>
          <h2>
            "{batch.part.title()} "
            <small>
              "{batch.count.with_noun("piece", "pieces")} · {size_text(batch.part.panel)}"
            </small>
          </h2>
          for stack in state.stacks if stack.piece.code == batch.part.code key stack.id() {
            <StackRow
              stack={stack}
              is_shown={@shown?.id() == stack.id()}
              on.choose={choose(stack.piece.code, stack.codes())}
            />
          }
        </section>
      }
    </div>
    <div id="detail" tabindex="-1">
      if @shown is some(stack) {
        <StackDetail key={stack.id()} stack={stack} on.move={make_move(value)}/>
      }
    </div>
  </div>
}

// If the chosen stack has left the plan, another of the same old part takes its place, and one that
// makes some of the same parts if there is one.
fn stack_to_show(stacks: [Stack], chosen: (Text, List<Text>)?) -> Stack? {
  (piece, codes) = chosen else return stacks.first()
  stacks.min_by(stack => {
    (stack.piece.code != piece, stack.codes() != codes, not codes.any(code => stack.makes(code)))
  })
}

view StackRow(stack: Stack, is_shown: Bool, on.choose) {
  <button
    class="plain stack-row"
    data-fate={stack.fate()}
    aria-label="{stack.count} × {stack_title(stack)}"
    aria-pressed={is_shown}
    on.click={on.choose()}
  >
    <Thumbnail piece={stack.piece.panel} pairings={stack.pairings}/>
    <span class="about">
      <strong>
        "{stack.count} "
        <Icon name={icons.arrow_right}/>
        " {yield_text(stack)}"
        if stack.pairings.size > 1 { <small>" from each"</small> }
      </strong>
      if stack.fate() != :scrap { <small>{brief_work(stack)}</small> }
    </span>
    if state.is_locked(stack) { <Icon name={icons.lock}/> }
    if stack.has_new_role() { <span class="badge">"New role"</span> }
  </button>
}
