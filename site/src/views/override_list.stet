// Everything that the supervisor has decided for herself, with a way to hand each back.
import icons { Icon }
import ../rules/job { Design }
import ../rules/moves { pieces_in }
import ../rules/overrides { Override }
import ../state

pub view OverrideList() {
  if state.job.overrides.all.is_empty() { return }
  <section class="overrides" aria-label="Your overrides">
    <h2><Icon name={icons.lock}/>"Your overrides"</h2>
    for override in state.job.overrides.all key (override.piece, override.part) {
      trouble = trouble_with(override)
      <p class.unmet={trouble is not none}>
        {describe(override)}
        if trouble is some(why) { <strong>" ({why})"</strong> }
        <button
          class="ghost icon small"
          aria-label="Release: {describe(override)}"
          on.click={state.release(override.piece, override.part)}
        >
          <Icon name={icons.x}/>
        </button>
      </p>
    }
    <button class="link" on.click={state.release_all()}>"Release all"</button>
  </section>
}

fn describe(override: Override) -> Text {
  piece = title_of(:previous, override.piece)
  match override.part.map(code => title_of(:revised, code)) {
    none => "Scrap {override.count} × {piece}"
    some(part) if override.count == 0 => "Make no {part} from {piece}"
    some(part) => "Make {override.count} × {part} from {piece}"
  }
}

fn title_of(design: Design, code: Str) -> Text {
  state.job.parts(design).first_where(part => part.code == code)?.title() else code
}

// A later change to a part or a count can leave an override that the plan can't follow.
fn trouble_with(override: Override) -> Text? {
  planned = pieces_in(state.stacks, override.piece, override.part)
  if planned >= override.count { return none }
  for (part, fit) in state.fits_of(override.piece) {
    if override.part == part.code and fit is :impossible(obstacle) {
      return "not followed: {obstacle.reason.lower_ascii()}"
    }
  }

  "the counts allow only {planned}"
}
