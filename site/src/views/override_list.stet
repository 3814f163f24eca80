// Everything that the supervisor has decided for herself, with a way to hand each back.
import icons { Icon }
import ../rules/job { Design }
import ../rules/outcome { pieces_making }
import ../rules/overrides { Override }
import ../rules/panel { mm_text }
import ../rules/part { Part }
import ../rules/trouble { Trouble }
import ../state
import ./words { tally_text }

pub view OverrideList() {
  if state.job.overrides.all.is_empty() { return }
  <section class="overrides" aria-label="Your overrides">
    <h2><Icon name={icons.lock}/>"Your overrides"</h2>
    for override in state.job.overrides.all key override.id() {
      trouble = state.trouble_with(override)
      <p class.unmet={trouble is not none}>
        {describe(override)}
        if trouble is some(why) { <strong>" ({explain(why, override)})"</strong> }
        <button
          class="ghost icon small"
          aria-label="Release: {describe(override)}"
          on.click={state.release(override)}
        >
          <Icon name={icons.x}/>
        </button>
      </p>
    }
    <button class="link" on.click={state.release_all()}>"Release all"</button>
  </section>
}

fn describe(override: Override) -> Text {
  piece = title_of(:previous, override.piece())
  parts = tally_text(override.codes().map(code => title_of(:revised, code)))
  count = override.piece_count()
  match override {
    :scrap(_, _) => "Scrap {count} × {piece}"
    :strike(_, _) => "Strike {parts} off every {piece}"
    :closed(code, part) if pieces_making(state.stacks, code, part) > 0 =>
      "Make no more {parts} from {piece}"
    :closed(_, _) => "Make no {parts} from {piece}"
    :move(_) if state.job.shop.can_make_several =>
      "Make {count} × {parts} from {piece}, and use the offcuts"
    :lock(lock) if lock.makes is :several(_, _) =>
      "Make {parts} from {if count == 1 { "" } else { "each of " }}{count} × {piece}"
    :move(_) | :lock(_) => "Make {count} × {parts} from {piece}"
  }
}

fn title_of(design: Design, code: Str) -> Text {
  state.job.parts(design).first_where(part => part.code == code)?.title() else code
}

fn explain(why: Trouble, override: Override) -> Text {
  match why {
    :one_part_only => "not followed: a piece may make only one part"
    :struck(part) => "{not_followed(part, override)}: you struck it off"
    :impossible(part, obstacle) => "{not_followed(part, override)}: {obstacle.reason.lower_ascii()}"
    :no_room => "not followed in full: no way was found to fit them on one piece, with a kerf of {mm_text(state.job.shop.kerf)} mm"
    :too_few(planned) => "the counts allow only {planned}"
  }
}

fn not_followed(part: Part, override: Override) -> Text {
  if override.codes().size > 1 { "not followed for {part.title()}" } else { "not followed" }
}
