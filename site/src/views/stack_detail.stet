// One stack in full: its drawing, its steps, and why it can't be the other parts.
import icons { Icon }
import extra/zoomable { Zoomable }
import ../drawing/marks { Legend }
import ../drawing/overlay { Overlay }
import ../rules/moves { Move }
import ../rules/outcome { Stack }
import ../rules/search { Obstacle }
import ../state
import ./instructions { stack_steps }
import ./move_picker { MovePicker }
import ./words { numbers_of, panel_text, size_text, stack_title }

pub view StackDetail(stack: Stack, on.move: Move) {
  <article data-fate={stack.fate()}>
    <header>
      <div>
        <h2>"{stack.count} × {stack_title(stack)}"</h2>
        <p class="muted">
          {panel_text(stack.piece.panel)}
          if stack.pairings is [pairing] { " → {panel_text(pairing.part.panel)}" }
        </p>
      </div>
      if stack.fate() != :scrap { <LockButton stack={stack}/> }
      <span class="fate">{stack.fate().label}</span>
    </header>
    <figure class="light">
      <Zoomable label="Drawing">
        <Overlay
          piece={stack.piece.panel}
          pairings={stack.pairings}
          cuts={stack.cuts}
          label="Drawing of {stack_title(stack)}"
        />
      </Zoomable>
      <Legend/>
    </figure>
    <div class="notes">
      <div class="reading">
        if stack.fate() != :scrap { <Parts stack={stack}/> }
        <Steps stack={stack}/>
        <Obstacles piece={stack.piece.code}/>
      </div>
      <MovePicker key={stack.count} stack={stack} on.move={on.move(value)}/>
    </div>
  </article>
}

view LockButton(stack: Stack) {
  live is_locked = state.is_locked(stack)

  <button
    class="ghost small"
    data-tip="A locked stack stays as it is when the rest is planned again"
    on.click={if @is_locked { state.unlock(stack) } else { state.lock(stack) }}
  >
    if @is_locked {
      <Icon name={icons.lock_open}/>"Unlock"
    } else {
      <Icon name={icons.lock}/>"Lock"
    }
  </button>
}

view Parts(stack: Stack) {
  <section class="parts">
    <h3>"What each piece makes"</h3>
    <ul>
      for part in stack.parts() {
        <li>
          <span>
            if stack.pairings.size > 1 { "{numbers_of(part, stack)}: " }
            <strong>{part.title()}</strong>
            <span class="muted">" {size_text(part.panel)}"</span>
          </span>
          <button
            class="ghost small"
            aria-label="Strike off {part.title()}"
            data-tip="No piece of this old part will make it, until you release that"
            on.click={state.strike(stack.piece.code, part.code)}
          >
            "Strike off"
          </button>
        </li>
      }
    </ul>
  </section>
}

view Steps(stack: Stack) {
  <section class="steps">
    if stack.fate() != :scrap {
      steps = stack_steps(stack, state.job.shop.kerf)
      <h3>"What to do"</h3>
      if steps.is_empty() { <p>"Nothing. It's right as it is."</p> }
      <ol>
        for i, step in steps key i { <li>{step}</li> }
      </ol>
    } else {
      <h3>"Why it's scrap"</h3>
      <p>{why_scrapped(stack)}</p>
    }
  </section>
}

fn why_scrapped(stack: Stack) -> Text {
  chosen = state.job.overrides.pieces_to_scrap(stack.piece.code)
  if chosen > 0 {
    return "You chose to scrap {min(chosen, stack.count)} of these."
  }

  var reason = "No part of the new design can be made from it."
  for to, (_, fit) in state.fits_of(stack.piece.code) {
    if fit is :impossible(_) { continue }
    if state.plan.to_cut[to] > 0 {
      return "Your overrides keep it from a part that's still needed."
    }

    reason = "No more are needed of the parts that it could become."
  }

  reason
}

view Obstacles(piece: Str) {
  fits = state.fits_of(piece)

  if not fits.any(((_, fit)) => fit is :impossible(_)) { return }
  <section class="obstacles">
    <h3>"What it can't become"</h3>
    <ul>
      for obstacle in Obstacle.all {
        parts =
          fits.filter(((_, fit)) => fit == :impossible(obstacle)).map(((part, _)) => part.title())
        if parts.is_empty() { continue }
        <li>"{obstacle.reason}: " <span class="muted">{parts.join(", ")}</span></li>
      }
    </ul>
  </section>
}
