// One stack in full: its drawing, its steps, and why it can't be the other parts.
import extra/zoomable { Zoomable }
import ../drawing/marks { Legend }
import ../drawing/overlay { Overlay }
import ../rules/outcome { Stack }
import ../rules/search { Obstacle }
import ../state
import ./instructions { steps_for }
import ./words { panel_text, stack_title }

pub view StackDetail(stack: Stack) {
  <article data-fate={stack.fate()}>
    <header>
      <div>
        <h2>"{stack.count} × {stack_title(stack)}"</h2>
        <p class="muted">
          {panel_text(stack.piece.panel)}
          if stack.pairing is some(pairing) { " → {panel_text(pairing.part.panel)}" }
        </p>
      </div>
      <span class="fate">{stack.fate().label}</span>
    </header>
    <figure class="light">
      <Zoomable label="Drawing">
        <Overlay
          piece={stack.piece.panel}
          pairing={stack.pairing}
          label="Drawing of {stack_title(stack)}"
        />
      </Zoomable>
      <Legend/>
    </figure>
    <div class="notes">
      <Steps stack={stack}/>
      <Obstacles piece={stack.piece.code}/>
    </div>
  </article>
}

view Steps(stack: Stack) {
  <section class="steps">
    if stack.pairing is some(pairing) {
      steps = steps_for(stack.piece, pairing)
      <h3>"What to do"</h3>
      if steps.is_empty() { <p>"Nothing. It's right as it is."</p> }
      <ol>
        for step in steps { <li>{step}</li> }
      </ol>
    } else {
      <h3>"Why it's scrap"</h3>
      <p>{why_scrapped(stack)}</p>
    }
  </section>
}

fn why_scrapped(stack: Stack) -> Text {
  if state.fits_of(stack.piece.code).all(((_, fit)) => fit is :impossible(_)) {
    "No part of the new design can be made from it."
  } else {
    "No more are needed of the parts that it could become."
  }
}

view Obstacles(piece: Str) {
  fits = state.fits_of(piece)

  if not fits.any(((_, fit)) => fit is :impossible(_)) { return }
  <section class="obstacles">
    <h3>"What it can't become"</h3>
    <ul>
      for obstacle in Obstacle.all {
        parts =
          fits.filter(((_, fit)) => fit == :impossible(obstacle)).map(((part, _)) => part.title())
        if parts.is_empty() { continue }
        <li>"{obstacle.reason}: " <span class="muted">{parts.join(", ")}</span></li>
      }
    </ul>
  </section>
}
