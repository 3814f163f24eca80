// Lets the supervisor send some of a stack elsewhere. It offers only what the rules allow.
import icons { Icon }
import ../drawing/overlay { Thumbnail }
import ../rules/moves { Move }
import ../rules/outcome { Pairing, Stack }
import ../state
import ./instructions { brief_work }
import ./words { yield_text }

pub view MovePicker(stack: Stack, on.move: Move) {
  var wanted: Int? = stack.count
  live count: Size = if @wanted is some(number) and 1 <= number <= stack.count { number } else { 0 }
  live choices = other_pairings(stack)

  if @choices.is_empty() and stack.fate() == :scrap { return }
  <section class="picker">
    <header>
      <h3>"Use it for something else"</h3>
      <label>
        "Pieces to move" <input type="number" min="1" max={stack.count} value={edit @wanted}/>
      </label>
    </header>
    if @count == 0 {
      <p class="danger" role="alert">"Enter a number from 1 to {stack.count}."</p>
    }
    <div class="choices">
      if stack.fate() != :scrap {
        <Choice stack={stack} pairing={none} count={@count} on.move={on.move(value)}/>
      }
      if state.job.shop.can_make_several and not @choices.is_empty() {
        <small class="hint">
          "If you move a piece to a part, the rest of it is planned like any offcut."
        </small>
      }
      for pairing in @choices key pairing.part.code {
        <Choice stack={stack} pairing={pairing} count={@count} on.move={on.move(value)}/>
      }
    </div>
  </section>
}

fn other_pairings(stack: Stack) -> List<Pairing> {
  var pairings = List<Pairing>()
  for (part, fit) in state.fits_of(stack.piece.code) {
    if fit is :possible(at, _) and not stack.makes(part.code) {
      pairings.push(Pairing(stack.piece, part, at))
    }
  }

  pairings
}

view Choice(stack: Stack, pairing: Pairing?, count: Size, on.move: Move) {
  live move = Move {
    piece: stack.piece.code,
    from: stack.codes(),
    to: pairing.map(paired => paired.part.code),
    count,
  }

  live room = @move.room(state.job, state.planned.groups)
  live alone = Stack {
    piece: stack.piece,
    count,
    pairings: if pairing is some(it) { [it] } else { [] },
  }

  live title = yield_text(@alone)

  <button
    class="plain choice"
    class.scrap={pairing is none}
    aria-label="Move to {@title}"
    disabled={@room == 0}
    on.click={on.move(@move)}
  >
    if pairing is none {
      <span class="bin"><Icon name={icons.trash_2}/></span>
    } else {
      <Thumbnail piece={stack.piece.panel} pairings={@alone.pairings}/>
    }
    <span class="about">
      <strong>{@title}</strong>
      if pairing is not none { <small>{brief_work(@alone)}</small> }
      if @room < count {
        <small class="limit">
          if @move.to is some(code) and state.job.overrides.is_struck(stack.piece.code, code) {
            "You struck it off"
          } else if @room == 0 {
            "No more are needed"
          } else {
            "Room for only {@room}"
          }
        </small>
      }
    </span>
  </button>
}
