// Turns "keep this stack" and "send these pieces there" into overrides. Wherever there are
// `stacks`, they're those of the job's plan.
import ./job { Job }
import ./outcome { Stack }
import ./overrides { Override, Overrides, codes_of }
import ./plan { Plan }
import ./planner { keeps_new_locks }

// While a piece may make only one part, a move holds its pieces just as a lock does.
pub fn is_locked(stack: Stack, job: Job) -> Bool {
  if job.shop.can_make_several and stack.fate() != :scrap {
    return unheld(stack, job.overrides) == 0
  }

  job.overrides.count(stack.piece.code, stack.codes().first()) is not none
}

// Keeps a stack as it is, and leaves the plan alone. `first` is the job's `first_plan`.
pub fn lock(edit job: Job, stack: Stack, stacks: [Stack], first: Plan) {
  if not job.shop.can_make_several {
    return job.overrides.set(stack.piece.code, stack.codes().first(), stack.count)
  }

  // The plan that's showing has to be the one that the binding overrides give.
  if not keeps_new_locks(first, job) { job.overrides.bind() }
  add_lock(edit job.overrides, stack, stacks)
}

pub fn unlock(edit job: Job, stack: Stack) {
  if job.shop.can_make_several {
    job.overrides.unlock(stack.piece.code, stack.codes())
  } else {
    job.overrides.forget(stack.piece.code, stack.codes().first())
  }
}

fn add_lock(edit overrides: Overrides, stack: Stack, stacks: [Stack]) {
  (count, from_moves) = (unheld(stack, overrides), pieces_from_moves(stack, stacks, overrides))
  if count > 0 {
    overrides.add(Override { ..stack.as_lock(count), is_binding: false, from_moves })
  }
}

fn unheld(stack: Stack, overrides: Overrides) -> Size {
  max(0, stack.count - overrides.held(stack.piece.code, stack.codes()))
}

// How many of a stack's pieces must be ones that were moved, since no other stack accounts for
// them.
fn pieces_from_moves(stack: Stack, stacks: [Stack], given: Overrides) -> Size {
  var overrides = copy given
  overrides.bind()
  others = stacks.filter(it => it.piece.code == stack.piece.code and it.id() != stack.id())
  unaccounted = stack.parts().sum(part => {
    elsewhere = others.sum(it => if it.makes(part.code) { unheld(it, overrides) } else { 0 })
    max(0, overrides.moved(stack.piece.code, part.code) - elsewhere)
  })

  min(unheld(stack, overrides), unaccounted)
}

// Locks an old part's stacks that make any of these parts, except those that a move holds already.
fn hold_makers(edit overrides: Overrides, piece: Str, codes: [Text], stacks: [Stack]) {
  for stack in stacks {
    if stack.piece.code != piece or not codes.any(code => stack.makes(code)) { continue }
    if pieces_from_moves(stack, stacks, overrides) < unheld(stack, overrides) {
      add_lock(edit overrides, stack, stacks)
    }
  }

  overrides.bind()
}

// `from` has the codes of the stack that the pieces leave. `to` is a new part's, or none for the
// scrap.
pub data Move { piece: Text, from: List<Text>, to: Text?, count: Size }

// How many pieces make just these parts.
pub fn pieces_in(stacks: [Stack], piece: Str, codes: [Text]) -> Size {
  stacks.first_where(stack => stack.piece.code == piece and stack.codes() == codes)?.count else 0
}

// How many pieces make this part, whatever else they make.
pub fn pieces_making(stacks: [Stack], piece: Str, part: Str) -> Size {
  stacks.sum(stack => if stack.piece.code == piece and stack.makes(part) { stack.count } else { 0 })
}

// How many of the move's pieces can go. They may push out parts that the planner chose, but not
// those that the supervisor did.
pub fn Move.room(self, job: Job, stacks: [Stack]) -> Size {
  available = min(@count, pieces_in(stacks, @piece, @from))
  code = @to else return available
  if @from.has(code) or job.overrides.is_struck(@piece, code) { return 0 }
  needed = job.needs().first_where(batch => batch.part.code == code)?.count else 0
  var overrides = copy job.overrides
  hold_makers(edit overrides, @piece, [code], stacks)
  staying = stacks.filter(stack => stack.makes(code)).sum(stack => {
    open = unheld(stack, overrides)
    (stack.count - open) * stack.codes().count(other => other == code)
      + min(open, overrides.moved(stack.piece.code, code))
  })

  min(available, needed - staying)
}

// Both ends of the move are fixed, or else the planner would refill the stack that the pieces left
// from their twins in the scrap.
pub fn Move.apply(self, edit job: Job, stacks: [Stack]) {
  count = @room(job, stacks)
  if count == 0 or @from == codes_of(@to) { return }
  source = stacks.first_where(stack => stack.piece.code == @piece and stack.codes() == @from)
    else panic("there's room only if there's such a stack")
  left = source.count - count
  there = pieces_in(stacks, @piece, codes_of(@to))

  // Scrap that's merely left over isn't fixed, so it can still be used if the job changes.
  condemned = job.overrides.count(@piece, none) else 0
  if job.shop.can_make_several {
    if not @from.is_empty() { add_lock(edit job.overrides, source, stacks) }
    hold_makers(edit job.overrides, @piece, @from + codes_of(@to), stacks)
  }

  if @from.is_empty() {
    job.overrides.set(@piece, none, min(condemned, left))
  } else if job.shop.can_make_several {
    leave_behind(edit job.overrides, source, left)
  } else {
    job.overrides.set(@piece, @from.first(), left)
  }

  if @to is none {
    job.overrides.set(@piece, none, count + min(condemned, there))
  } else if job.shop.can_make_several {
    job.overrides.add(Override { piece: @piece, part: @to, count, kind: :moved })
  } else {
    job.overrides.set(@piece, @to, count + there, kind: :moved)
  }
}

// Holds `left` of a stack's pieces to their parts, and keeps the planner from making up the rest.
fn leave_behind(edit overrides: Overrides, stack: Stack, left: Size) {
  overrides.unlock(stack.piece.code, stack.codes())
  if left > 0 {
    return overrides.add(Override { ..stack.as_lock(left), kind: :exact })
  }

  for part in stack.parts() {
    overrides.add(Override { piece: stack.piece.code, part: part.code, count: 0 })
  }
}
