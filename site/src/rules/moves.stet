// Turns "keep this stack" and "send these pieces there" into overrides.
import ./job { Job }
import ./outcome { Stack }
import ./overrides { Override, codes_of }
import ./planner { Survey, plan_that_keeps_new_locks }

pub fn is_locked(stack: Stack, job: Job) -> Bool {
  held = job.overrides.held(stack.piece.code, stack.codes())
  if job.shop.can_make_several and stack.fate() != :scrap { held >= stack.count } else { held > 0 }
}

// Keeps a stack of the job's plan as it is, and leaves the plan alone.
pub fn lock(edit job: Job, stack: Stack, survey: Survey) {
  if not job.shop.can_make_several {
    return job.overrides.set(stack.piece.code, stack.codes().first(), stack.count)
  }

  // The plan that's showing has to be the one that the binding overrides give.
  if plan_that_keeps_new_locks(job, survey) is none { job.overrides.bind() }
  held = job.overrides.held(stack.piece.code, stack.codes())
  if held < stack.count {
    job.overrides.add(Override { ..stack.as_lock(stack.count - held), is_binding: false })
  }
}

// `from` and `to` are codes of new parts, or none for the scrap.
pub data Move { piece: Text, from: Text?, to: Text?, count: Size }

// How many pieces make just these parts.
pub fn pieces_in(stacks: [Stack], piece: Str, codes: [Text]) -> Size {
  stacks.first_where(stack => stack.piece.code == piece and stack.codes() == codes)?.count else 0
}

// How many of the move's pieces can go. They may push out pieces that the planner chose, but not
// those that the supervisor did.
pub fn Move.room(self, job: Job, stacks: [Stack]) -> Size {
  available = min(@count, pieces_in(stacks, @piece, codes_of(@from)))
  code = @to else return available
  needed = job.needs().first_where(batch => batch.part.code == code)?.count else 0
  staying = stacks.filter(stack => {
    stack.new_code() == @to
      and (stack.piece.code == @piece or job.overrides.count(stack.piece.code, @to) is not none)
  })

  min(available, needed - staying.sum(stack => stack.count))
}

// `stacks` are those of the job's plan. Both ends of the move are fixed, or else the planner would
// refill the stack that the pieces left from their twins in the scrap.
pub fn Move.apply(self, edit job: Job, stacks: [Stack]) {
  count = @room(job, stacks)
  if count == 0 or @from == @to { return }
  left = pieces_in(stacks, @piece, codes_of(@from)) - count
  there = pieces_in(stacks, @piece, codes_of(@to))

  // Scrap that's merely left over isn't fixed, so it can still be used if the job changes.
  condemned = job.overrides.count(@piece, none) else 0
  job.overrides.set(@piece, @from, if @from is none { min(condemned, left) } else { left })
  job.overrides.set(@piece, @to, count + if @to is none { min(condemned, there) } else { there })
}
