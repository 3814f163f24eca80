// Turns "send these pieces there" into overrides.
import ./job { Job }
import ./outcome { Stack }

// `from` and `to` are codes of new parts, or none for the scrap.
pub data Move { piece: Text, from: Text?, to: Text?, count: Size }

pub fn pieces_in(stacks: [Stack], piece: Str, part: Text?) -> Size {
  stacks.first_where(stack => stack.piece.code == piece and stack.new_code() == part)?.count else 0
}

// How many of the move's pieces can go. They may push out pieces that the planner chose, but not
// those that the supervisor did.
pub fn Move.room(self, job: Job, stacks: [Stack]) -> Size {
  available = min(@count, pieces_in(stacks, @piece, @from))
  code = @to else return available
  needed = job.needs().first_where(batch => batch.part.code == code)?.count else 0
  staying = stacks.filter(stack => {
    stack.new_code() == @to
      and (stack.piece.code == @piece or job.overrides.count(stack.piece.code, @to) is not none)
  })

  min(available, needed - staying.sum(stack => stack.count))
}

// `stacks` are those of the job's plan. Both ends of the move are fixed, or else the planner would
// refill the stack that the pieces left from their twins in the scrap.
pub fn Move.apply(self, edit job: Job, stacks: [Stack]) {
  count = @room(job, stacks)
  if count == 0 or @from == @to { return }
  left = pieces_in(stacks, @piece, @from) - count
  there = pieces_in(stacks, @piece, @to)

  // Scrap that's merely left over isn't fixed, so it can still be used if the job changes.
  condemned = job.overrides.count(@piece, none) else 0
  job.overrides.set(@piece, @from, if @from is none { min(condemned, left) } else { left })
  job.overrides.set(@piece, @to, count + if @to is none { min(condemned, there) } else { there })
}
