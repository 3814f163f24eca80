// Turns "send these pieces there" into overrides. Wherever there are
// `stacks` or something `planned`, they're of the job's plan.
import ./groups { Group, count_in }
import ./job { Job }
import ./locking { lock_for, restate_locks, stack_with }
import ./outcome { Stack, all_stacks }
import ./overrides { HeldMove, Lock, Moved, Overrides }
import ./planner { Planned }

// `from` has the codes of the stack that the pieces leave. `to` is a new part's, or none for the
// scrap.
pub data Move { piece: Text, from: List<Text>, to: Text?, count: Size }

// The codes of the stack that makes just this part, or of the scrap if it's none.
pub fn codes_of(part: Text?) -> List<Text> {
  if part is some(code) { [code] } else { [] }
}

// How many pieces make just these parts.
pub fn pieces_in(stacks: [Stack], piece: Str, codes: [Text]) -> Size {
  stacks.first_where(stack => stack.piece.code == piece and stack.codes() == codes)?.count else 0
}

// How many pieces make this part, whatever else they make.
pub fn pieces_making(stacks: [Stack], piece: Str, part: Str) -> Size {
  stacks.sum(stack => if stack.piece.code == piece and stack.makes(part) { stack.count } else { 0 })
}

// How many of the move's pieces can go. They may push out parts that the planner chose, but not
// those that the supervisor did.
pub fn Move.room(self, job: Job, groups: [Group]) -> Size {
  available = min(@count, count_in(groups, @piece, @from))
  code = @to else return available
  if @from.has(code) or job.overrides.is_struck(@piece, code) { return 0 }
  min(available, @unclaimed(job, groups) + groups.sum(group => group.count * @can_push_out(group)))
}

// How many more are needed of the part that's moved to, once the move has made its locks.
fn Move.unclaimed(self, job: Job, groups: [Group]) -> Size {
  code = @to else return 0
  needed = job.needs().first_where(batch => batch.part.code == code)?.count else 0
  needed - groups.sum(group => {
    if group.lock is not none or @locks(group) { return group.count * group.copies_of(code) }
    if group.moved_to == code { group.count } else { 0 }
  })
}

// How many of that part each piece of a group can give up instead. The offcut of a piece that was
// moved earlier is the planner's, but losing it mustn't put that piece in the stack that's left.
fn Move.can_push_out(self, group: Group) -> Size {
  code = @to else return 0
  if not @locks(group) or group.moved_to is none { return 0 }
  if group.moved_to == code { return group.copies_of(code) - 1 }
  if group.codes.filter(other => other != code) == @from { 0 } else { group.copies_of(code) }
}

fn Move.locks(self, group: Group) -> Bool {
  group.piece == @piece and group.lock is none and group.codes.any(code => @has_at_an_end(code))
}

fn Move.has_at_an_end(self, code: Text) -> Bool { @from.has(code) or @to == code }

// Both ends of the move are fixed, or else the planner would refill the stack that the pieces left
// from their twins in the scrap.
pub fn Move.apply(self, edit job: Job, planned: Planned) {
  count = @room(job, planned.groups)
  if count == 0 or @from == codes_of(@to) { return }
  left = count_in(planned.groups, @piece, @from) - count
  there = count_in(planned.groups, @piece, codes_of(@to))

  // Scrap that's merely left over isn't fixed, so it can still be used if the job changes.
  condemned = job.overrides.pieces_to_scrap(@piece)
  if job.shop.can_make_several {
    job.overrides = planned.overrides
    Move { ..self, count }.hold_the_rest(edit job, planned)
  }

  if @from.is_empty() {
    job.overrides.set_scrap(@piece, min(condemned, left))
  } else if not job.shop.can_make_several {
    job.overrides.set_pairing(@piece, @from[0], left)
  }

  part = @to else return job.overrides.set_scrap(@piece, count + min(condemned, there))
  if job.shop.can_make_several {
    job.overrides.add(:move(Moved { piece: @piece, part, count }))
  } else {
    job.overrides.release_pairing(@piece, part)
    job.overrides.add(:move(Moved { piece: @piece, part, count: count + there }))
  }
}

// Keeps the old part's other pieces to what they make of the parts at either end of the move, which
// has room for its `count`.
fn Move.hold_the_rest(self, edit job: Job, planned: Planned) {
  stacks = all_stacks(planned.plan)
  restate_locks(edit job.overrides, planned.groups, stacks, lock => {
    lock.grip == :nonbinding
      or (lock.piece == @piece and lock.codes().any(code => @has_at_an_end(code)))
  })

  var lacking = @count - @unclaimed(job, planned.groups)
  for group in planned.groups.filter(it => @locks(it)) {
    each_gives = @can_push_out(group)
    count = if each_gives > 0 { lacking.ceil_div(each_gives).clamp(0, group.count) } else { 0 }
    lacking -= count * each_gives
    if count > 0 {
      job.overrides.add(:lock(@pushed_out(Group { ..group, count }, stacks)))
    }

    if count < group.count {
      job.overrides.add(:lock(lock_for(Group { ..group, count: group.count - count }, stacks)))
    }
  }

  job.overrides.bind_locks()
  if not @from.is_empty() { @leave_behind(edit job.overrides, planned.groups, stacks) }
  job.overrides.hold_back_moves(@piece, @from, @to)
}

// A lock for a group that gives up what it can of the part that's moved to.
fn Move.pushed_out(self, group: Group, stacks: [Stack]) -> Lock {
  var stack = stack_with(group, stacks)
  for _ in 0..@can_push_out(group) {
    at = stack.pairings.find_last_where(it => @to == it.part.code) else panic("it makes that part")
    _ = stack.pairings.remove(at)
  }

  lock_for(Group { ..group, codes: stack.codes() }, stacks + [stack])
}

// Holds the pieces that stay in the stack to their parts, and keeps the planner from making up the
// rest. Pieces that were moved earlier are the last to go, and leave that move if they do.
fn Move.leave_behind(self, edit overrides: Overrides, groups: [Group], stacks: [Stack]) {
  overrides.release_locks(@piece, @from)
  var left = count_in(groups, @piece, @from) - @count
  if left == 0 { overrides.close(@piece, @from) }
  for group in groups.filter(it => it.is_in(@piece, @from)).sorted_by(it => it.moved_to is none) {
    count = min(left, group.count)
    left -= count
    if count > 0 {
      overrides.add(:lock(lock_for(Group { ..group, count }, stacks, grip: :exclusive)))
    }

    if group.moved_to is some(part) { overrides.take_from_move(@piece, part, group.count - count) }
  }
}
