// Turns "send these pieces there" into overrides. Wherever there are `stacks`, `groups` or
// something `planned`, they're of the job's plan before the move.
import ./groups { Group, count_in }
import ./job { Job }
import ./locking { lock_for, restate_locks, stack_with }
import ./outcome { Stack, all_stacks }
import ./overrides { Lock, Moved, Overrides }
import ./planner { Planned }

// `from` has the codes of the stack that the pieces leave. `to` is a new part's, or none for the
// scrap.
pub data Move { piece: Text, from: List<Text>, to: Text?, count: Size }

// The codes of the stack that makes just this part, or of the scrap if it's none.
pub fn codes_of(part: Text?) -> List<Text> {
  if part is some(code) { [code] } else { [] }
}

// Moves as many of the pieces as there's room for. Both ends of the move are fixed, or else the
// planner would refill the stack that the pieces left from their twins in the scrap.
pub fn Move.apply(self, edit job: Job, planned: Planned) {
  move = Move { ..self, count: @room(job, planned.groups) }
  if move.count == 0 or @from == codes_of(@to) { return }
  if job.shop.can_make_several {
    move.apply_with_several_parts(edit job, planned)
  } else {
    move.apply_with_one_part(edit job.overrides, planned.groups)
  }
}

// With one part to a piece, each end is a single pairing or the scrap, and just gets its new count.
fn Move.apply_with_one_part(self, edit overrides: Overrides, groups: [Group]) {
  if @from.is_empty() {
    @take_from_scrap(edit overrides, groups)
  } else {
    overrides.set_pairing(@piece, @from[0], @pieces_left(groups))
  }

  part = @to else return @add_to_scrap(edit overrides, groups)
  there = count_in(groups, @piece, [part])
  overrides.release_pairing(@piece, part)
  overrides.add(:move(Moved { piece: @piece, part, count: there + @count }))
}

// With several, the parts at either end may be in other stacks of the old part too, so those have
// to be held as well.
fn Move.apply_with_several_parts(self, edit job: Job, planned: Planned) {
  (groups, stacks) = (planned.groups, all_stacks(planned.plan))

  // The groups name their locks as this plan took them, so they're restated before any other edit.
  // Each lock that the move touches then has its stack's parts, by which `leave_behind` finds it.
  var overrides = copy planned.overrides
  restate_locks(edit overrides, groups, stacks, lock => {
    lock.grip == :nonbinding
      or (lock.piece == @piece and lock.codes().any(code => @has_at_an_end(code)))
  })

  // This locks the whole of the stack that's left, along with the others. So it comes before
  // `leave_behind`, which puts a lock on just the pieces that stay in place of that.
  @lock_both_ends(edit overrides, job, groups, stacks)

  // The plan is about to change, and the next one has to keep to every lock.
  overrides.bind_locks()
  if @from.is_empty() {
    @take_from_scrap(edit overrides, groups)
  } else {
    @leave_behind(edit overrides, groups, stacks)
  }

  // This goes by the pieces that the locks hold, which are now settled. It mustn't see the new
  // move, which has no lock and so would lose its pieces.
  @hold_back_earlier_moves(edit overrides)
  if @to is some(part) {
    overrides.add(:move(Moved { piece: @piece, part, count: @count }))
  } else {
    @add_to_scrap(edit overrides, groups)
  }

  job.overrides = overrides
}

// Locks the old part's free pieces that make a part at either end. Some give up the part that's
// moved to, if there would otherwise be too many of it.
fn Move.lock_both_ends(
  self,
  edit overrides: Overrides,
  job: Job,
  groups: [Group],
  stacks: [Stack],
) {
  var lacking = @count - @unclaimed(job, groups)
  for group in groups.filter(it => @locks(it)) {
    each_gives = @can_push_out(group)
    giving = if each_gives > 0 { lacking.ceil_div(each_gives).clamp(0, group.count) } else { 0 }
    lacking -= giving * each_gives
    if giving > 0 {
      overrides.add(:lock(@pushed_out(Group { ..group, count: giving }, stacks)))
    }

    unchanged = Group { ..group, count: group.count - giving }
    if unchanged.count > 0 { overrides.add(:lock(lock_for(unchanged, stacks))) }
  }
}

// A lock for a group that gives up what it can of the part that's moved to.
fn Move.pushed_out(self, group: Group, stacks: [Stack]) -> Lock {
  var stack = stack_with(group, stacks)
  for _ in 0..@can_push_out(group) {
    at = stack.pairings.find_last_where(it => @to == it.part.code) else panic("it makes that part")
    _ = stack.pairings.remove(at)
  }

  lock_for(Group { ..group, codes: stack.codes() }, stacks + [stack])
}

// Holds the pieces that stay in the stack to their parts, and keeps the planner from making up the
// rest. Pieces that were moved earlier are the last to go, and leave that move if they do.
fn Move.leave_behind(self, edit overrides: Overrides, groups: [Group], stacks: [Stack]) {
  overrides.release_locks(@piece, @from)
  var left = @pieces_left(groups)
  if left == 0 { overrides.close(@piece, @from) }
  for group in groups.filter(it => it.is_in(@piece, @from)).sorted_by(it => it.moved_to is none) {
    count = min(left, group.count)
    left -= count
    if count > 0 {
      overrides.add(:lock(lock_for(Group { ..group, count }, stacks, grip: :exclusive)))
    }

    if group.moved_to is some(part) { overrides.take_from_move(@piece, part, group.count - count) }
  }
}

// Keeps the old part's earlier moves from taking this one's place. Their offcuts can't make what it
// leaves, and one to either end is left with just its pieces that are locked.
fn Move.hold_back_earlier_moves(self, edit overrides: Overrides) {
  locks = copy overrides
  for edit override in overrides.all {
    if edit override is :move(earlier) and earlier.piece == @piece {
      if @has_at_an_end(earlier.part) { earlier.count = locks.pieces_locked_of(earlier) }
      for code in @from {
        if not earlier.barred.has(code) { earlier.barred.push(code) }
      }

      // A piece that comes back from the scrap for a part leaves no place there to take.
      if @from.is_empty() { earlier.barred.retain(code => @to != code) }
    }
  }

  overrides.all.retain(it => not (it is :move(earlier) and earlier.count == 0))
}

// Only the scrap that she chose is fixed. What's merely left over can be used if the job changes.
fn Move.take_from_scrap(self, edit overrides: Overrides, groups: [Group]) {
  chosen = min(overrides.pieces_to_scrap(@piece), @pieces_left(groups))
  overrides.set_scrap(@piece, chosen)
}

fn Move.add_to_scrap(self, edit overrides: Overrides, groups: [Group]) {
  chosen = min(overrides.pieces_to_scrap(@piece), count_in(groups, @piece, []))
  overrides.set_scrap(@piece, chosen + @count)
}

fn Move.pieces_left(self, groups: [Group]) -> Size { count_in(groups, @piece, @from) - @count }

// How many of the move's pieces can go. They may push out parts that the planner chose, but not
// those that the supervisor did.
pub fn Move.room(self, job: Job, groups: [Group]) -> Size {
  available = min(@count, count_in(groups, @piece, @from))
  code = @to else return available
  if @from.has(code) or job.overrides.is_struck(@piece, code) { return 0 }
  min(available, @unclaimed(job, groups) + groups.sum(group => group.count * @can_push_out(group)))
}

// How many more are needed of the part that's moved to, once the move has made its locks.
fn Move.unclaimed(self, job: Job, groups: [Group]) -> Size {
  code = @to else return 0
  needed = job.needs().first_where(batch => batch.part.code == code)?.count else 0
  needed - groups.sum(group => {
    if group.lock is not none or @locks(group) { return group.count * group.copies_of(code) }
    if group.moved_to == code { group.count } else { 0 }
  })
}

// How many of that part each piece of a group can give up instead. The offcut of a piece that was
// moved earlier is the planner's, but losing it mustn't put that piece in the stack that's left.
fn Move.can_push_out(self, group: Group) -> Size {
  code = @to else return 0
  if not @locks(group) or group.moved_to is none { return 0 }
  if group.moved_to == code { return group.copies_of(code) - 1 }
  if group.codes.filter(other => other != code) == @from { 0 } else { group.copies_of(code) }
}

// Whether the move has to lock this group.
fn Move.locks(self, group: Group) -> Bool {
  group.piece == @piece and group.lock is none and group.codes.any(code => @has_at_an_end(code))
}

fn Move.has_at_an_end(self, code: Text) -> Bool { @from.has(code) or @to == code }
