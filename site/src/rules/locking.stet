// Turns "keep this stack" into overrides, and back. Wherever there are `stacks`, `groups` or
// something `planned`, they're of the job's plan.
import ./groups { Group }
import ./job { Job }
import ./outcome { Stack, all_stacks }
import ./overrides { Grip, HeldMove, Lock, Overrides }
import ./planner { Planned }

// Scrap that she chose shows as locked. So does a move, while a piece may make only one part, since
// it then holds its pieces just as a lock does.
pub fn is_locked(stack: Stack, job: Job) -> Bool {
  (piece, codes) = (stack.piece.code, stack.codes())
  if stack.fate() == :scrap { return job.overrides.pieces_to_scrap(piece) > 0 }
  if not job.shop.can_make_several { return job.overrides.fixes_pairing(piece, codes[0]) }
  job.overrides.pieces_locked(piece, codes) >= stack.count
}

// Keeps a stack as it is, and leaves the plan alone.
pub fn lock(edit job: Job, stack: Stack, planned: Planned) {
  require stack.fate() != :scrap

  (piece, codes) = (stack.piece.code, stack.codes())
  if not job.shop.can_make_several {
    return job.overrides.set_pairing(piece, codes[0], stack.count)
  }

  // If this plan had to bind some locks, they stay bound, or the next plan would be another one.
  job.overrides = planned.overrides

  // The stack's own locks may say more than it makes. Those that don't bind are restated too, so
  // that each names the moves whose pieces it holds now.
  stacks = all_stacks(planned.plan)
  groups = planned.groups.filter(group => group.is_in(piece, codes))
  restate_locks(edit job.overrides, planned.groups, stacks, older => {
    older.grip == :nonbinding or groups.any(group => group.lock == older.id())
  })

  for group in groups.filter(it => it.lock is none) {
    job.overrides.add(:lock(lock_for(group, stacks, grip: :nonbinding)))
  }
}

// With one part to a piece, a move is let go like any lock, unless there's a lock on top of it.
pub fn unlock(edit job: Job, stack: Stack) {
  (piece, codes) = (stack.piece.code, stack.codes())
  if stack.fate() == :scrap {
    job.overrides.release_scrap(piece)
  } else if job.shop.can_make_several or job.overrides.has_locked_move(piece, codes) {
    job.overrides.release_locks(piece, codes)
  } else {
    job.overrides.release_pairing(piece, codes[0])
  }
}

// Has each lock that's chosen say just what its pieces are making now. One that says more would
// take other pieces to make it, as soon as those parts were needed.
pub fn restate_locks(
  edit overrides: Overrides,
  groups: [Group],
  stacks: [Stack],
  is_chosen: fn(Lock) -> Bool,
) {
  for override in reverse replace(edit overrides.all, []) {
    match override {
      :lock(older) if is_chosen(older) => {
        held = groups.filter(group => group.lock == older.id())
        for group in held {
          overrides.add(:lock(lock_for(group, stacks, grip: older.grip)))
        }

        // The parts that it no longer makes stay closed.
        if older.grip == :exclusive {
          lost = older.codes().filter(code => not held.any(it => it.codes.has(code)))
          overrides.close(older.piece, lost)
        }
      }
      else => overrides.add(override)
    }
  }
}

// A lock that holds a group to what it's making, in place of the move that it may follow.
pub fn lock_for(group: Group, stacks: [Stack], grip: Grip = :binding) -> Lock {
  var made = Lock { ..stack_with(group, stacks).as_lock(group.count), grip }
  if group.moved_to is some(part) { made.moves.push(HeldMove { part, count: group.count }) }
  made
}

pub fn stack_with(group: Group, stacks: [Stack]) -> Stack {
  stacks.first_where(stack => group.is_in(stack.piece.code, stack.codes()))
    else panic("a group is part of a stack")
}
