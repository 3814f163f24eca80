// All that only older saved jobs need. Earlier releases saved how many of a lock's pieces had been
// moved, which are its `unnamed_moves`, but not to which parts. Once such a lock bound, those
// pieces left their moves. It's still planned that way, so that the job keeps its plan and its
// mark.
import ./overrides { HeldMove, Lock, Overrides }

// Gives each older lock that's about to bind the moves that it would have taken its pieces from.
// This can't be done as the job is opened, since a move may be released before the lock binds.
pub fn name_moves(edit overrides: Overrides) {
  for i in reverse 0..overrides.all.size {
    :lock(lock) = overrides.all[i] else continue
    if lock.unnamed_moves == 0 or lock.grip != :nonbinding { continue }
    guessed = guess_moves(lock, Overrides { all: copy overrides.all[i + 1..] })
    if edit overrides.all[i] is :lock(older) { older.moves += guessed }
  }
}

// Puts a lock's unnamed moves down to the newest of the earlier moves to any of its parts.
fn guess_moves(lock: Lock, earlier: Overrides) -> List<HeldMove> {
  var owed = lock.unnamed_moves, moves = List<HeldMove>()
  for override in earlier.all {
    :move(moved) = override else continue
    if moved.piece != lock.piece or not lock.codes().has(moved.part) { continue }
    count = min(owed, moved.count - earlier.pieces_locked_of(moved))
    if count > 0 {
      moves.push(HeldMove { part: moved.part, count })
      owed -= count
    }
  }

  moves
}

// Hides an older lock's moves from the planner. So they aren't followed even if the setting passes
// the lock over, and if its parts no longer fit together, it doesn't favor one that was moved to.
pub fn swallow_moves(edit overrides: Overrides) {
  var swallowing = List<Lock>()
  for edit override in overrides.all {
    if edit override is :lock(lock) and lock.unnamed_moves > 0 {
      swallowing.push(lock)
      lock.moves.clear()
    }
  }

  for lock in swallowing { overrides.take_from_moves(lock) }
}
