// What the supervisor has decided for herself. Overrides name parts by code, so that they outlast a
// list that's loaded again.
import ./fit { Placement }

// What an override says of its `count` pieces. While a piece may make only one part, `locked` and
// `moved` mean what `exact` does.
pub type Kind =
  // They make just its parts, and the planner makes those of no other piece of that old part.
  | exact
  // They make just its parts.
  | locked
  // They make its part, and the rest of each is planned like any offcut.
  | moved
  // It has no pieces, and none of that old part makes its part, whatever other overrides say.
  | struck

// One of several parts that a piece makes, and where it was when the override was made.
pub data Share { part: Text, at: Placement }

// `count` of a lock's pieces were moved to `part`.
pub data Moved { part: Text, count: Size }

// `count` pieces of the old part `piece` make the new part `part`, so an exact count of 0 rules
// that pairing out. If `part` is none, at least that many are scrapped.
pub data Override {
  piece: Text,
  part: Text?,
  count: Size,
  kind: Kind = :exact,
  // If each piece makes several parts, these are all of them, and how many cuts they took.
  shares: List<Share> = [],
  cuts: Size = 0,
  // Planning round a lock could lead to another plan than the one that was locked. So a new lock
  // doesn't bind the planner for as long as the plan keeps to it anyway.
  is_binding: Bool = true,
  // A lock holds these pieces in place of their moves, which have them back once it's released.
  moves: List<Moved> = [],
  // Earlier releases saved just how many those were. Such a lock is planned as it was then, so it
  // has the last word even where it can't be followed.
  from_moves: Size = 0,
  // The parts of the stacks that later moves have left. A move's offcuts make none of these, for as
  // long as its old part is closed to them.
  barred: List<Text> = [],
}

// The codes of the parts that each piece makes, as `Stack.codes` gives them.
pub fn Override.codes(self) -> List<Text> {
  part = @part else return []
  if @shares.is_empty() { [part] } else { @shares.map(share => share.part).sorted() }
}

// No two of a job's overrides have the same id.
pub type OverrideId = (Text, List<Text>, Kind, Bool)

pub fn Override.id(self) -> OverrideId { (@piece, @codes(), @kind, @is_binding) }

// Whether it holds its pieces, if it has any, to just its parts.
pub fn Override.is_lock(self) -> Bool { @kind is :exact | :locked and @part is not none }

fn Override.is_for(self, piece: Str, codes: [Text]) -> Bool {
  @piece == piece and @kind != :struck and @codes() == codes
}

// The newest is first, and wins if there aren't pieces enough for all.
pub data Overrides { all: List<Override> = [] }

pub fn codes_of(part: Text?) -> List<Text> {
  if part is some(code) { [code] } else { [] }
}

// How many pieces are to make just this part, or to be scrapped if it's none.
pub fn Overrides.count(self, piece: Str, part: Text?) -> Size? {
  @all.first_where(other => other.is_for(piece, codes_of(part)))?.count
}

// How many pieces are held to just these parts.
pub fn Overrides.held(self, piece: Str, codes: [Text]) -> Size {
  @all.sum(other => if other.holds(piece, codes) { other.count } else { 0 })
}

fn Override.holds(self, piece: Str, codes: [Text]) -> Bool {
  @is_for(piece, codes) and @kind != :moved and @count > 0
}

// Whether a lock on these parts holds a piece that was moved.
pub fn Overrides.is_locked_move(self, piece: Str, codes: [Text]) -> Bool {
  @all.any(lock => lock.holds(piece, codes) and not lock.moves.is_empty())
}

// How many of a move's pieces are held by locks.
pub fn Overrides.locked_of(self, move: Override) -> Size {
  @all.filter(lock => lock.piece == move.piece).sum(lock => {
    lock.moves.sum(moved => if move.part == moved.part { moved.count } else { 0 })
  })
}

// What the planner has to follow, if all of these bind. Each move has just its unlocked pieces.
pub fn Overrides.in_force(self, can_make_several: Bool) -> Overrides {
  holding = Overrides {
    all: @all.filter(lock => {
      not lock.moves.is_empty()
        and (can_make_several or lock.shares.is_empty() or lock.from_moves > 0)
    }),
  }

  var followed = copy self
  for edit move in followed.all {
    if move.kind == :moved { move.count = max(0, move.count - holding.locked_of(move)) }
  }

  followed.drop_empty_moves()
  followed
}

pub fn Overrides.is_struck(self, piece: Str, part: Text) -> Bool {
  @all.any(other => other.kind == :struck and other.piece == piece and other.part == part)
}

pub fn Overrides.strike(edit self, piece: Str, part: Text) {
  @bind()
  @add(Override { piece, part, count: 0, kind: :struck })
}

// Whether the planner has to leave this pairing alone.
pub fn Overrides.closes(self, piece: Str, part: Text, can_make_several: Bool) -> Bool {
  if @is_struck(piece, part) { return true }
  if not can_make_several { return @count(piece, part) is not none }
  @all.any(other => other.piece == piece and other.kind == :exact and other.codes().has(part))
}

// Keeps the planner from making these parts of this old part.
pub fn Overrides.close(edit self, piece: Str, parts: [Text]) {
  for part in parts { @add(Override { piece, part, count: 0 }) }
}

pub fn Overrides.release(edit self, override: Override) {
  @all.retain(other => other.id() != override.id())
  if override.kind == :moved { @forget_locked_moves(override.piece, override.part) }
}

pub fn Overrides.unlock(edit self, piece: Str, codes: [Text]) {
  @all.retain(other => not other.holds(piece, codes))
}

pub fn Overrides.forget(edit self, piece: Str, part: Text?) {
  @all.retain(other => not other.is_for(piece, codes_of(part)))
  @forget_locked_moves(piece, part)
}

fn Overrides.forget_locked_moves(edit self, piece: Str, part: Text?) {
  for edit lock in @all {
    if lock.piece == piece { lock.moves.retain(moved => part != moved.part) }
  }
}

pub fn Overrides.take_from_move(edit self, piece: Str, part: Text, count: Size) {
  for edit move in @all {
    if move.kind == :moved and move.is_for(piece, [part]) { move.count -= count }
  }

  @drop_empty_moves()
}

fn Overrides.drop_empty_moves(edit self) {
  @all.retain(override => override.kind != :moved or override.count > 0)
}

// Keeps an old part's moves from taking the place of a new one, whose ends have been locked. Their
// offcuts can't make what it leaves, and a move to either end has just the pieces that are locked.
pub fn Overrides.hold_back_moves(edit self, piece: Str, from: [Text], to: Text?) {
  locks = copy self
  for edit move in @all {
    if move.kind != :moved or move.piece != piece { continue }
    if move.part == to or from.any(code => move.part == code) { move.count = locks.locked_of(move) }
    for code in from {
      if not move.barred.has(code) { move.barred.push(code) }
    }

    // A piece that comes back from the scrap for a part leaves no place there to take.
    if from.is_empty() { move.barred.retain(code => to != code) }
  }

  @drop_empty_moves()
}

// Puts one override in place of all that there are for this pairing.
pub fn Overrides.set(edit self, piece: Str, part: Text?, count: Size, kind: Kind = :exact) {
  @bind()
  @forget(piece, part)
  if count > 0 or part is not none { @add(Override { piece, part, count, kind }) }
}

// Puts it first, with the pieces of any that says the same.
pub fn Overrides.add(edit self, take override: Override) {
  if @all.find_where(other => other.id() == override.id()) is some(i) {
    older = @all.remove(i)
    override.count += older.count
    override.moves += older.moves
    override.from_moves += older.from_moves
  }

  @all.insert(0, override)
}

// Has every lock bind the planner from now on.
pub fn Overrides.bind(edit self) {
  for override in reverse replace(edit @all, []) {
    moves = if override.is_binding {
      override.moves
    } else {
      override.moves + @guess_moves(override)
    }

    @add(Override { ..override, is_binding: true, moves })
  }
}

// Puts a lock's `from_moves` down to the newest moves to any of its parts.
fn Overrides.guess_moves(self, lock: Override) -> List<Moved> {
  var owed = lock.from_moves, moves = List<Moved>()
  for move in @all {
    part = move.part else continue
    if move.kind != :moved or move.piece != lock.piece or not lock.codes().has(part) { continue }
    count = min(owed, move.count - @locked_of(move))
    if count > 0 {
      moves.push(Moved { part, count })
      owed -= count
    }
  }

  moves
}

pub fn Overrides.rename_part(edit self, from: Str, to: Str) {
  for edit override in @all {
    if override.part == from { override.part = to }
    for edit share in override.shares {
      if share.part == from { share.part = to }
    }

    for edit moved in override.moves {
      if moved.part == from { moved.part = to }
    }

    for edit code in override.barred {
      if code == from { code = to }
    }
  }
}

// Forgets the new parts that aren't among these, and any override that's left with none.
pub fn Overrides.keep_parts(edit self, codes: [Text]) {
  claim if (old @all).is_empty() { @all.is_empty() }

  for override in reverse replace(edit @all, []) {
    kept = override.codes().filter(code => codes.has(code))
    shares = override.shares.filter(share => kept.size > 1 and codes.has(share.part))
    moves = override.moves.filter(moved => codes.has(moved.part))
    barred = override.barred.filter(code => codes.has(code))
    if override.part is none or not kept.is_empty() {
      @add(Override { ..override, part: kept.first(), shares, moves, barred })
    }
  }
}
