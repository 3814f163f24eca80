// What the supervisor has decided for herself. Overrides name parts by code, so that they outlast a
// list that's loaded again. `piece` is always an old part's code, and `part` a new part's.
import ./fit { Placement }
import ./older_locks
import ./saved_override { SavedOverride }

pub type Override =
  // At least this many pieces are scrapped.
  | scrap(piece: Text, count: Size)
  | lock(Lock)
  | move(Moved)
  // The planner doesn't choose this pairing, though a lock or a move may make it.
  | closed(piece: Text, part: Text)
  // Nothing makes this pairing, whatever other overrides say.
  | strike(piece: Text, part: Text)

pub Override is StandIn {
  fn stand_in(self) -> SavedOverride { SavedOverride.of(self) }
  fn from_stand_in(take saved: SavedOverride) -> Override? { saved.meaning() }
}

// `count` pieces each make just these parts.
pub data Lock {
  piece: Text,
  makes: Makes,
  count: Size,
  grip: Grip = :binding,
  // The lock holds these pieces in place of their moves, which have them back once it's released.
  moves: List<HeldMove> = [],
  // This is 0, but for the locks that older_locks.stet is about.
  unnamed_moves: Size = 0,
}

// Several parts are kept with their places, and with how many cuts they took.
pub type Makes = one(part: Text) | several(shares: List<Share>, cuts: Size)

// One of several parts that a piece makes, and where it was when it was locked.
pub data Share { part: Text, at: Placement }

// How far a lock ties the planner's hands.
pub type Grip =
  // The planner leaves it out, for as long as the plan keeps to it anyway (nonbinding.stet).
  | nonbinding
  | binding
  // It binds, and its parts are also closed to the other pieces of that old part.
  | exclusive

// `count` of a lock's pieces were moved to `part`.
pub data HeldMove { part: Text, count: Size }

// `count` pieces make `part`, and the rest of each is planned like any offcut. While a piece may
// make only one part, they're held just as by an exclusive lock.
pub data Moved {
  piece: Text,
  part: Text,
  count: Size,
  // The parts of the stacks that later moves have left. The offcuts make none of these, for as long
  // as the planner is kept from them.
  barred: List<Text> = [],
}

pub fn Makes.of(take shares: List<Share>, cuts: Size) -> Makes {
  require not shares.is_empty()

  if shares is [only] { :one(only.part) } else { :several(shares, cuts) }
}

// The codes of the parts that each piece makes, as `Stack.codes` gives them.
pub fn Lock.codes(self) -> List<Text> {
  match @makes {
    :one(part) => [part]
    :several(shares, _) => shares.map(share => share.part).sorted()
  }
}

fn Lock.is_on(self, piece: Str, codes: [Text]) -> Bool { @piece == piece and @codes() == codes }

pub fn Override.piece(self) -> edit Text {
  match edit self {
    :scrap(piece, _) | :closed(piece, _) | :strike(piece, _) => piece
    :lock(lock) => lock.piece
    :move(moved) => moved.piece
  }
}

// The codes of the new parts that it names.
pub fn Override.codes(self) -> List<Text> {
  match self {
    :scrap(_, _) => []
    :lock(lock) => lock.codes()
    :move(moved) => [moved.part]
    :closed(_, part) | :strike(_, part) => [part]
  }
}

// How many pieces it asks for.
pub fn Override.piece_count(self) -> Size {
  match self {
    :scrap(_, count) => count
    :lock(lock) => lock.count
    :move(moved) => moved.count
    :closed(_, _) | :strike(_, _) => 0
  }
}

// No two of a job's overrides have the same id.
pub type OverrideId =
  | scrap(piece: Text)
  | lock(piece: Text, codes: List<Text>, grip: Grip)
  | move(piece: Text, part: Text)
  | strike(piece: Text, part: Text)

pub fn Lock.id(self) -> OverrideId { :lock(@piece, @codes(), @grip) }

pub fn Override.id(self) -> OverrideId {
  match self {
    :scrap(piece, _) => :scrap(piece)
    :lock(lock) => lock.id()
    :move(moved) => :move(moved.piece, moved.part)
    // An exclusive lock on just this part closes the pairing too, so a job never lists both.
    :closed(piece, part) => :lock(piece, [part], :exclusive)
    :strike(piece, part) => :strike(piece, part)
  }
}

// Takes over the pieces of an older override that has the same id.
fn Override.absorb(edit self, take older: Override) {
  match edit self {
    :scrap(_, count) => count += older.piece_count()
    :move(moved) => moved.count += older.piece_count()
    :lock(lock) => if older is :lock(other) {
      lock.count += other.count
      lock.moves += other.moves
      lock.unnamed_moves += other.unnamed_moves
    }
    :closed(_, _) => self = older
    :strike(_, _) => {}
  }
}

// Whether it says how many pieces make just this one part, even if that's none.
fn Override.fixes_pairing(self, piece: Str, part: Text) -> Bool {
  @piece() == piece and match self {
    :lock(lock) => lock.makes is :one(only) and only == part
    :move(moved) => moved.part == part
    :closed(_, closed) => closed == part
    :scrap(_, _) | :strike(_, _) => false
  }
}

// The newest is first, and wins if there aren't pieces enough for all.
pub data Overrides { all: List<Override> = [] }

pub fn Overrides.pieces_to_scrap(self, piece: Str) -> Size {
  @all.sum(it => if it is :scrap(other, count) and other == piece { count } else { 0 })
}

// How many pieces are locked to just these parts.
pub fn Overrides.pieces_locked(self, piece: Str, codes: [Text]) -> Size {
  @all.sum(it => if it is :lock(lock) and lock.is_on(piece, codes) { lock.count } else { 0 })
}

// How many of a move's pieces are held by locks.
pub fn Overrides.pieces_locked_of(self, moved: Moved) -> Size {
  @all.sum(it => if it is :lock(lock) { lock.pieces_of(moved) } else { 0 })
}

fn Lock.pieces_of(self, moved: Moved) -> Size {
  if @piece != moved.piece { return 0 }
  @moves.sum(held => if held.part == moved.part { held.count } else { 0 })
}

// Whether a lock on these parts holds a piece that was moved.
pub fn Overrides.has_locked_move(self, piece: Str, codes: [Text]) -> Bool {
  @all.any(it => it is :lock(lock) and lock.is_on(piece, codes) and not lock.moves.is_empty())
}

// Whether a lock, a move or a closed pairing says how many pieces make just this one part.
pub fn Overrides.fixes_pairing(self, piece: Str, part: Text) -> Bool {
  @all.any(it => it.fixes_pairing(piece, part))
}

pub fn Overrides.is_struck(self, piece: Str, part: Text) -> Bool {
  @all.any(it => it is :strike(other, struck) and other == piece and struck == part)
}

// Whether the planner has to leave this pairing alone.
pub fn Overrides.rules_out(self, piece: Str, part: Text, can_make_several: Bool) -> Bool {
  if @is_struck(piece, part) { return true }
  if not can_make_several { return @fixes_pairing(piece, part) }
  @all.any(it => match it {
    :closed(other, closed) => other == piece and closed == part
    :lock(lock) => lock.grip == :exclusive and lock.piece == piece and lock.codes().has(part)
    else => false
  })
}

// What the planner has to follow, if all of these bind. Each move has just its unlocked pieces,
// but a lock that the setting passes over holds none.
pub fn Overrides.in_force(self, can_make_several: Bool) -> Overrides {
  var followed = copy self
  older_locks.swallow_moves(edit followed)
  for override in copy followed.all {
    if override is :lock(lock) and (can_make_several or lock.makes is :one(_)) {
      followed.take_from_moves(lock)
    }
  }

  followed
}

// Takes the pieces that a lock holds out of their moves.
pub fn Overrides.take_from_moves(edit self, lock: Lock) {
  for held in lock.moves { @take_from_move(lock.piece, held.part, held.count) }
}

// Puts it first, with the pieces of any that says the same.
pub fn Overrides.add(edit self, take override: Override) {
  id = override.id()
  if @all.find_where(other => other.piece() == override.piece() and other.id() == id) is some(i) {
    override.absorb(@all.remove(i))
  }

  @all.insert(0, override)
}

pub fn Overrides.strike(edit self, piece: Str, part: Text) {
  @bind_locks()
  @add(:strike(piece, part))
}

pub fn Overrides.close(edit self, piece: Str, parts: [Text]) {
  for part in parts { @add(:closed(piece, part)) }
}

// Has at least this many pieces scrapped, in place of any earlier number.
pub fn Overrides.set_scrap(edit self, piece: Str, count: Size) {
  @bind_locks()
  @release_scrap(piece)
  if count > 0 { @add(:scrap(piece, count)) }
}

// Has exactly this many pieces make just this part, in place of all that fixed the pairing before.
pub fn Overrides.set_pairing(edit self, piece: Str, part: Text, count: Size) {
  @bind_locks()
  @release_pairing(piece, part)
  if count == 0 { return @add(:closed(piece, part)) }
  @add(:lock(Lock { piece, makes: :one(part), count, grip: :exclusive }))
}

// Takes up to this many pieces from a move, and drops it if that leaves none.
pub fn Overrides.take_from_move(edit self, piece: Str, part: Text, count: Size) {
  at = @all.find_where(it => it is :move(moved) and moved.piece == piece and moved.part == part)
    else return
  if edit @all[at] is :move(moved) and moved.count > count {
    moved.count -= count
  } else {
    _ = @all.remove(at)
  }
}

pub fn Overrides.release(edit self, override: Override) {
  @all.retain(other => other.id() != override.id())
  if override is :move(moved) { @drop_held_moves(moved.piece, moved.part) }
}

pub fn Overrides.release_scrap(edit self, piece: Str) {
  @all.retain(it => not (it is :scrap(other, _) and other == piece))
}

// Releases the locks on just these parts, and leaves any moves under them.
pub fn Overrides.release_locks(edit self, piece: Str, codes: [Text]) {
  @all.retain(it => not (it is :lock(lock) and lock.is_on(piece, codes)))
}

// Releases each lock, move and closed pairing that's for just this one part.
pub fn Overrides.release_pairing(edit self, piece: Str, part: Text) {
  @all.retain(it => not it.fixes_pairing(piece, part))
  @drop_held_moves(piece, part)
}

// Once a move is released, the pieces that locks hold are no longer put down to it.
fn Overrides.drop_held_moves(edit self, piece: Str, part: Text) {
  for edit override in @all {
    if edit override is :lock(lock) and lock.piece == piece {
      lock.moves.retain(held => held.part != part)
    }
  }
}

// Has every lock bind the planner from now on.
pub fn Overrides.bind_locks(edit self) {
  older_locks.name_moves(edit self)
  for edit override in @all {
    if edit override is :lock(lock) and lock.grip == :nonbinding { lock.grip = :binding }
  }

  // Two locks may now say the same, and adding them again makes them one.
  for override in reverse replace(edit @all, []) { @add(override) }
}

pub fn Overrides.rename_piece(edit self, from: Str, to: Str) {
  for edit override in @all { rename(edit override.piece(), from, to) }
}

pub fn Overrides.rename_part(edit self, from: Str, to: Str) {
  for edit override in @all {
    match edit override {
      :scrap(_, _) => {}
      :lock(lock) => {
        match edit lock.makes {
          :one(part) => rename(edit part, from, to)
          :several(shares, _) => for edit share in shares { rename(edit share.part, from, to) }
        }

        for edit held in lock.moves { rename(edit held.part, from, to) }
      }
      :move(moved) => {
        rename(edit moved.part, from, to)
        for edit code in moved.barred { rename(edit code, from, to) }
      }
      :closed(_, part) | :strike(_, part) => rename(edit part, from, to)
    }
  }
}

fn rename(edit code: Text, from: Str, to: Str) {
  if code == from { code = to }
}

// Forgets the new parts that aren't among these, and any override that's left with none.
pub fn Overrides.keep_parts(edit self, codes: [Text]) {
  claim if (old @all).is_empty() { @all.is_empty() }

  for override in reverse replace(edit @all, []) {
    if override is :scrap(_, _) or override.codes().any(code => codes.has(code)) {
      @add(override.with_only(codes))
    }
  }
}

fn Override.with_only(self, codes: [Text]) -> Override {
  var kept = copy self
  match edit kept {
    :lock(lock) => {
      lock.moves.retain(held => codes.has(held.part))
      if lock.makes is :several(shares, cuts) {
        lock.makes = Makes.of(shares.filter(share => codes.has(share.part)), cuts)
      }
    }
    :move(moved) => moved.barred.retain(code => codes.has(code))
    else => {}
  }

  kept
}
