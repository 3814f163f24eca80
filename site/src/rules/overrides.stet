// The pairings that the supervisor has decided for herself. They name parts by code, so that they
// outlast a list that's loaded again.

// Exactly `count` pieces of the old part `piece` become the new part `part`, so a count of 0 rules
// that pairing out. If `part` is none, at least that many are scrapped.
pub data Override { piece: Text, part: Text?, count: Size }

// The newest is first, and wins if there aren't pieces enough for all. A pairing is listed once.
pub data Overrides { all: List<Override> = [] }

pub fn Overrides.count(self, piece: Str, part: Text?) -> Size? {
  @all.first_where(other => other.piece == piece and other.part == part)?.count
}

pub fn Overrides.release(edit self, piece: Str, part: Text?) {
  @all.retain(other => other.piece != piece or other.part != part)
}

pub fn Overrides.set(edit self, piece: Str, part: Text?, count: Size) {
  @release(piece, part)
  if count > 0 or part is not none { @all.insert(0, Override { piece, part, count }) }
}
