// An override as the browser stores it. Each release has added fields to this one record, so every
// release reads what the others saved. Nothing else has to know what its fields mean together.
import ./overrides { HeldMove, Lock, Makes, Moved, Override, Share }

pub type Kind = exact | locked | moved | struck

pub data SavedOverride {
  piece: Text,
  part: Text?,
  count: Size,
  kind: Kind = :exact,
  shares: List<Share> = [],
  cuts: Size = 0,
  is_binding: Bool = true,
  moves: List<HeldMove> = [],
  from_moves: Size = 0,
  barred: List<Text> = [],
}

pub fn SavedOverride.meaning(self) -> Override {
  part = @part else return :scrap(@piece, @count)
  match @kind {
    :struck => :strike(@piece, part)
    :moved => :move(Moved { piece: @piece, part, count: @count, barred: @barred })
    :exact if @count == 0 => :closed(@piece, part)
    :exact | :locked => :lock(Lock {
      piece: @piece,
      makes: if @shares.is_empty() { :one(part) } else { Makes.of(@shares, @cuts) },
      count: @count,
      grip: if @kind == :exact { :exclusive } else if @is_binding { :binding } else { :nonbinding },
      moves: @moves,
      unnamed_moves: @from_moves,
    })
  }
}

pub fn SavedOverride.of(override: Override) -> SavedOverride {
  var saved = SavedOverride {
    piece: override.piece(),
    part: override.codes().first(),
    count: override.piece_count(),
  }

  match override {
    :scrap(_, _) | :closed(_, _) => {}
    :strike(_, _) => saved.kind = :struck
    :move(moved) => saved = SavedOverride { ..saved, kind: :moved, barred: moved.barred }
    :lock(lock) => {
      if lock.makes is :several(shares, cuts) { saved = SavedOverride { ..saved, shares, cuts } }
      saved.kind = if lock.grip == :exclusive { :exact } else { :locked }
      saved.is_binding = lock.grip != :nonbinding
      saved.moves = lock.moves
      saved.from_moves = lock.unnamed_moves
    }
  }

  saved
}
