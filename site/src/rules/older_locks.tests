import ./overrides { Moved, Override }

const older = Lock { piece: "P", makes: :one("A"), count: 2, grip: :nonbinding, unnamed_moves: 2 }

fn moved_to(part: Str, count: Size) -> Override { :move(Moved { piece: "P", part, count }) }

test "as it binds, an older lock takes what's free of the earlier moves to its parts, just once" {
  held: List<HeldMove> = [HeldMove { part: "A", count: 1 }]
  other = Lock { piece: "P", makes: :one("A"), count: 1, grip: :exclusive, moves: held }
  var overrides = Overrides {
    all: [:lock(older), moved_to("B", 5), :lock(other), moved_to("A", 2)],
  }

  for _ in 0..2 {
    overrides.bind_locks()
    expect overrides.all[0] == :lock(Lock { ..older, grip: :binding, moves: held })
  }
}

test "an older lock's moves stay listed, but the planner sees neither those nor that it has any" {
  var overrides = Overrides { all: [:lock(older), moved_to("A", 3)] }
  overrides.bind_locks()
  expect overrides.all[1] == moved_to("A", 3)
  expect overrides.in_force(can_make_several: true).all
    == [:lock(Lock { ..older, grip: :binding }), moved_to("A", 1)]
}
