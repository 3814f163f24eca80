import json { Json }
import ./fit { Placement }
import ./pose { Pose }

data Stored { override: Override }
Stored is Json

const single = Lock { piece: "P", makes: :one("A"), count: 2 }

fn share(part: Str) -> Share { Share { part, at: Placement { pose: Pose {}, x: 0, y: 0 } } }

test "each meaning is read from the fields that every release has saved for it, and survives a save" {
  place = `"at":{"pose":{},"x":0,"y":0}`
  cases: List<(Text, Override)> = [
    (`"count":2`, :scrap("P", 2)),
    (`"part":"A","count":0`, :closed("P", "A")),
    (`"part":"A","count":0,"kind":"struck"`, :strike("P", "A")),
    (
      `"part":"A","count":2,"kind":"moved","barred":["B"]`,
      :move(Moved { piece: "P", part: "A", count: 2, barred: ["B"] }),
    ),
    (`"part":"A","count":2`, :lock(Lock { ..single, grip: :exclusive })),
    (
      `"part":"A","count":2,"kind":"locked","moves":[{"part":"A","count":1}]`,
      :lock(Lock { ..single, moves: [HeldMove { part: "A", count: 1 }] }),
    ),
    (
      `"part":"A","count":2,"kind":"locked","is_binding":false,"from_moves":1`,
      :lock(Lock { ..single, grip: :nonbinding, unnamed_moves: 1 }),
    ),
    (
      `"part":"A","count":2,"kind":"locked","cuts":3,"shares":[{"part":"B",AT},{"part":"A",AT}]`,
      :lock(Lock { ..single, makes: :several([share("B"), share("A")], 3) }),
    ),
  ]

  for (fields, override) in cases {
    text = `{"override":{"piece":"P",` + fields.replace("AT", place) + "}}"
    expect json.decode<Stored>(text).override == override
    expect json.decode<Stored>(json.encode(Stored { override })).override == override
  }
}
