const shelf = PartDraft {
  code: " SH ",
  name: "Shelf",
  length: "600",
  width: "400",
  thickness: "18,5",
  grain: :any,
}

fn problem_with(draft: PartDraft) -> Text {
  _ = draft.to_part() catch problem { return problem.message }
  ""
}

fn drilled(hole: HoleDraft) -> PartDraft { PartDraft { ..shelf, holes: [hole] } }

test "a code is trimmed, and a decimal comma is read" {
  expect shelf.to_part().code == "SH" and shelf.to_part().panel.thickness == 18.5
}

test "a size that's missing, unclear or out of range is refused" {
  length = each("", "0", "-5", "1,200", "1.200", "60cm", "10001", "99999999999999999999")
  expect problem_with(PartDraft { ..shelf, length }).starts_with("The length has to be")
}

test "a part needs a code and a whole quantity" {
  expect problem_with(PartDraft { ..shelf, code: " " }) == "The part needs a code."
  expect problem_with(PartDraft { ..shelf, quantity: "1.5" }).starts_with("The quantity")
}

test "a hole has to be on the panel, and one in an edge has to start at that edge" {
  hole = HoleDraft { x: "37", y: "401", diameter: "8" }
  expect problem_with(drilled(hole)) == "Hole 1: To be on the panel, y has to be from 0 to 400."
  expect problem_with(drilled(HoleDraft { ..hole, y: "50", entry: :w2, depth: "30" }))
    == "Hole 1: In edge W2, x has to be 600."
  expect problem_with(drilled(HoleDraft { ..hole, y: "50", entry: :a }))
    .starts_with("Hole 1: The depth")
}

test "a hole that's as deep as the board goes through, and one that's listed twice counts once" {
  hole = HoleDraft { x: "37", y: "50", diameter: "8", entry: :b, depth: "18.5" }
  expect PartDraft { ..shelf, holes: [hole, hole] }.to_part().panel.holes
    == [Hole { x: 37, y: 50, diameter: 8 }]
}

test "holes in one place are all kept if they differ in face, depth or diameter" {
  pin = HoleDraft { x: "100", y: "37", diameter: "5", entry: :a, depth: "8" }
  holes: List<HoleDraft> = [
    pin,
    HoleDraft { ..pin, entry: :b },
    HoleDraft { ..pin, depth: "9" },
    HoleDraft { ..pin, diameter: "10" },
    HoleDraft { ..pin, entry: :through },
  ]

  expect PartDraft { ..shelf, holes }.to_part().panel.holes == [
    Hole { x: 100, y: 37, diameter: 5, bore: :face_a(8) },
    Hole { x: 100, y: 37, diameter: 5, bore: :face_b(8) },
    Hole { x: 100, y: 37, diameter: 5, bore: :face_a(9) },
    Hole { x: 100, y: 37, diameter: 10, bore: :face_a(8) },
    Hole { x: 100, y: 37, diameter: 5 },
  ]
}

test "each edge takes a hole at that edge, and at no other" {
  mouths = [
    (Entry.l1, "50", "0"),
    (Entry.l2, "50", "400"),
    (Entry.w1, "0", "50"),
    (Entry.w2, "600", "50"),
  ]
  for (entry, _, _) in mouths {
    for (place, x, y) in mouths {
      hole = HoleDraft { x, y, diameter: "8", entry, depth: "30" }
      expect problem_with(drilled(hole)).is_empty() == (entry == place)
    }
  }
}

test "each kind of hole is accepted at its limits, and refused a hundredth past either" {
  sizes: List<Mm> = [400, 600]
  (length, width) = (sizes[each(0, 1)], sizes[each(0, 1)])
  limits: List<(Entry, Mm, Mm, Mm, Mm)> = [
    (:through, 0, 0, min(length, width), 0),
    (:a, 0, 0, min(length, width), 20.5),
    (:b, length, width, min(length, width), 20.5),
    (:l1, 0, 0, 18.49, width),
    (:l2, 0, width, 18.49, width),
    (:w1, 0, 0, 18.49, length),
    (:w2, length, 0, 18.49, length),
  ]

  steps: List<(Mm, Mm, Str)> = [(0, 0, ""), (0.01, 0, "diameter"), (0, 0.01, "depth")]
  for (entry, x, y, diameter, depth) in limits {
    for (wider, deeper, word) in steps {
      if entry == :through and deeper > 0 { continue }
      hole = HoleDraft {
        x: "{x}",
        y: "{y}",
        diameter: "{diameter + wider}",
        entry,
        depth: "{depth + deeper}",
      }

      problem = problem_with(PartDraft { ..drilled(hole), length: "{length}", width: "{width}" })
      expect problem.is_empty() == word.is_empty() and problem.contains(word)
    }
  }
}

test "a size is read to the hundredth, with a point or a comma" (whole: u16, hundredths: u8) {
  for mark in [".", ","] {
    expect read_mm(" {whole}{mark}{(hundredths % 100).zero_pad(2)} ")
      == Mm.units(100 * Int(whole) + hundredths % 100)
  }
}
