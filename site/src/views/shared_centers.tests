// Holes that share a center, as they can be seen in a drawing.
import random
import test_tabs { BrowserTab, css }
import ../rules/outcome { Stack }
import ../testing/jobs { job_of, stacks_in }
import ../testing/page { mark, plan_for }
import ../testing/rows { drilled_side }

with test_tabs

// One of a drawing's rounded rectangles, by its middle and its half sizes.
data Shape { class: Text, mark: Text, x: F64, y: F64, across: F64, up: F64, corner: F64 }

// In the order that they're painted.
fn shapes_in(tab: BrowserTab) -> List<Shape> {
  List.filled_by(tab.count(css(".overlay rect")), i => {
    rect = css(".overlay > rect:nth-of-type({i + 1})")
    sizes =
      ["x", "y", "width", "height", "rx"].map(it => tab.attribute(rect, it)?.to_float() else 0.0)
    Shape {
      class: tab.attribute(rect, "class") else "",
      mark: tab.attribute(rect, "data-mark") else "",
      x: sizes[0] + sizes[2] / 2.0,
      y: sizes[1] + sizes[3] / 2.0,
      across: sizes[2] / 2.0,
      up: sizes[3] / 2.0,
      corner: sizes[4],
    }
  })
}

fn Shape.is_a(self, class: Str) -> Bool { @class.words().list().has(class) }

// Outlines are 1.6 wide, and a ring has nothing else.
fn Shape.paints(self, x: F64, y: F64) -> Bool {
  (a, b) = ((x - @x).abs() - @across + @corner, (y - @y).abs() - @up + @corner)
  (out_a, out_b) = (max(a, 0.0), max(b, 0.0))
  outside = (out_a * out_a + out_b * out_b).sqrt() + min(max(a, b), 0.0) - @corner
  outside <= 0.8 and (outside >= -0.8 or not @is_a("ring"))
}

// Whether, on some side, its outline and what's inside that are on top, and no other mark runs
// into it.
fn can_be_seen(shapes: [Shape], i: Size) -> Bool {
  it = shapes[i]
  [(1.0, 0.0), (-1.0, 0.0), (0.0, 1.0), (0.0, -1.0)].any(((right, down)) => {
    tops = [-1.6, 0.0, 1.3].map(out => {
      (x, y) = (it.x + right * (it.across + out), it.y + down * (it.up + out))
      shapes.find_last_where(shape => shape.paints(x, y))
    })

    beyond = tops[2].map(at => shapes[at].mark) else ""
    (tops[0] == i or it.is_a("ring")) and tops[1] == i and beyond.is_empty()
  })
}

// The marks of work that can be seen, such as "added underneath" and "ring".
fn work_seen(tab: BrowserTab) -> List<Text> {
  shapes = shapes_in(tab)
  var seen = List<Text>()
  for i, shape in shapes {
    if shape.mark is not "added" | "enlarged" or not can_be_seen(shapes, i) { continue }
    below = if shape.is_a("underneath") { " underneath" } else { "" }
    seen.push(if shape.is_a("ring") { "ring" } else { "{shape.mark}{below}" })
  }

  seen.sorted()
}

test "shelf pins to drill underneath are seen beside those that are kept on top" {
  set_time_limit(120s)
  tab = plan_for(
    drilled_side("100 37 5 A 8 | 600 37 5 A 8"),
    drilled_side(
      "100 37 5 B 8 | 100 37 5 A 8 | 600 37 5 B 8 | 600 37 5 A 8",
      code: "D",
      name: "Divider",
    ),
  )
  for screen in ["Plan", "Tickets"] {
    tab.click(screen)
    expect work_seen(tab) == ["added underneath", "added underneath"]
    expect mark(tab) == "3844-1867"
  }
}

test "a counterbore to drill doesn't hide the hole that's drilled out in it" {
  set_time_limit(120s)
  holes = each("100 50 5 | 100 50 35 A 12", "100 50 35 A 12 | 100 50 5")
  tab = plan_for(drilled_side("100 50 5 A 8"), drilled_side(holes))
  expect tab.texts(css(".steps li"))[1..] == [
    "Drill out from Ø5 × 8 deep in face A (on top) to Ø5 right through at (100, 50).",
    "Drill Ø35 × 12 deep in face A (on top) at (100, 50).",
  ]
  for screen in ["Plan", "Tickets"] {
    tab.click(screen)
    expect work_seen(tab) == ["added", "enlarged", "ring"]
  }
}

// Returns the old holes and the new ones, for up to four of each at every center.
fn crowded_holes(edit rng: random.Rng) -> (Text, Text) {
  var places = List.filled_by(8, i => ("{140 + 140 * (i % 4)} {130 + 140 * (i / 4)}", ["A", "B"]))
  places.extend([("0 200", ["W1", "W1"]), ("350 0", ["L1", "L1"]), ("700 200", ["W2", "A"])])
  var were = List<Text>(), wanted = List<Text>()
  for (place, entries) in places {
    for _ in 0..2 + rng.below(3) {
      entry = entries[rng.below(2)]
      (diameters, depths) = if entry.size == 1 {
        ([5, 8, 35], [8, 12, 18])
      } else {
        ([5, 8, 10], [10, 30, 31])
      }

      (diameter, depth) = (diameters[rng.below(3)], depths[rng.below(3)])
      wanted.push("{place} {diameter} {entry} {depth}")
      if rng.below(2) == 0 {
        were.push("{place} {diameter} {entry} {depth - rng.below(2)}")
      }
    }
  }

  rng.shuffle(edit wanted)
  (were.join(" | "), wanted.join(" | "))
}

// What the work of a stack says has to be seen, if no part is flipped.
fn work_to_see(stack: Stack) -> List<Text> {
  var marks = List<Text>()
  for pairing in stack.pairings {
    for hole in pairing.work.to_drill {
      is_old = pairing.work.drill_outs.any(it => it.to == hole)
      below = if hole.bore is :face_b(_) { " underneath" } else { "" }
      marks.push("{if is_old { "enlarged" } else { "added" }}{below}")
      if is_old { marks.push("ring") }
    }
  }

  marks.sorted()
}

test "whatever holes share a center, all the work on them can be seen, with one part or several" {
  set_time_limit(120s)
  (seed, parts) = each((1, 1), (2, 1), (3, 2), (4, 2))
  var rng = random.new(seed)
  (were, wanted) = crowded_holes(edit rng)
  old_row = "S,,1,Oak,700,{400 * parts + 4 * (parts - 1)},18,l,,{were}"
  new_row = "D,,{parts},Oak,700,400,18,l,,{wanted}"
  stack = stacks_in(job_of(old_row, new_row))[0]
  expect stack.pairings.size == parts
    and work_seen(plan_for(old_row, new_row)) == work_to_see(stack)
}

test "a part's number steps aside for work in the middle of the part" {
  set_time_limit(120s)
  tab = plan_for(
    "T,,1,Oak,1004,400,18,l,,",
    "G,,1,Oak,500,400,18,l,,250 200 5 | 250 200 35 A 12\nH,,1,Oak,500,400,18,l,,",
  )
  numbers = [1, 2].map(i => {
    tab.attribute(css(".part-number:nth-of-type({i})"), "x")?.to_float() else panic("it has an x")
  })

  shapes = shapes_in(tab)
  for hole in shapes.filter(shape => shape.is_a("hole")) {
    expect numbers.all(x => (x - hole.x).abs() > hole.across + 8.0)
  }

  middles = shapes.filter(shape => shape.is_a("board")).map(board => board.x)
  expect numbers.count(x => middles.any(middle => (x - middle).abs() < 0.1)) == 1
}
