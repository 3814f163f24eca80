// Holes that share a center, as they can be seen in a drawing.
import test_tabs { BrowserTab, css }
import ./opening { plan_for }

with test_tabs

// One of a drawing's rounded rectangles, by its middle and its half sizes.
data Shape { class: Text, mark: Text, x: F64, y: F64, across: F64, up: F64, corner: F64 }

// In the order that they're painted.
fn shapes_in(tab: BrowserTab) -> List<Shape> {
  List.filled_by(tab.count(css(".overlay rect")), i => {
    rect = css(".overlay > rect:nth-of-type({i + 1})")
    sizes =
      ["x", "y", "width", "height", "rx"].map(it => tab.attribute(rect, it)?.to_float() else 0.0)
    Shape {
      class: tab.attribute(rect, "class") else "",
      mark: tab.attribute(rect, "data-mark") else "",
      x: sizes[0] + sizes[2] / 2.0,
      y: sizes[1] + sizes[3] / 2.0,
      across: sizes[2] / 2.0,
      up: sizes[3] / 2.0,
      corner: sizes[4],
    }
  })
}

fn Shape.is_a(self, class: Str) -> Bool { @class.words().list().has(class) }

// Outlines are 1.6 wide, and a ring has nothing else.
fn Shape.paints(self, x: F64, y: F64) -> Bool {
  (a, b) = ((x - @x).abs() - @across + @corner, (y - @y).abs() - @up + @corner)
  (out_a, out_b) = (max(a, 0.0), max(b, 0.0))
  outside = (out_a * out_a + out_b * out_b).sqrt() + min(max(a, b), 0.0) - @corner
  outside <= 0.8 and (outside >= -0.8 or not @is_a("ring"))
}

// Whether, on some side, its outline and what's inside that are on top, and no other mark runs
// into it.
fn can_be_seen(shapes: [Shape], i: Size) -> Bool {
  it = shapes[i]
  [(1.0, 0.0), (-1.0, 0.0), (0.0, 1.0), (0.0, -1.0)].any(((right, down)) => {
    tops = [-1.6, 0.0, 1.3].map(out => {
      (x, y) = (it.x + right * (it.across + out), it.y + down * (it.up + out))
      shapes.find_last_where(shape => shape.paints(x, y)) else panic("it's on the piece")
    })

    (tops[0] == i or it.is_a("ring")) and tops[1] == i and shapes[tops[2]].mark.is_empty()
  })
}

// The marks of work that can be seen, such as "added underneath" and "ring".
fn work_seen(tab: BrowserTab) -> List<Text> {
  shapes = shapes_in(tab)
  var seen = List<Text>()
  for i, shape in shapes {
    if shape.mark is not "added" | "enlarged" or not can_be_seen(shapes, i) { continue }
    below = if shape.is_a("underneath") { " underneath" } else { "" }
    seen.push(if shape.is_a("ring") { "ring" } else { "{shape.mark}{below}" })
  }

  seen.sorted()
}

fn side(holes: Str, part: Str = "S,Side") -> Text { "{part},1,Oak,700,400,18,lengthwise,,{holes}" }

test "shelf pins to drill underneath are seen beside those that are kept on top" {
  set_time_limit(120s)
  tab = plan_for(
    side("100 37 5 A 8 | 600 37 5 A 8"),
    side("100 37 5 B 8 | 100 37 5 A 8 | 600 37 5 B 8 | 600 37 5 A 8", part: "D,Divider"),
  )
  for screen in ["Plan", "Tickets"] {
    tab.click(screen)
    expect work_seen(tab) == ["added underneath", "added underneath"]
    expect tab.texts(css(".plan-mark b"))[0] == "3844-1867"
  }
}

test "a counterbore to drill doesn't hide the hole that's drilled out in it" {
  set_time_limit(120s)
  holes = each("100 50 5 | 100 50 35 A 12", "100 50 35 A 12 | 100 50 5")
  tab = plan_for(side("100 50 5 A 8"), side(holes))
  expect tab.texts(css(".steps li"))[1..] == [
    "Drill out from Ø5 × 8 deep in face A (on top) to Ø5 right through at (100, 50).",
    "Drill Ø35 × 12 deep in face A (on top) at (100, 50).",
  ]
  for screen in ["Plan", "Tickets"] {
    tab.click(screen)
    expect work_seen(tab) == ["added", "enlarged", "ring"]
  }
}
