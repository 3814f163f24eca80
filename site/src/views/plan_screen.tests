import test_tabs { BrowserTab, css, open_tab }
import ../testing/page { flipping, open_with_one_part_each }

with test_tabs

test "every old piece of the sample is in one stack" {
  expect open_with_one_part_each().texts(css(".stack-row")) == [
    "12 SL Left side Rework: 1 cut, 1 edge, 2 holes",
    "2 DV Divider Rework: 3 cuts, 1 edge, 4 holes New role",
    "8 SR Right side Rework: 1 cut, 1 edge, 2 holes",
    "16 TB Top and bottom Rework: 1 cut, 2 holes",
    "24 DR Door Rework: 3 cuts, 3 edges, 3 holes",
    "4 DV Divider Rework: 3 cuts, 1 edge, 4 holes New role",
    "9 HS Hat shelf Rework: 1 cut",
    "10 PL Plinth Use as is New role",
    "8 Scrap",
    "32 DS Drawer side Use as is",
    "4 Scrap",
  ]
}

test "a door keeps its handle's holes, and loses its hinge side" {
  tab = open_tab("/")
  tab.click("24 × DR Door → DR Door")
  expect tab.texts(css(".steps li")) == [
    "Lay it with face A up and edge L1 nearest you.",
    "Cut 50 mm off the near edge (L1), leaving 447.",
    "Cut 50 mm off the left end (W1), leaving 1966.",
    "Cut 50 mm off the right end (W2), leaving 1916.",
    "Finish the near edge (L1).",
    "Finish the left end (W1).",
    "Finish the right end (W2).",
    "Drill Ø35 × 13 deep in face B (underneath) at (100, 22), (958, 22), (1816, 22).",
  ]
}

fn number(tab: BrowserTab, selector: Str, name: Str) -> F64 {
  tab.attribute(css(".overlay {selector}"), name)?.to_float() else panic("it has no {name}")
}

// Measures a rectangle of the door's drawing, in millimeters from the old door's near left corner.
// Returns its middle, and then its size.
fn measure(tab: BrowserTab, selector: Str) -> List<F64> {
  scale = number(tab, ".old-piece", "width") / 2016.0
  bottom = number(tab, ".old-piece", "y") + number(tab, ".old-piece", "height")
  (width, height) = (number(tab, selector, "width"), number(tab, selector, "height"))
  x = number(tab, selector, "x") + width / 2.0 - number(tab, ".old-piece", "x")
  y = bottom - number(tab, selector, "y") - height / 2.0
  [x, y, width, height].map(size => (size / scale * 10.0).round() / 10.0)
}

test "the door's drawing is to scale, and marks each hole and edge for what happens to it" {
  tab = open_tab("/")
  tab.click("24 × DR Door → DR Door")
  expect measure(tab, ".old-piece") == [1008.0, 248.5, 2016.0, 497.0]
  expect measure(tab, ".board") == [1008.0, 273.5, 1916.0, 447.0]
  expect measure(tab, ".edge + .hole[data-mark=added]") == [150.0, 72.0, 35.0, 35.0]
  expect measure(tab, "[data-mark=kept] + .hole[data-mark=removed]") == [100.0, 22.0, 35.0, 35.0]

  marks = ["kept", "added", "removed"]
  expect marks.map(mark => tab.count(css(".overlay .hole[data-mark={mark}]"))) == [2, 3, 3]
  expect marks.map(mark => tab.count(css(".overlay .edge[data-mark={mark}]"))) == [1, 3, 4]
  expect number(tab, ".edge[data-mark=kept]", "y2") == number(tab, ".board", "y")
  expect tab.count(css(".overlay .underneath")) == 6 and tab.count(css(".overlay .saw")) == 3
  expect tab.texts(css(".overlay text"))
    == ["L1 1916", "cut 50", "L2 1916", "W1 447", "cut 50", "W2 447", "cut 50"]
}

test "scrap says what stands in the way of each new part" {
  tab = open_tab("/")
  tab.click("8 × DF Drawer front → Scrap")
  expect tab.is_visible("No part of the new design can be made from it.")
  expect tab.attribute(css(".overlay .grain"), "data-grain") == "crosswise"
  expect tab.texts(css(".obstacles li")) == [
    "Another thickness: DS Drawer side, BK Back",
    "The piece is too small: SL Left side, SR Right side, TB Top and bottom, DR Door, DV Divider, HS Hat shelf, SS Small shelf",
    "The grain wouldn't run the right way: PL Plinth, DF Drawer front",
  ]
}

test "a flipped piece is drawn as it will lie, under its old and new sizes" {
  tab = open_tab("/")
  tab.click("Parts lists")
  tab.click(flipping)
  tab.click("Plan")
  tab.click("2 × SL Left side → SR Right side")
  expect tab.texts(css(".stack-row"))[1]
    == "2 SR Right side Rework: flip, 1 cut, 2 edges, 2 holes New role"
  expect tab.texts(css(".stacks h2"))[0] == "SL Left side 14 pieces · 2100 × 580 × 18"
  expect tab.texts(css("#detail header p"))
    == ["2100 × 580 × 18 Oak, lengthwise grain → 2000 × 580 × 18 Oak, lengthwise grain"]
  expect tab.count(css(".overlay .underneath[data-mark=removed]")) == 2

  right_end = number(tab, ".board", "x") + number(tab, ".board", "width")
  for end in ["x1", "x2"] { expect (number(tab, ".saw", end) - right_end).abs() < 0.01 }
}
