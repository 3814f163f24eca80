// The page, when a piece may make several parts.
import random
import test_tabs { BrowserTab, css, open_tab }
import ../testing/page { load, mark, overrides, plan_for, several, stacks, still_to_cut, totals }
import ../testing/rows { sides, three_parts }

with test_tabs

const kerf = "Saw kerf, in mm"

fn headline(tab: BrowserTab) -> List<Text> { tab.texts(css(".headline > *")) }

fn set_kerf(tab: BrowserTab, typed: Str) {
  tab.click("Parts lists")
  tab.type(kerf, typed)
  tab.click("Plan")
}

fn toggle_several(tab: BrowserTab) {
  tab.click("Parts lists")
  tab.click(several)
  tab.click("Plan")
}

test "five sides make twenty shelves on one ticket, and five with the setting off" {
  set_time_limit(120s)
  tab = plan_for("S,Side,1,Oak,2100,580,18,l,L1,", "H,Shelf,20,Oak,500,560,18,l,L1,", cut: 5)
  expect headline(tab) == ["5 of 5 pieces saved", "20 parts made"]
  expect totals(tab) == ["0", "5", "0", "0"]
  expect tab.texts(css(".stack-row")) == ["5 4 × H Shelf from each Rework: 5 cuts New role"]

  tab.click("Tickets")
  expect tab.texts(css("tbody tr:has(td + td)"))
    == ["S Side 2100 × 580 × 18 5 Ticket 1 4 × H Shelf from each"]
  expect tab.texts(css(".ticket :is(strong, .count, h2, small, .part-number, ol li)")) == [
    "Ticket 1 of 1",
    "5 ×",
    "Take old",
    "S Side",
    "2100 × 580 × 18 Oak, lengthwise grain",
    "Make new, as parts 1–4",
    "H Shelf",
    "500 × 560 × 18 Oak, lengthwise grain",
    "1",
    "2",
    "3",
    "4",
    "Lay it with face A up and edge L1 nearest you. Put each bit back that way after each cut.",
    "Cut the piece (2100 × 580) at 560 mm from its near edge (L1), leaving the bit with parts 1–4 (2100 × 560) and an offcut (2100 × 16).",
    "Cut the bit with parts 1–4 (2100 × 560) at 2012 mm from its left end (W1), leaving the bit with parts 1–4 (2012 × 560) and an offcut (84 × 560).",
    "Cut the bit with parts 1–4 (2012 × 560) at 500 mm from its left end (W1), leaving part 1 (500 × 560) and the bit with parts 2–4 (1508 × 560).",
    "Cut the bit with parts 2–4 (1508 × 560) at 500 mm from its left end (W1), leaving part 2 (500 × 560) and the bit with parts 3–4 (1004 × 560).",
    "Cut the bit with parts 3–4 (1004 × 560) at 500 mm from its left end (W1), leaving part 3 (500 × 560) and part 4 (500 × 560).",
    "Each of parts 1–4: Label it H Shelf.",
  ]

  toggle_several(tab)
  expect headline(tab) == ["5 of 5 pieces saved", "5 parts made"]
  tab.click("Cut list")
  expect tab.texts(css("h1")) == ["15 pieces still to cut"]
}

test "the kerf decides whether two shelves fit, and has to be from 0 to 10" {
  set_time_limit(120s)
  tab = plan_for("T,Top,1,Oak,1004,400,18,l,W1 W2,", "H,Shelf,2,Oak,500,400,18,l,W1 W2,")
  for (typed, made) in [
    ("10.01", "2 parts made"), ("-1", "2 parts made"), ("4.01", "1 part made"),
  ] {
    set_kerf(tab, typed)
    expect headline(tab)[1] == made
  }
}

// The middle of a rectangle, in millimeters from the near left corner of a piece 1004 long.
fn middle_of(tab: BrowserTab, selector: Str) -> List<F64> {
  names = ["x", "y", "width", "height"]
  piece = names.map(name => tab.attribute(css(".overlay .old-piece"), name)?.to_float() else 0.0)
  it = names.map(name => tab.attribute(css(".overlay {selector}"), name)?.to_float() else 0.0)
  [it[0] + it[2] / 2.0 - piece[0], piece[1] + piece[3] - it[1] - it[3] / 2.0].map(
    size => (size * 1004.0 / piece[2]).round()
  )
}

test "a part that's turned is drawn where it lies on the piece, with its holes" {
  set_time_limit(120s)

  // The second shelf is turned round, to use the finish on the right end.
  tab = plan_for("T,,1,Oak,1004,400,18,l,W1 W2,100 150 8", "H,,2,Oak,500,400,18,l,W1,100 150 8")
  expect middle_of(tab, ".hole[data-mark=kept]") == [100.0, 150.0]
  expect middle_of(tab, ".hole[data-mark=added]") == [904.0, 250.0]
  expect middle_of(tab, ".hole ~ .board") == [754.0, 200.0]
  expect tab.count(css(".overlay .saw")) == 1 and tab.texts(css(".part-number")) == ["1", "2"]
  expect tab.texts(css(".steps li")).has("Part 2: Drill Ø8 right through at (100, 150).")
}

// Parts of one board, so that any might be cut from any other. Every fifth has rows of holes.
fn forty_parts(prefix: Str, longest: Int, edit rng: random.Rng) -> Text {
  var rows = ""
  for i in 0..40 {
    (length, width) = (200 + rng.below(longest), 80 + rng.below(longest / 4))
    pairs = if i % 5 == 0 { (length - 100) / 96 } else { i % 2 }
    holes = List.filled_by(pairs, n => "{50 + 32 * n} 37 5 A 12|{50 + 32 * n} {width - 20} 5 A 12")
    grain = if i % 3 == 0 { "any" } else { "lengthwise" }
    rows.add(
      "{prefix}{i},,{1 + rng.below(4)},Oak,{length},{width},18,{grain},L1,{holes.join("|")}\n"
    )
  }

  rows
}

test "a job of 40 parts in each list and 500 wardrobes follows a change of count" {
  set_time_limit(120s)
  var rng = random.new(1)
  tab = open_tab("/")
  tab.click("Start your own job")
  load(tab, "old", forty_parts("O", 2200, edit rng))
  load(tab, "new", forty_parts("N", 1000, edit rng))
  tab.type("New wardrobes to build", "500")
  tab.type("Whole wardrobes cut", "150")
  tab.press("enter")
  tab.click("Plan")
  expect tab.texts(css("h1"))[0].ends_with(" pieces saved")
  tab.click("Parts lists")
  tab.type("Pieces cut of O1", "77")
  tab.click("Plan")
  expect tab.texts(css(".stacks h2"))[1].starts_with("O1 77 pieces")
}

test "a side is scrapped or moved, or a part is struck off, and each is undone" {
  set_time_limit(120s)
  tab = plan_for(sides, three_parts, cut: 3)
  expect tab.is_visible("3 × S Side → A Divider + B Base") and still_to_cut(tab) == ["2 C Top"]
  staying = "Make A Divider + B Base from each of 2 × S Side"

  tab.type("Pieces to move", "1")
  tab.click("Move to Scrap")
  expect overrides(tab) == ["Scrap 1 × S Side", staying]
  expect still_to_cut(tab) == ["1 A Divider", "1 B Base", "2 C Top"]
  tab.click("Undo")

  tab.type("Pieces to move", "1")
  tab.click("Move to C Top")
  expect tab.texts(css("#detail h2")) == ["1 × S Side → 2 × C Top"]
  expect overrides(tab) == ["Make 1 × C Top from S Side, and use the offcuts", staying]
  expect still_to_cut(tab) == ["1 A Divider", "1 B Base"]
  tab.click("Undo")

  tab.click("Strike off B Base")
  tab.reload()
  expect overrides(tab) == ["Strike B Base off every S Side"] and tab.is_disabled("Move to B Base")
  expect still_to_cut(tab) == ["1 A Divider", "3 B Base"]
  tab.click("Release: Strike B Base off every S Side")
  expect still_to_cut(tab) == ["2 C Top"]
}

test "a lock keeps the mark, and is listed with the reason once it's impossible" {
  set_time_limit(120s)
  tab = plan_for(sides, three_parts, cut: 3)
  (shown, lock) = (tab.texts(css(".plan-mark")), "Make A Divider + B Base from each of 3 × S Side")
  tab.click("Lock")
  tab.reload()
  expect tab.texts(css(".plan-mark")) == shown and tab.is_visible("Unlock")
  toggle_several(tab)
  expect overrides(tab) == ["{lock} (not followed: a piece may make only one part)"]
  tab.click("Undo")

  set_kerf(tab, "10")
  expect overrides(tab) == [lock] and still_to_cut(tab) == ["2 C Top"]
  expect tab.texts(css(".plan-mark")) != shown
  tab.click("Parts lists")
  tab.click("Edit new B Base")
  tab.type("Length in mm", "690.01")
  tab.click("Save")
  tab.click("Plan")
  expect overrides(tab) == [
    "{lock} (not followed in full: no way was found to fit them on one piece, with a kerf of 10 mm)",
  ]
  expect headline(tab)[1] == "3 parts made" and still_to_cut(tab) == ["3 B Base", "2 C Top"]
}

test "a strike outranks a lock, and the page says so" {
  set_time_limit(120s)
  tab = plan_for(sides, three_parts, cut: 3)
  (strike, lock) =
    ("Strike B Base off every S Side", "Make A Divider + B Base from each of 3 × S Side")
  tab.click("Lock")
  tab.click("Strike off B Base")
  expect stacks(tab) == ["3 A Divider"] and mark(tab) == "0625-6286"
  expect overrides(tab) == [strike, "{lock} (not followed for B Base: you struck it off)"]
  expect tab.texts(css(`[aria-label="Move to B Base"] .limit`)) == ["You struck it off"]
  expect still_to_cut(tab) == ["3 B Base", "2 C Top"]

  tab.click("Release: {strike}")
  expect stacks(tab) == ["3 A Divider + B Base from each"] and mark(tab) == "8601-6144"
  expect overrides(tab) == [lock]
}

test "a lock that's made with the setting off keeps its one part, and keeps other pieces from it" {
  set_time_limit(120s)
  tab = plan_for(sides, "H,Shelf,20,Oak,500,560,18,lengthwise,,", cut: 3)
  toggle_several(tab)
  tab.click("Lock")
  expect mark(tab) == "7782-4394"
  toggle_several(tab)
  expect stacks(tab) == ["3 H Shelf"] and mark(tab) == "7782-4394"

  tab.click("Parts lists")
  tab.type("Pieces cut of S Side", "5")
  tab.click("Plan")
  tab.click("2 × S Side → Scrap")
  expect tab.is_visible("Your overrides keep it from a part that's still needed.")
  expect still_to_cut(tab) == ["17 H Shelf"]

  tab.click("3 × S Side → H Shelf")
  tab.click("Unlock")
  expect stacks(tab) == ["5 4 × H Shelf from each"] and mark(tab) == "9323-3921"
}

test "the sample starts out making several parts, and is as it was with the setting off" {
  set_time_limit(120s)
  tab = open_tab("/")

  // That's 61.72 m², less 2 dividers, with 2 tops, 8 small shelves and 2 plinths more.
  expect tab.is_visible("They supply 63.08 m² of the 102.35 m² needed for 12 wardrobes.")
  expect headline(tab) == ["117 of 129 pieces saved", "127 parts made"]
  expect still_to_cut(tab).has("16 SS Small shelf")
  tab.click("Parts lists")
  expect tab.is_checked(several) and tab.value(kerf).to_float() == 4.0

  tab.click(several)
  tab.type(kerf, "2.5")
  tab.press("enter")
  tab.reload()
  expect tab.is_visible("They supply 61.72 m² of the 102.35 m² needed for 12 wardrobes.")
  expect tab.is_visible("117 of 129 pieces saved") and tab.is_visible("8124-0549")
  tab.click("Job menu")
  tab.click("New job")
  expect not tab.is_checked(several) and tab.value(kerf).to_float() == 2.5
}
