import test_tabs { BrowserTab, css, open_tab, role }
import ../lists/sample { sample_job }
import ../testing/page { open_with_one_part_each, plan_for }

with test_tabs

test "the sorting sheet sends every piece to a ticket, to assembly or to the scrap" {
  tab = open_with_one_part_each()
  tab.click("Tickets")
  expect tab.texts(css("tbody tr:has(td + td)")) == [
    "SL Left side 2100 × 580 × 18 12 Ticket 1 SL Left side",
    "SL Left side 2100 × 580 × 18 2 Ticket 2 DV Divider",
    "SR Right side 2100 × 580 × 18 8 Ticket 3 SR Right side",
    "TB Top and bottom 964 × 580 × 18 16 Ticket 4 TB Top and bottom",
    "DR Door 2016 × 497 × 18 24 Ticket 5 DR Door",
    "DR Door 2016 × 497 × 18 4 Ticket 6 DV Divider",
    "HS Hat shelf 962 × 540 × 18 9 Ticket 7 HS Hat shelf",
    "FS Filler strip 864 × 80 × 18 10 Use as is PL Plinth",
    "DF Drawer front 958 × 180 × 18 8 Scrap",
    "DS Drawer side 380 × 140 × 16 32 Use as is DS Drawer side",
    "BK Back 2010 × 990 × 3 4 Scrap",
  ]
}

test "a ticket follows an override, and has all that the bench needs" {
  tab = open_tab("/")
  tab.type("Pieces to move", "5")
  tab.click("Move to Scrap")
  tab.click("Tickets")
  ticket = ".ticket:first-child"
  expect tab.texts(css("{ticket} :is(strong, .count, h2, small, ol li)")) == [
    "Ticket 1 of 7",
    "7 ×",
    "Take old",
    "SL Left side",
    "2100 × 580 × 18 Oak, lengthwise grain",
    "Make new",
    "SL Left side",
    "2000 × 580 × 18 Oak, lengthwise grain",
    "Lay it with face A up and edge L1 nearest you.",
    "Cut 100 mm off the right end (W2), leaving 2000.",
    "Finish the right end (W2).",
    "Drill Ø8 × 12 deep in face A (on top) at (1991, 50), (1991, 530).",
  ]
}

test "the printout has the tickets and none of the controls" {
  tab = open_tab("/")
  tab.click("Tickets")
  controls: List<Text> = ["Print", "Undo", role(:tab, "Plan")]
  expect controls.all(control => tab.is_visible(control))
  tab.set_printing(true)
  expect not controls.any(control => tab.is_visible(control))
  expect tab.count(css(".ticket")) == 7
}

// Adds up the counts on the screen, by the part that's named beside each.
fn counts_by_part(tab: BrowserTab, names: Str, counts: Str) -> Map<Text, Int> {
  var found = Map<Text, Int>()
  figures = tab.texts(css(counts))
  for i, name in tab.texts(css(names)) {
    found.get_or_insert(name, 0) += figures[i].cut(' ').0.to_int() else panic("not a count")
  }

  found
}

fn cells(number: Int) -> Text { "tbody tr:has(td + td) td:nth-child({number})" }

test "after overrides, the printouts account for every old piece and every new part" {
  tab = open_with_one_part_each()
  for (stack, count, target) in [
    ("24 × DR Door → DR Door", "5", "SS Small shelf"),
    ("9 × HS Hat shelf → HS Hat shelf", "4", "PL Plinth"),
    ("32 × DS Drawer side → DS Drawer side", "3", "Scrap"),
  ] {
    tab.click(stack)
    tab.type("Pieces to move", count)
    tab.click("Move to {target}")
  }

  tab.click("Tickets")
  sorted = counts_by_part(tab, cells(1), cells(3))
  for batch in sample_job.stock { expect sorted.get(batch.part.title()) == batch.count }

  // The hat shelves push out two filler strips. These are the only pieces that need no ticket.
  expect tab.texts(css("tbody tr")).filter(row => row.contains("Use as is")) == [
    "FS Filler strip 864 × 80 × 18 8 Use as is PL Plinth",
    "DS Drawer side 380 × 140 × 16 29 Use as is DS Drawer side",
  ]
  var made = counts_by_part(tab, ".route div:last-child h2", ".route .count")
  made.get_or_insert("PL Plinth", 0) += 8
  made.get_or_insert("DS Drawer side", 0) += 29

  tab.click("Cut list")
  to_cut = counts_by_part(tab, cells(1), cells(9))
  for part in sample_job.new_parts {
    expect (made.get(part.title()) else 0) + (to_cut.get(part.title()) else 0) == 12 * part.quantity
  }
}

test "the printout says when a piece that's used as it is has to be flipped, or has a spare finish" {
  tab = plan_for(
    "SL,,1,,900,400,18,l,L1 W2,100 37 5 A 12",
    "SR,,1,,900,400,18,l,L1,800 37 5 B 12",
    can_flip: true,
  )
  tab.click("Tickets")
  tab.set_printing(true)
  expect tab.texts(css("main ol li")) == [
    "Lay it as drawn, with its old face B up and its old edge L1 nearest you. They're now face A and edge L1.",
    "Leave the old finish on the left end (W1), though it isn't needed.",
    "Relabel it SR.",
  ]
}

test "every step that the plan shows is printed, whatever kind of stack it's for" {
  set_time_limit(120s)

  // Each has a thickness of its own, and needs just the step that it's named for.
  pairs = [
    ("nothing,,1,,900,400,11,l,,", "nothing,,1,,900,400,11,l,,"),
    ("label,,1,,900,400,12,l,,", "other,,1,,900,400,12,l,,"),
    ("turn,,1,,900,400,13,l,,", "turn,,1,,400,900,13,w,,"),
    ("flip,,1,,900,400,14,l,,50 200 5 A 9", "flip,,1,,900,400,14,l,,50 200 5 B 9"),
    ("leave,,1,,900,400,15,l,L1,", "leave,,1,,900,400,15,l,,"),
    ("cut,,1,,900,400,16,l,,", "cut,,1,,800,400,16,l,,"),
    ("finish,,1,,900,400,17,l,,", "finish,,1,,900,400,17,l,W1,"),
    ("drill,,1,,900,400,18,l,,", "drill,,1,,900,400,18,l,,50 50 5"),
  ]
  tab = plan_for(
    pairs.map(pair => pair.0).join("\n"),
    pairs.map(pair => pair.1).join("\n"),
    can_flip: true,
  )
  var shown = List<Text>()
  for number in 1..=pairs.size {
    tab.click(css(".stacks section:nth-child({number}) .stack-row"))
    shown.append(tab.texts(css(".steps li")))
  }

  tab.click("Tickets")
  tab.set_printing(true)
  expect shown.size == 10 and tab.texts(css("main ol li")).sorted() == shown.sorted()
}
