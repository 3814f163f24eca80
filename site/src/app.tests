import test_tabs { BrowserTab, css, open_tab }
import ./testing/page { open_with_one_part_each, overrides, paste_list, totals }
import ./testing/rows { headings }

with test_tabs

test "a change is undone and redone, by the buttons or the keys" {
  tab = open_tab("/")
  expect tab.is_disabled("Undo") and tab.is_disabled("Redo")
  tab.click("Move to Scrap")
  expect tab.is_visible("105 of 129 pieces saved")
  tab.click("Undo")
  expect tab.is_visible("117 of 129 pieces saved") and tab.is_disabled("Undo")
  tab.click("Redo")
  expect tab.is_visible("105 of 129 pieces saved")
  tab.press("ctrl+z")
  tab.reload()
  expect tab.is_visible("117 of 129 pieces saved")
}

test "two tabs share the job, and neither can undo the other's work" {
  (first, second) = (open_tab("/"), open_tab("/"))
  second.click("9 × HS Hat shelf → HS Hat shelf")
  first.click("Move to Scrap")
  second.click("Move to Scrap")
  for tab in [first, second] { expect tab.texts(css("h1")) == ["96 of 129 pieces saved"] }
  expect first.is_disabled("Undo") and second.is_enabled("Undo")
}

test "a dialog asks before it loses typing, however it's left, and otherwise doesn't" {
  set_time_limit(120s)
  (button, field) = each(
    ("Add a part to the old list", "Name"),
    ("Edit new DR Door", "Hole 5 x"),
    ("Load the old list", "Or paste from a spreadsheet"),
  )
  tab = open_tab("/")
  tab.click("Parts lists")
  tab.click(button)
  tab.press("escape")
  expect tab.count(css("dialog")) == 0

  tab.click(button)
  tab.type(field, "123")
  tab.press("escape")
  tab.click("Keep editing")
  tab.point_at(css("dialog"), -20.0, 20.0)
  tab.pointer_down()
  tab.pointer_up()
  tab.click("Keep editing")
  for _ in 0..4 { tab.press("escape") }

  expect tab.value(field) == "123"
  tab.press("escape")
  tab.click("Discard")
  expect tab.count(css("dialog")) == 0 and tab.is_disabled("Undo")

  for has_typing in [false, true] {
    tab.click(button)
    if has_typing { tab.type(field, "123") }
    tab.reload()
    expect tab.browser_messages().has("Leave site?") == has_typing
    tab.click("Parts lists")
  }
}

test "every screen fits a phone" {
  tab = open_tab("/")
  tab.resize(360, 740)
  tab.click("Move to DV Divider")
  for screen in Screen.all {
    tab.click(screen.label)
    expect not tab.overflows_horizontally(css("html"))
  }
}

// Sixty parts of one board, of which every sixth is a side with a hundred shelf-pin holes.
fn long_list(shortened_by: Int) -> Text {
  var list = Text(headings)
  for i in 0..60 {
    (length, pairs) = if i % 6 == 0 { (2000 + i, 50) } else { (400 + 20 * i, i % 5) }
    holes =
      List.filled_by(pairs, n => "{100 + 32 * n} 37 5 A 12|{100 + 32 * n} 263 5 A 12").join("|")
    list.add("P{i},Part,2,Oak,{length - shortened_by},{300 + 4 * i},18,any,L1,{holes}\n")
  }

  list
}

test "a large job is planned, and all of its sorting sheet and cut list are printed" {
  set_time_limit(120s)
  tab = open_tab("/")
  tab.click("Parts lists")
  for (design, shortened_by) in [("old", 0), ("new", 50)] {
    paste_list(tab, design, long_list(shortened_by))
  }

  tab.type("New wardrobes to build", "12")
  tab.type("Whole wardrobes cut", "5")
  tab.press("enter")
  tab.click("Plan")
  expect tab.texts(css("h1")) == ["600 of 600 pieces saved"]
  tab.click("Tickets")
  tab.set_printing(true)
  expect tab.texts(css("td:nth-child(3)")).sum(count => count.to_int() else 0) == 600
  tab.set_printing(false)
  tab.click("Cut list")
  tab.set_printing(true)
  expect tab.texts(css("td.main-figure")).sum(count => count.to_int() else 0) == 1440 - 600
}

test "the largest sizes and counts that the page accepts don't overflow" {
  set_time_limit(120s)
  var list = Text(headings)
  for i in 0..12 {
    list.add("P{i},,99999,Oak,10000,10000,10000,any,,10000 10000 9999.99 W2 10000|0 0 10000\n")
  }

  tab = open_tab("/")
  tab.click("Parts lists")
  for design in ["old", "new"] { paste_list(tab, design, list) }

  tab.type("New wardrobes to build", "99999")
  tab.click("Cut list")
  expect tab.texts(css(".stats dd")) == ["11999760001200.00 m²", "119,997,600,012 pieces"]
  tab.click("Parts lists")
  tab.type("Whole wardrobes cut", "99999")
  tab.press("enter")
  tab.reload()
  tab.click("Plan")
  expect totals(tab) == ["119,997,600,012", "0", "0", "0"]
  expect tab.has_text(css(".summary"), "supply 11999760001200.00 m² of the 11999760001200.00 m²")
}

test "random use never breaks the page" {
  set_time_limit(120s)
  open_tab("/").run_random_steps(120)
}

test "the first ticket of an old printout can be told from that of a new one" {
  set_time_limit(120s)
  tab = open_tab("/")
  tab.click("Tickets")
  before = tab.texts(css(".ticket:first-child"))
  tab.click("Plan")
  scrap_a_hat_shelf(tab)
  tab.click("Tickets")
  expect tab.texts(css(".ticket:first-child")) != before
}

fn scrap_a_hat_shelf(tab: BrowserTab) {
  tab.click("9 × HS Hat shelf → HS Hat shelf")
  tab.type("Pieces to move", "1")
  tab.click("Move to Scrap")
}

// Reads what matches on each screen that shows the plan.
fn read_screens(tab: BrowserTab, selector: Str, is_printed: Bool) -> List<Text> {
  var found = List<Text>()
  for screen in ["Tickets", "Cut list", "Plan"] {
    tab.click(screen)
    tab.set_printing(is_printed)
    found.append(tab.texts(css(selector)))
    tab.set_printing(false)
  }

  found
}

test "no paper of one plan reads like a paper of another, however small the change" {
  set_time_limit(120s)
  papers = ".screen-header, .ticket, .summary"
  tab = open_with_one_part_each()
  var seen = Set.of(read_screens(tab, papers, is_printed: true))
  for (opener, field, text) in [
    ("", "Pieces cut of BK Back", "5"),
    ("", "New wardrobes to build", "13"),
    ("Edit new DR Door", "Hole 1 x", "101"),
    ("Edit new SS Small shelf", "Length in mm", "420"),
  ] {
    tab.click("Parts lists")
    if not opener.is_empty() { tab.click(opener) }
    tab.type(field, text)
    tab.press("enter")
    printed = read_screens(tab, papers, is_printed: true)
    expect printed.size == 10
    for paper in printed { expect seen.add(paper) }
  }
}

// The Plan screen, the sorting sheet, the sample's 7 tickets and the cut list all have to show it.
fn the_mark(tab: BrowserTab, is_printed: Bool = false) -> Text {
  marks = read_screens(tab, ".plan-mark", is_printed)
  expect marks.size == 10 and Set.of(marks).size == 1
  marks[0]
}

test "every paper has the plan's mark, on the screen and in print, and so has each page's margin" {
  set_time_limit(120s)
  tab = open_tab("/")
  mark = the_mark(tab)
  expect mark.starts_with("Plan mark ") and the_mark(tab, is_printed: true) == mark
  expect read_screens(tab, ".margin-mark", is_printed: true) == [mark, mark, mark]
  expect not tab.is_visible(css(".margin-mark"))

  // A mark beside the parts lists would have each edit wait for the search.
  tab.click("Parts lists")
  tab.set_printing(true)
  expect tab.count(css(".plan-mark, .margin-mark")) == 0
  tab.set_printing(false)

  // With no old pieces there's still a cut list, whose mark may have to be checked.
  tab.type("Whole wardrobes cut", "0")
  tab.press("enter")
  marks = read_screens(tab, ".plan-mark", is_printed: false)
  expect marks.size == 3 and Set.of(marks).size == 1 and marks[0] != mark
}

test "the mark outlasts a reload and a lock, changes with a move, and is back after Undo" {
  set_time_limit(120s)
  tab = open_tab("/")
  first = the_mark(tab)
  tab.reload()
  expect the_mark(tab) == first
  tab.click("Lock")
  expect overrides(tab) == ["Make 12 × SL Left side from SL Left side"] and the_mark(tab) == first
  tab.reload()
  expect the_mark(tab) == first
  scrap_a_hat_shelf(tab)
  expect the_mark(tab) != first
  tab.click("Undo")
  expect the_mark(tab) == first
}
