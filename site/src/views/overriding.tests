// Moves and locks that follow one another, on the page.
import test_tabs { BrowserTab, css, open_tab }
import ../testing/page { mark, overrides, plan_for, stacks, still_to_cut, totals }
import ../testing/rows { boards, sides }

with test_tabs

fn move(tab: BrowserTab, stack: Str, to: Str) {
  tab.click(stack)
  tab.click("Move to {to}")
}

test "a move outlasts its stack's lock, though another old part was overridden meanwhile" {
  set_time_limit(120s)
  back = "K,Back,1,HDF,900,900,3,any,,"
  tab = plan_for(
    "S,Side,1,Oak,700,400,18,lengthwise,,\n{back}",
    boards([("A", 1, 690), ("B", 1, 600), ("C", 1, 500)], width: 400) + back,
  )
  move(tab, "1 × S Side → A", "C")
  tab.click("Lock")
  move(tab, "1 × K Back → K Back", "Scrap")
  expect mark(tab) == "5068-6116"

  if each(false, true) { tab.reload() }
  tab.click("1 × S Side → C")
  tab.click("Unlock")
  expect tab.is_visible("1 × S Side → C") and mark(tab) == "5068-6116"
  expect overrides(tab) == [
    "Scrap 1 × K Back",
    "Make no K Back from K Back",
    "Make 1 × C from S Side, and use the offcuts",
    "Make no A from S Side",
  ]
}

const shelves = "H,Shelf,2,Oak,500,560,18,lengthwise,,"

fn set_wardrobes(tab: BrowserTab, count: Int) {
  tab.click("Parts lists")
  tab.type("New wardrobes to build", "{count}")
  tab.click("Plan")
}

test "a locked stack is scrapped at once, though fewer of its parts are needed by then" {
  set_time_limit(120s)
  tab = plan_for(sides, shelves, cut: 3)
  set_wardrobes(tab, 2)
  tab.click("1 × S Side → 4 × H Shelf")
  tab.click("Lock")
  set_wardrobes(tab, 1)
  move(tab, "1 × S Side → 2 × H Shelf", "Scrap")
  expect totals(tab) == ["0", "0", "3", "2"]
  expect overrides(tab) == ["Scrap 1 × S Side", "Make no H Shelf from S Side"]

  tab.click("Tickets")
  expect tab.is_visible("No piece needs rework, so there are no tickets.")
  tab.click("Plan")
  tab.click("Undo")
  expect tab.is_visible("1 × S Side → 2 × H Shelf") and mark(tab) == "1138-5701"
}

test "a locked stack is scrapped at once, though its part has grown" {
  set_time_limit(120s)
  tab = plan_for(sides, shelves, cut: 10)
  set_wardrobes(tab, 6)
  tab.click("3 × S Side → 4 × H Shelf")
  tab.click("Lock")
  tab.reload()
  tab.click("Parts lists")
  tab.click("Edit new H Shelf")
  tab.type("Length in mm", "600")
  tab.click("Save")
  tab.click("Plan")
  move(tab, "4 × S Side → 3 × H Shelf", "Scrap")
  expect totals(tab) == ["0", "0", "10", "12"]
}

test "the stack that's scrapped goes, and a piece that was moved earlier stays as it is" {
  set_time_limit(120s)
  tab = plan_for(
    boards([("P", 1, 2000)]),
    boards([("A", 1, 600), ("B", 1, 900), ("C", 3, 900)]),
    cut: 2,
  )
  move(tab, "1 × P → B + C", "A")
  move(tab, "1 × P → 2 × C", "Scrap")
  move(tab, "1 × P → Scrap", "C")
  expect stacks(tab) == ["1 A + C from each", "1 B + C from each"]

  move(tab, "1 × P → B + C", "Scrap")
  expect stacks(tab) == ["1 A + C from each", "1 Scrap"] and tab.count(css(".unmet")) == 0
  expect overrides(tab).has("Make 1 × A from P, and use the offcuts")
  expect still_to_cut(tab) == ["1 B", "2 C"]
}

test "a piece that was moved earlier doesn't take the place of one that's moved to a part" {
  set_time_limit(120s)
  tab = plan_for(boards([("P", 1, 1300)]), boards([("A", 2, 600), ("B", 4, 400)]), cut: 2)
  move(tab, "1 × P → 2 × A", "B")
  expect stacks(tab) == ["1 3 × B from each", "1 A + B from each"]

  move(tab, "1 × P → 3 × B", "A")
  expect stacks(tab) == ["2 A + B from each"] and tab.count(css(".unmet")) == 0
  expect still_to_cut(tab) == ["2 B"]
}

test "a part that the moved piece still makes is listed as one to make no more of" {
  set_time_limit(120s)
  tab = plan_for(boards([("P", 1, 1300)]), boards([("A", 2, 600), ("B", 4, 400)]), cut: 2)
  move(tab, "1 × P → 2 × A", "B")
  expect stacks(tab) == ["1 3 × B from each", "1 A + B from each"] and mark(tab) == "5317-3119"
  expect overrides(tab)
    == ["Make 1 × B from P, and use the offcuts", "Make no more A from P", "Make 3 × B from 1 × P"]
}
