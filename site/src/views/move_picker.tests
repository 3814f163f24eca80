import test_tabs { css, open_tab }
import ../testing/page { flipping, open_with_one_part_each, overrides, totals }

with test_tabs

test "some of a stack is moved, and the totals, the list and the detail follow" {
  tab = open_with_one_part_each()
  tab.click("9 × HS Hat shelf → HS Hat shelf")
  expect tab.texts(css(".choice strong"))
    == ["Scrap", "SS Small shelf", "PL Plinth", "DF Drawer front"]
  tab.type("Pieces to move", "3")
  tab.click("Move to SS Small shelf")
  expect tab.texts(css("#detail h2")) == ["3 × HS Hat shelf → SS Small shelf"]
  expect overrides(tab)
    == ["Make 3 × SS Small shelf from HS Hat shelf", "Make 6 × HS Hat shelf from HS Hat shelf"]

  tab.type("Pieces to move", "1")
  tab.click("Move to Scrap")
  expect tab.is_visible("You chose to scrap 1 of these.")
  tab.reload()
  expect totals(tab) == ["42", "74", "13", "100"]
  tab.click("Release all")
  expect totals(tab) == ["42", "75", "12", "99"]
}

test "a move pushes out the planner's pieces, but not a locked stack" {
  tab = open_tab("/")
  tab.click("10 × FS Filler strip → PL Plinth")
  tab.click("Lock")
  tab.click("9 × HS Hat shelf → HS Hat shelf")
  expect tab.texts(css(".limit")) == ["Room for only 2"]
  tab.click("Release: Make 10 × PL Plinth from FS Filler strip")
  tab.click("Move to PL Plinth")
  expect tab.is_visible("3 × FS Filler strip → PL Plinth")
  tab.click("7 × FS Filler strip → Scrap")
  expect tab.is_visible("No more are needed of the parts that it could become.")
  expect tab.is_disabled("Move to PL Plinth")
}

test "more pieces than the stack has can't be moved, and nor can none" {
  tab = open_tab("/")
  for count in ["13", "0", "", "-1"] {
    tab.type("Pieces to move", count)
    expect tab.is_disabled("Move to Scrap") and tab.is_visible("Enter a number from 1 to 12.")
  }

  tab.click("8 × SR Right side → SR Right side")
  expect tab.value("Pieces to move") == "8"
}

test "a double click makes one move" {
  tab = open_with_one_part_each()
  tab.resize(1400, 1200)
  tab.click("Parts lists")
  tab.click(flipping)
  tab.click("Plan")
  _ = tab.bounding_box("Move to DV Divider")
  tab.double_click("Move to DV Divider")
  expect overrides(tab)
    == ["Make 12 × DV Divider from SL Left side", "Make no SL Left side from SL Left side"]
}

test "scrap that an override keeps from a needed part says so" {
  tab = open_tab("/")
  tab.click("32 × DS Drawer side → DS Drawer side")
  tab.click("Move to Scrap")
  tab.click("Release: Scrap 32 × DS Drawer side")
  expect tab.is_visible("Your overrides keep it from a part that's still needed.")
}

test "locking a stack leaves the plan and its order alone" {
  tab = open_with_one_part_each()
  rows = tab.texts(css(".stack-row"))
  tab.click("4 × DR Door → DV Divider")
  tab.click("Lock")
  expect tab.texts(css(".stack-row")) == rows and tab.is_visible("Release all")
  tab.click("Unlock")
  expect not tab.is_visible("Release all")
}

test "pieces that are scrapped one at a time add up, and can be taken back out" {
  tab = open_with_one_part_each()
  for _ in 0..3 {
    tab.click(css(`[aria-label$="→ PL Plinth"]`))
    tab.type("Pieces to move", "1")
    tab.click("Move to Scrap")
  }

  expect overrides(tab) == ["Scrap 3 × FS Filler strip", "Make 7 × PL Plinth from FS Filler strip"]
  tab.type("Pieces to move", "2")
  tab.click("Move to PL Plinth")
  expect overrides(tab) == ["Make 9 × PL Plinth from FS Filler strip", "Scrap 1 × FS Filler strip"]
}

test "on a wide screen, Scrap is in sight at first, and when the moves are scrolled through" {
  tab = open_tab("/")
  tab.resize(1400, 900)
  first = tab.bounding_box("Move to Scrap")
  expect first.y + first.height <= 900.0

  tab.resize(1400, 330)
  tab.scroll_by(css("#detail"), 0.0, 5000.0)
  (scrap, detail) = (tab.bounding_box("Move to Scrap"), tab.bounding_box(css("#detail")))
  expect detail.y <= scrap.y < detail.y + 5.0
}
