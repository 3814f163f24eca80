import test_tabs { BrowserTab, css, open_tab }
import ../testing/page { flipping, gap, open_with_one_part_each, plan_for, totals }

with test_tabs

fn parts_tab() -> BrowserTab {
  tab = open_tab("/")
  tab.click("Parts lists")
  tab
}

test "the new design says how each part has changed" {
  expect parts_tab().texts(css(".changes")) == [
    "size, holes", "size, holes", "size, holes", "size, holes", "new part", "size", "new part",
    "new part", "size, grain, holes", "nothing", "size, thickness",
  ]
}

test "a material's capitals and the holes' order are no change, and leave nothing to do" {
  set_time_limit(120s)
  tab = plan_for(
    "A,,1,Oak,600,400,18,lengthwise,L1,\nB,,1,Oak,600,400,18,lengthwise,,10 10 5 | 20 20 5",
    "A,,2,Ash,600,400,18,lengthwise,L2,\nB,,1,OAK,600,400,18,lengthwise,,20 20 5 | 10 10 5",
  )
  tab.click("1 × B → B")
  expect tab.texts(css("#detail .fate")) == ["Use as is"]
  expect tab.texts(css(".steps :is(p, li)")) == ["Nothing. It's right as it is."]
  tab.click("Parts lists")
  expect tab.texts(css(".changes")) == ["material, edges, quantity", "nothing"]
}

test "a count that's typed and left reaches the plan" {
  tab = open_with_one_part_each()
  tab.click("Parts lists")
  tab.type("Pieces cut of DS Drawer side", "50")
  tab.click("Plan")
  expect totals(tab) == ["58", "75", "14", "83"]
}

test "a count that can't be right is turned down" {
  tab = parts_tab()
  for typed in ["-3", "2.5", "100000"] {
    tab.type("Pieces cut of BK Back", typed)
    tab.press("tab")
    expect tab.value("Pieces cut of BK Back") == "4"
  }

  expect tab.is_disabled("Undo")
}

test "every count can be set from a number of wardrobes" {
  tab = parts_tab()
  tab.type("Whole wardrobes cut", "3")
  tab.click("Set every count")
  expect tab.value("Pieces cut of SL Left side") == "3"
  expect tab.value("Pieces cut of DS Drawer side") == "12"
}

test "the workshop's settings decide what can be salvaged" {
  tab = parts_tab()
  tab.click(flipping)
  tab.click("Plan")
  expect tab.is_visible("2 × SL Left side → SR Right side")
  tab.click("Undo")
  expect not tab.is_visible("2 × SL Left side → SR Right side")

  // The old hinge holes end 10.5 mm from the new door.
  for (typed, is_saved) in [("10.5", true), ("10.6", false)] {
    tab.click("Parts lists")
    tab.type(gap, typed)
    tab.click("Plan")
    expect tab.is_visible(css(`[aria-label$="DR Door → DR Door"]`)) == is_saved
  }
}

test "an override says when a smaller run leaves no room for it" {
  tab = open_tab("/")
  tab.click("Lock")
  tab.click("Parts lists")
  tab.type("New wardrobes to build", "5")
  tab.click("Plan")
  expect tab.texts(css(".unmet"))
    == ["Make 12 × SL Left side from SL Left side (the counts allow only 5)"]
}
