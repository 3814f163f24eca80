import test_tabs { css, open_tab }
import ../testing/page { open_with_one_part_each, totals }

// Worked out by hand from the sample's lists. As they are: 10 filler strips and 32 drawer sides.
// Reworked: 12 + 8 sides, 16 tops, 28 doors, 9 hat shelves, and the 2 left sides that are spare.
// Scrapped: 8 drawer fronts and 4 backs. Twelve wardrobes have 216 parts.
test "the sample's totals" with test_tabs {
  tab = open_with_one_part_each()
  expect tab.texts(css("h1")) == ["117 of 129 pieces saved"]
  expect tab.is_visible("117 parts made")
  expect totals(tab) == ["42", "75", "12", "99"]
  expect tab.is_visible("They supply 61.72 m² of the 102.35 m² needed for 12 wardrobes.")
}

test "the bar is shared out as the pieces are" with test_tabs {
  tab = open_tab("/")
  for (fate, count) in [("reuse", 42), ("rework", 75), ("scrap", 12)] {
    expect tab.attribute(css(".bar [data-fate={fate}]"), "style") == "flex-grow: {count};"
  }
}
