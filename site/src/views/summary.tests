import test_tabs { css, open_tab }

// Worked out by hand from the sample's lists. As they are: 10 filler strips and 32 drawer sides.
// Reworked: 12 + 8 sides, 16 tops, 18 doors, 9 hat shelves, and the 2 left sides that are spare.
// Scrapped: 8 drawer fronts and 4 backs. Twelve wardrobes have 216 parts.
test "the sample's totals" with test_tabs {
  tab = open_tab("/")
  expect tab.texts(css("h1")) == ["107 of 119 pieces saved"]
  expect tab.texts(css(".summary dd")) == ["42", "65", "12", "109"]
}
