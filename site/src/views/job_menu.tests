import test_tabs { open_tab }

with test_tabs

const flipping = "Pieces may be flipped over"

test "a look at the sample doesn't turn flipping back on" {
  tab = open_tab("/")
  tab.click("Start your own job")
  tab.click(flipping)
  tab.click("Job menu")
  tab.click("Open the sample")
  tab.click("Start your own job")
  expect not tab.is_checked(flipping)
}
