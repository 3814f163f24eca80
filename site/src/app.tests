import test_tabs { css, open_tab }

with test_tabs

test "a change is undone and redone, by the buttons or the keys" {
  tab = open_tab("/")
  expect tab.is_disabled("Undo") and tab.is_disabled("Redo")
  tab.click("Move to Scrap")
  expect tab.is_visible("105 of 129 pieces saved")
  tab.click("Undo")
  expect tab.is_visible("117 of 129 pieces saved") and tab.is_disabled("Undo")
  tab.click("Redo")
  expect tab.is_visible("105 of 129 pieces saved")
  tab.press("ctrl+z")
  tab.reload()
  expect tab.is_visible("117 of 129 pieces saved")
}

test "two tabs share the job, and neither can undo the other's work" {
  (first, second) = (open_tab("/"), open_tab("/"))
  second.click("9 × HS Hat shelf → HS Hat shelf")
  first.click("Move to Scrap")
  second.click("Move to Scrap")
  for tab in [first, second] { expect tab.texts(css("h1")) == ["96 of 129 pieces saved"] }
  expect first.is_disabled("Undo") and second.is_enabled("Undo")
}

test "every screen fits a phone" {
  tab = open_tab("/")
  tab.resize(360, 740)
  tab.click("Move to DV Divider")
  for screen in Screen.all {
    tab.click(screen.label)
    expect not tab.overflows_horizontally(css("html"))
  }
}
