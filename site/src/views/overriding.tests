// Moves and locks that follow one another, on the page.
import test_tabs { BrowserTab, css, open_tab }
import ./opening { plan_for }

with test_tabs

// Rows for parts with no name, each from its code, quantity and length.
fn boards(width: Int, parts: [(Str, Int, Int)]) -> Text {
  parts.map(it => "{it.0},,{it.1},Oak,{it.2},{width},18,lengthwise,,\n").join("")
}

fn move(tab: BrowserTab, stack: Str, to: Str) {
  tab.click(stack)
  tab.click("Move to {to}")
}

fn overrides(tab: BrowserTab) -> List<Text> { tab.texts(css(".overrides p")) }

fn mark(tab: BrowserTab) -> Text { tab.texts(css(".plan-mark b"))[0] }

test "a move outlasts its stack's lock, though another old part was overridden meanwhile" {
  set_time_limit(120s)
  back = "K,Back,1,HDF,900,900,3,any,,"
  tab = plan_for(
    "S,Side,1,Oak,700,400,18,lengthwise,,\n{back}",
    boards(400, [("A", 1, 690), ("B", 1, 600), ("C", 1, 500)]) + back,
  )
  move(tab, "1 × S Side → A", "C")
  tab.click("Lock")
  move(tab, "1 × K Back → K Back", "Scrap")
  expect mark(tab) == "5068-6116"

  if each(false, true) { tab.reload() }
  tab.click("1 × S Side → C")
  tab.click("Unlock")
  expect tab.is_visible("1 × S Side → C") and mark(tab) == "5068-6116"
  expect overrides(tab) == [
    "Scrap 1 × K Back",
    "Make no K Back from K Back",
    "Make 1 × C from S Side, and use the offcuts",
    "Make no A from S Side",
  ]
}
