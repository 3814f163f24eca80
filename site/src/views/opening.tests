// Ways to open and read the page that several files' tests share.
import test_tabs { BrowserTab, css, open_tab }
import ../testing/rows { headings }

pub const several = "A piece may make several parts"

// The sample with one part to a piece, whose figures can be worked out by hand. There's nothing to
// undo.
pub fn open_with_one_part_each() -> BrowserTab {
  tab = open_tab("/")
  tab.click("Parts lists")
  tab.click(several)
  tab.reload()
  tab
}

pub fn load(tab: BrowserTab, old_rows: Str, new_rows: Str) {
  tab.click("Start your own job")
  for (design, rows) in [("old", old_rows), ("new", new_rows)] {
    tab.click("Load the {design} list")
    tab.paste("Or paste from a spreadsheet", headings + rows)
    tab.click("Load pasted list")
  }
}

pub fn plan_for(old_rows: Str, new_rows: Str, cut: Int = 1) -> BrowserTab {
  tab = open_tab("/")
  load(tab, old_rows, new_rows)
  tab.type("Whole wardrobes cut", "{cut}")
  tab.press("enter")
  tab.click("Plan")
  tab
}

pub fn still_to_cut(tab: BrowserTab) -> List<Text> {
  tab.click("Cut list")
  counts = tab.texts(css("td.main-figure"))
  names = tab.texts(css("tbody tr:has(td + td) td:first-child"))
  tab.click("Plan")
  List.filled_by(names.size, i => "{counts[i]} {names[i]}")
}

pub fn overrides(tab: BrowserTab) -> List<Text> { tab.texts(css(".overrides p")) }

pub fn mark(tab: BrowserTab) -> Text { tab.texts(css(".plan-mark b"))[0] }

pub fn stacks(tab: BrowserTab) -> List<Text> { tab.texts(css(".stack-row strong")) }
