// Ways to open, drive and read the page.
import test_tabs { BrowserTab, css, open_tab }
import ./rows { headings }

// The settings' labels.
pub const several = "A piece may make several parts"
pub const flipping = "Pieces may be flipped over"
pub const gap = "Least gap from cut to old hole, in mm"

// The sample with one part to a piece, whose figures can be worked out by hand. There's nothing to
// undo.
pub fn open_with_one_part_each() -> BrowserTab {
  tab = open_tab("/")
  tab.click("Parts lists")
  tab.click(several)
  tab.reload()
  tab
}

// Opens the page in a browser that has this text for its job.
pub fn open_saved(text: Str) -> BrowserTab {
  tab = open_tab("/")
  tab.store(:local, "salvage-job", text, is_heard: false)
  tab.reload()
  tab
}

// Pastes a list, headings and all, on the Parts lists screen. `design` is "old" or "new".
pub fn paste_list(tab: BrowserTab, design: Str, list: Str) {
  tab.click("Load the {design} list")
  tab.paste("Or paste from a spreadsheet", list)
  tab.click("Load pasted list")
}

pub fn load(tab: BrowserTab, design: Str, rows: Str) { paste_list(tab, design, headings + rows) }

// Opens the plan for one wardrobe, with the old pieces cut for `cut` of them.
pub fn plan_for(old_rows: Str, new_rows: Str, cut: Int = 1, can_flip: Bool = false) -> BrowserTab {
  tab = open_tab("/")
  tab.click("Start your own job")
  if can_flip { tab.click(flipping) }
  load(tab, "old", old_rows)
  load(tab, "new", new_rows)
  tab.type("Whole wardrobes cut", "{cut}")
  tab.press("enter")
  tab.click("Plan")
  tab
}

// How many pieces are used as they are, reworked and scrapped, and how many parts are still to cut.
pub fn totals(tab: BrowserTab) -> List<Text> { tab.texts(css(".summary dd")) }

pub fn still_to_cut(tab: BrowserTab) -> List<Text> {
  tab.click("Cut list")
  counts = tab.texts(css("td.main-figure"))
  names = tab.texts(css("tbody tr:has(td + td) td:first-child"))
  tab.click("Plan")
  List.filled_by(names.size, i => "{counts[i]} {names[i]}")
}

pub fn overrides(tab: BrowserTab) -> List<Text> { tab.texts(css(".overrides p")) }

pub fn mark(tab: BrowserTab) -> Text { tab.texts(css(".plan-mark b"))[0] }

pub fn stacks(tab: BrowserTab) -> List<Text> { tab.texts(css(".stack-row strong")) }
