// Ways to open the page that several files' tests share.
import test_tabs { BrowserTab, open_tab }

pub const several = "A piece may make several parts"

// The sample with one part to a piece, whose figures can be worked out by hand. There's nothing to
// undo.
pub fn open_with_one_part_each() -> BrowserTab {
  tab = open_tab("/")
  tab.click("Parts lists")
  tab.click(several)
  tab.reload()
  tab
}
