import test_tabs { BrowserTab, css, open_tab }
import ../lists/sample
import ../testing/page {
  flipping, gap, load, open_with_one_part_each, overrides, paste_list, plan_for, totals,
}
import ../testing/rows { headings }

with test_tabs

test "a job goes from two lists and a count to its tickets and cut list" {
  tab = open_tab("/")
  tab.click("Start your own job")
  tab.add_file("old.csv", "text/csv", "{headings}A,Side,2,Ash,900,400,18,l,L1,850 50 8".bytes)
  tab.click("Load the old list")
  tab.drop_files(css(".drop"), ["old.csv"])
  expect tab.is_visible("Loaded 1 part. Now check how many of each are cut.")
  tab.click("Load the new list")
  tab.paste(
    "Or paste from a spreadsheet",
    "{headings}B,Shelf,3,Ash,800,400,18,l,L1,".replace(",", "\t"),
  )
  tab.click("Load pasted list")
  tab.click("Plan")
  expect tab.is_visible("Enter how many of the old pieces have been cut.")

  tab.click("Go to the parts lists")
  tab.type("Pieces cut of A Side", "5")
  tab.type("New wardrobes to build", "4")
  tab.click("Tickets")
  expect tab.texts(css(".ticket ol li"))[1..]
    == ["Cut 100 mm off the right end (W2), leaving 800.", "Relabel it B Shelf."]
  tab.reload()
  tab.click("Cut list")
  expect tab.texts(css("h1")) == ["7 pieces still to cut"]
}

test "a list with a mistake, or a file that isn't text, changes nothing" {
  tab = open_tab("/")
  tab.click("Parts lists")
  load(tab, "new", "A,,1,,9,9,9,any,,\nB,,1,,9,9,9,any,,10 5 2")
  expect tab.texts(css(".problems p"))
    == ["Line 3: Hole 1: To be on the panel, x has to be from 0 to 9."]
  tab.add_file("list.xlsx", "application/zip", [0x50, 0xff, 0xfe])
  tab.drop_files(css(".drop"), ["list.xlsx"])
  expect tab.has_text(css(".problems"), "CSV UTF-8")
  tab.click("Cancel")
  expect tab.is_disabled("Undo") and tab.is_visible("Start your own job")
}

test "a list that's loaded again keeps the counts and overrides of the codes that remain" {
  set_time_limit(120s)
  tab = open_tab("/")
  tab.click("Lock")
  tab.click("9 × HS Hat shelf → HS Hat shelf")
  tab.click("Lock")
  tab.click("Parts lists")

  // With a part changed, it's no longer the sample.
  tab.click("Edit new BK Back")
  tab.type("Name", "Back panel")
  tab.click("Save")
  paste_list(tab, "old", sample.old_list.replace("SL,", "XX,"))
  expect tab.value("Pieces cut of XX Left side") == "0"
    and tab.value("Pieces cut of DR Door") == "28"
  tab.click("Download the old list")
  expect tab.downloads()[0].text().contains("\nXX,Left side,1,Oak,2100,")
  tab.click("Plan")
  expect overrides(tab) == ["Make 9 × HS Hat shelf from HS Hat shelf"]
}

test "a job with work in it is replaced only after a yes, and each screen copes with an empty one" {
  tab = open_tab("/")
  tab.click("Lock")
  tab.click("Start your own job")
  tab.click("Cancel")
  expect tab.is_visible("Unlock")
  tab.click("Job menu")
  tab.click("New job")
  tab.click("Replace")
  for (screen, words) in [
    ("Plan", "Load the old design's parts list."),
    ("Tickets", "There are no old pieces to sort."),
    ("Cut list", "Nothing has to be cut."),
  ] {
    tab.click(screen)
    expect tab.is_visible(words)
  }

  tab.click("Job menu")
  tab.click("Open the sample")
  expect tab.is_visible("117 of 129 pieces saved")
}

test "a saved job that can't be read is reported" {
  tab = open_tab("/")
  tab.store(:local, "salvage-job", "\{\"job\": 7")
  tab.reload()
  expect tab.has_text(css(".sample-notice"), "couldn't be read")
}

test "a saved job that the page couldn't have made is reported, and not planned" {
  set_time_limit(120s)
  (was, now) = each(
    (`"code":"FS"`, `"code":"HS"`),
    (`"code":"DV"`, `"code":"HS"`),
    (`"code":"DV"`, `"code":""`),
    (`"x":415.00`, `"x":4150.00`),
    (`"quantity":4`, `"quantity":70000000000000000`),
    (`"all":[`, `"all":[{"piece":"SL","part":"SL","count":1},`),
  )
  tab = open_with_one_part_each()
  tab.click("Lock")
  saved = tab.stored(:local, "salvage-job") else panic("the lock was saved")
  tab.store(:local, "salvage-job", saved.replace(was, now), is_heard: false)
  tab.reload()
  expect tab.has_text(css("nav"), "couldn't be read")
}

test "a door whose grain was forgotten is refused, and is planned by the grain that it's given" {
  set_time_limit(120s)
  tab = open_tab("/")
  tab.click("Start your own job")
  load(tab, "old", "A,Top,1,Oak,900,600,18,lengthwise,,")
  tab.type("Pieces cut of A Top", "1")
  load(tab, "new", "B,Door,1,Oak,580,700,18,,,")
  expect tab.texts(css(".problems p")) == [
    "Line 2: The part needs a grain: lengthwise or crosswise. Write “any” for board with no grain.",
  ]

  tab.click("Cancel")
  for (grain, stack, to_cut) in [
    ("lengthwise", "1 × A Top → Scrap", "1"),
    ("any", "1 × A Top → B Door", "0"),
    ("none", "1 × A Top → B Door", "0"),
  ] {
    load(tab, "new", "B,Door,1,Oak,580,700,18,{grain},,")
    tab.click("Plan")
    expect tab.is_visible(stack) and totals(tab)[3] == to_cut
    tab.click("Parts lists")
  }
}

const old_door = "DR,Door,2,Ash,1800,450,18,lengthwise,,"
const new_door = "DR,Door,2,Ash,1700,450,18,lengthwise,,"

fn listed(tab: BrowserTab, design: Design) -> List<Text> {
  tab.texts(css("[data-design={design.name}] .part strong"))
}

test "a list that's loaded over the sample starts a new job, and one Undo brings the sample back" {
  set_time_limit(120s)
  tab = open_tab("/")
  tab.click("Parts lists")
  load(tab, "old", old_door)
  expect tab.value("Pieces cut of DR Door") == "0" and listed(tab, :revised).is_empty()
  expect tab.value("Job") == "" and tab.value("New wardrobes to build") == "1"
  tab.click("Undo")
  expect tab.value("Pieces cut of DR Door") == "28" and listed(tab, :revised).size == 11
  expect tab.value("Job") == sample_job.title and tab.value("New wardrobes to build") == "12"
  expect tab.is_disabled("Undo")
}

test "a title and wardrobes that were typed over the sample's stay, and so does the first list" {
  set_time_limit(120s)
  tab = open_tab("/")
  tab.click("Parts lists")
  tab.type("Job", "Order 88")
  tab.type("New wardrobes to build", "30")
  load(tab, "new", new_door)
  expect tab.value("Job") == "Order 88" and tab.value("New wardrobes to build") == "30"
  expect listed(tab, :previous).is_empty()
  tab.click("Cut list")
  expect tab.texts(css("h1")) == ["60 pieces still to cut"]
  tab.click("Parts lists")
  load(tab, "old", old_door)
  expect listed(tab, :revised) == ["DR Door"] and tab.value("Pieces cut of DR Door") == "0"
}

test "the load dialog warns just while the sample shows, whose overrides go and settings stay" {
  set_time_limit(120s)
  tab = open_tab("/")
  tab.click("24 × DR Door → DR Door")
  tab.click("Lock")
  tab.click("Parts lists")
  tab.type(gap, "7.25")
  tab.click(flipping)
  can_flip = tab.is_checked(flipping)
  for (design, row, is_sample) in [("new", new_door, true), ("old", old_door, false)] {
    expect tab.is_visible("Start your own job") == is_sample
    tab.click("Load the {design} list")
    expect tab.has_text(css("dialog"), "The sample will go") == is_sample
    tab.click("Cancel")
    load(tab, design, row)
  }

  expect tab.value(gap) == "7.25" and tab.is_checked(flipping) == can_flip
  tab.type("Pieces cut of DR Door", "1")
  tab.click("Plan")
  expect tab.is_visible("Lock") and not tab.is_visible("Release all")
}

test "a hole in a column of its own is refused, where a note loads" {
  set_time_limit(120s)
  (side, cup) = ("S,Side,1,Oak,700,400,18,lengthwise,,100 50 5 A 12", "200 50 35 B 13")
  tab = plan_for("{side} | {cup}", side)
  expect tab.is_visible("1 × S Side → Scrap")

  saved = tab.stored(:local, "salvage-job")
  tab.click("Parts lists")
  tab.click("Load the old list")
  for heading in ["holes face B", ""] {
    tab.type("Or paste from a spreadsheet", "{heading},{headings}{cup},{side}")
    tab.click("Load pasted list")
    expect tab.texts(css(".problems p")) == [
      "Line 2: “{cup}” looks like a hole, in a column that isn't read. Put a part's holes in one cell, or remove the column if they aren't holes.",
    ]
    expect tab.stored(:local, "salvage-job") == saved
  }

  tab.type("Or paste from a spreadsheet", "holes face B,{headings}700 x 400 x 18,{side}")
  tab.click("Load pasted list")
  tab.click("Plan")
  expect tab.texts(css(".stack-row")) == ["1 S Side Use as is"]
}

test "only the first six mistakes are shown, and two files at once are refused" {
  tab = open_tab("/")
  tab.click("Parts lists")
  load(tab, "old", "ABCDEFGH".bytes.map(code => "{Char(code)},,1,Oak,600,400,18,,,\n").join(""))
  no_grain = "The part needs a grain: lengthwise or crosswise. Write “any” for board with no grain."
  expect tab.texts(css(".problems strong")) == ["Nothing was loaded."]
  expect tab.texts(css(".problems p"))
    == List.filled_by(6, i => "Line {i + 2}: {no_grain}") + ["And 2 more."]

  for name in ["one.csv", "two.csv"] { tab.add_file(name, "text/csv", (headings + old_door).bytes) }

  tab.drop_files(css(".drop"), ["one.csv", "two.csv"])
  expect tab.texts(css(".problems > *")) == ["Nothing was loaded.", "Choose one file at a time."]
  tab.click("Cancel")
  expect tab.is_disabled("Undo")
}

test "with just an old list, the plan asks for the new one, and there's an example of that" {
  tab = open_tab("/")
  tab.click("Start your own job")
  load(tab, "old", old_door)
  tab.click("Plan")
  expect tab.is_visible("Load the new design's parts list.")

  tab.click("Go to the parts lists")
  tab.click("Load the new list")
  tab.click("Download an example")
  expect tab.downloads().map(file => file.name) == ["example-parts.csv"]
  example = tab.downloads()[0].text()
  expect example.lines()[0].ends_with(headings.trim())
  expect read_parts(example).size == 11 and read_parts(example) == read_parts(sample.new_list)
}
