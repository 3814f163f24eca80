import test_tabs { BrowserTab, css, open_tab }
import ../testing/page { open_with_one_part_each, overrides }

with test_tabs

fn open_form(tab: BrowserTab, button: Str) {
  tab.click("Parts lists")
  tab.click(button)
}

test "a part that's added by hand gives the scrapped drawer fronts a use" {
  tab = open_with_one_part_each()
  open_form(tab, "Add a part to the new list")
  for (field, text) in [
    ("Code", "TF"), ("Name", "Tray"), ("Material", "oak"), ("Length in mm", "180"),
    ("Width in mm", "450"), ("Thickness in mm", "18"),
  ] {
    tab.type(field, text)
  }

  tab.click("W1, left end")
  tab.click("Add a hole")
  expect tab.is_focused("Hole 1 x")
  for (field, text) in [("x", "90"), ("y", "415"), ("diameter", "5")] {
    tab.type("Hole 1 {field}", text)
  }

  expect tab.count(css("dialog .hole")) == 1 and tab.count(css("dialog .edge")) == 1
  tab.type("Grain", "lengthwise")
  tab.click("Save")
  tab.click("Plan")
  expect tab.texts(css(".stack-row")).has("8 TF Tray Rework: 1 cut New role")
}

test "a new part isn't saved while its code, a size or its grain is left untouched" {
  set_time_limit(120s)
  entries = [
    ("Code", "TF", "code"), ("Length in mm", "180", "length"), ("Width in mm", "450", "width"),
    ("Thickness in mm", "18", "thickness"), ("Grain", "any", "grain"),
  ]
  tab = open_tab("/")
  for (skipped, _, word) in entries {
    open_form(tab, "Add a part to the new list")
    for (field, text, _) in entries {
      if field != skipped { tab.type(field, text) }
    }

    tab.click("Save")
    expect tab.is_disabled("Undo")
    expect tab.has_text(css("dialog .alert"), word)
    tab.click("Cancel")
  }
}

test "a half-filled hole or a code that's taken stops the save, and Cancel forgets both" {
  tab = open_tab("/")
  open_form(tab, "Edit old HS Hat shelf")
  tab.type("Code", "DR")
  tab.click("Add a hole")
  tab.click("Save")
  expect tab.is_visible("Hole 1: To be on the panel, x has to be from 0 to 962.")
  tab.click("Remove hole 1")
  tab.click("Save")
  expect tab.is_visible("Another part already has the code DR.")
  tab.click("Cancel")
  expect tab.is_disabled("Undo")
  tab.click("Edit old HS Hat shelf")
  expect tab.value("Code") == "HS"
}

test "a hinge cup that's typed too deep stops the save" {
  set_time_limit(120s)
  tab = open_tab("/")
  open_form(tab, "Edit new DR Door")
  for depth in ["130", "20.01"] {
    tab.type("Hole 2 depth", depth)
    tab.click("Save")
    expect tab.texts(css("dialog .alert"))
      == ["Hole 2: In a face, the depth can be at most 20, which is 2 more than the thickness."]
  }

  tab.type("Hole 2 depth", "20")
  tab.click("Save")
  tab.click("Edit new DR Door")
  expect tab.value("Hole 2 drilled in") == "through"
}

test "a part that gets a new code keeps its count and its overrides" {
  tab = open_tab("/")
  tab.click("Lock")
  for (design, code) in [("old", "S1"), ("new", "S2")] {
    open_form(tab, "Edit {design} SL Left side")
    tab.type("Code", code)
    tab.click("Save")
  }

  expect tab.value("Pieces cut of S1 Left side") == "14"
  tab.click("Plan")
  expect overrides(tab) == ["Make 12 × S2 Left side from S1 Left side"]
}

test "a locked pairing is dropped from the plan once one of its holes isn't wanted" {
  tab = open_tab("/")
  tab.click("Lock")
  open_form(tab, "Edit new SL Left side")
  tab.click("Remove hole 5")
  expect tab.value("Hole 5 y") == "543"
  tab.click("Save")
  tab.click("Plan")
  expect tab.texts(css(".unmet"))
    == ["Make 12 × SL Left side from SL Left side (not followed: an unwanted hole would remain)"]
  expect not tab.is_visible("12 × SL Left side → SL Left side")
}

test "a part that's removed takes its pieces with it, until Undo" {
  tab = open_tab("/")
  open_form(tab, "Edit old BK Back")
  tab.click("Remove part")
  tab.click("Plan")
  expect tab.is_visible("117 of 125 pieces saved")
  tab.click("Undo")
  expect tab.is_visible("117 of 129 pieces saved")
}

test "the grain, the edges and a blind hole are saved as they were entered, and shown again" {
  tab = open_tab("/")
  open_form(tab, "Edit old HS Hat shelf")
  tab.click("L1, near edge")
  tab.click("W2, right end")
  tab.click("Add a hole")
  entries = [
    ("In one wardrobe", "3"), ("Grain", "crosswise"), ("Hole 1 x", "100"), ("Hole 1 y", "37"),
    ("Hole 1 diameter", "5"), ("Hole 1 drilled in", "b"), ("Hole 1 depth", "8"),
  ]
  for (field, text) in entries { tab.type(field, text) }

  tab.click("Save")
  tab.reload()
  tab.click("Parts lists")
  tab.click("Download the old list")
  expect tab.downloads()[0]
    .text()
    .contains("\nHS,Hat shelf,3,Oak,962,540,18,crosswise,W2,100 37 5 B 8\r\n")
  tab.click("Edit old HS Hat shelf")
  for (field, text) in entries { expect tab.value(field) == text }
}

test "a form that was left open doesn't erase a hole that another tab has added" {
  (first, second) = (open_tab("/"), open_tab("/"))
  for tab in [first, second] { open_form(tab, "Edit old HS Hat shelf") }

  second.click("Add a hole")
  for (field, text) in [("x", "400"), ("y", "200"), ("diameter", "5")] {
    second.type("Hole 1 {field}", text)
  }

  second.click("Save")
  first.type("Name", "Top shelf")
  first.click("Save")
  second.click("Download the old list")
  expect second.downloads()[0].text().contains(",962,540,18,lengthwise,L1,400 200 5\r\n")
  expect first.has_text(css("dialog .alert"), "another tab") and first.value("Name") == "Top shelf"
}

test "Escape doesn't throw away a part that's half typed" {
  tab = open_tab("/")
  open_form(tab, "Add a part to the old list")
  tab.click("Add a hole")
  tab.type("Hole 1 x", "400")
  tab.press("escape")
  expect tab.count(css(".part-form")) == 1
}
