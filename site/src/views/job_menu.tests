import test_tabs { css, open_tab, role }
import ../testing/page { flipping, gap, load, open_with_one_part_each }

with test_tabs

test "a look at the sample doesn't turn flipping back on" {
  tab = open_tab("/")
  tab.click("Start your own job")
  for _ in 0..2 { tab.click(flipping) }

  tab.click("Job menu")
  tab.click("Open the sample")
  tab.click("Start your own job")
  expect not tab.is_checked(flipping)
}

test "everything in the job menu keeps the settings, and asks only if there's other work to lose" {
  set_time_limit(120s)
  (has_title, is_sample) = (each(false, true), each(false, true))
  menu = open_tab("/")
  menu.click("Job menu")
  items = menu.texts(role(:menuitem))
  expect items.size >= 2
  for item in items {
    tab = open_tab("/", browser: item)
    tab.click(if is_sample { "Parts lists" } else { "Start your own job" })
    if has_title { tab.type("Job", "Birch") }
    tab.type(gap, "7.25")
    tab.click(flipping)
    tab.click("Job menu")
    tab.click(item)
    expect tab.is_visible("Replace") == has_title
    if has_title { tab.click("Replace") }
    tab.reload()
    tab.click("Parts lists")
    expect tab.value("Job") != "Birch"
    expect tab.value(gap) == "7.25" and tab.is_checked(flipping)
  }
}

test "flipping starts out off, for the sample too, and stays on once it's turned on" {
  set_time_limit(120s)
  tab = open_with_one_part_each()
  expect tab.is_visible("117 of 129 pieces saved")
    and tab.is_visible("2 × SL Left side → DV Divider")
  tab.click("Parts lists")
  expect not tab.is_checked(flipping)
  tab.click(flipping)
  tab.reload()
  expect tab.is_visible("2 × SL Left side → SR Right side")
  tab.click("Parts lists")
  expect tab.is_checked(flipping)
  tab.click("Job menu")
  tab.click("New job")
  expect tab.value("Job") == "" and tab.is_checked(flipping)
}

test "however a job is begun, no piece is flipped until someone allows it" {
  set_time_limit(120s)
  (saved, start) = (each("", "damaged"), each("", "New job", "Open the sample"))
  tab = open_tab("/")
  if not saved.is_empty() {
    tab.store(:local, "salvage-job", saved, is_heard: false)
    tab.reload()
  }

  if not start.is_empty() {
    tab.click("Job menu")
    tab.click(start)
  }

  // Only a flip makes this part of this piece.
  tab.click("Parts lists")
  for (design, face) in [("old", "A"), ("new", "B")] {
    load(tab, design, "P,,1,,900,400,18,l,,50 200 5 {face} 9")
  }

  tab.type("Pieces cut of P", "1")
  for verdict in ["0 of 1 piece saved", "1 of 1 piece saved"] {
    tab.click("Plan")
    expect tab.texts(css("h1")) == [verdict]
    tab.click("Parts lists")
    tab.click(flipping)
  }
}
