// Follows README.md's first job, with the lists and the answers that it gives.
import test_tabs { css, open_tab }
import ./testing/page { paste_list }

const readme: Str = embed "../../README.md"

// The text of each fenced block in this language.
fn blocks_of(language: Str) -> List<Text> {
  readme.split_text("```{language}\n").list()[1..].map(rest => Text(rest.cut_text("```").0))
}

// Whether README.md has a table with just these rows under its headings.
fn has_table(rows: [List<Text>]) -> Bool {
  readme.contains("-|\n{rows.map(cells => "| {cells.join(" | ")} |\n").join("")}\n")
}

test "README.md's first job runs as it's shown" with test_tabs {
  set_time_limit(120s)
  tab = open_tab("/")
  tab.click("Start your own job")
  paste_list(tab, "old", blocks_of("csv")[0])
  paste_list(tab, "new", blocks_of("csv")[1])
  expect readme.contains("enter 4 for the side, 5 for the shelf and 2 for the back.")
  for (part, count) in [("S Side", 4), ("H Shelf", 5), ("K Back", 2)] {
    tab.type("Pieces cut of {part}", "{count}")
  }

  expect readme.contains(`Set "New wardrobes to build" to 3.`)
  tab.type("New wardrobes to build", "3")

  tab.click("Plan")
  for text in tab.texts(css("h1, .plan-mark")) { expect readme.contains("\"{text}\"") }

  expect has_table(List.filled_by(tab.count(css(".stack-row")), i => {
    tab.click(css(".stacks section:nth-child({i + 1}) .stack-row"))
    tab.texts(css("#detail :is(h2, .fate)"))
  }))

  tab.click("Tickets")
  expect tab.texts(css(".ticket :is(strong, .count)")) == ["Ticket 1 of 1", "4 ×"]
  expect tab.texts(css(".ticket ol li")) == blocks_of("text")[0].lines().map(step => Text(step))

  tab.click("Cut list")
  expect readme.contains("\"{tab.texts(css("h1"))[0]}\"")
  cells = tab.texts(css("tbody tr:has(td + td) td:is(:first-child, :nth-child(n + 7))"))
  expect has_table(cells.chunks(4).map(row => row.map(cell => cell)))
}
