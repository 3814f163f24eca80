import test_tabs { BrowserTab, css }
import ./testing/page { flipping, gap, mark, open_saved, overrides, several, stacks, still_to_cut }

with test_tabs

// As the first release saved it. It has a hole of Ø250 in a panel that's 200 wide, and one of Ø80
// in an edge of 18.
const first_release_job: List<Text> = [
  `{"job":{"title":"Order 7","stock":[{"part":{"code":"A","name":"Top","quantity":1,"panel":{`,
  `"length":1000.00,"width":400.00,"thickness":18.00,"material":"Oak","grain":"lengthwise",`,
  `"finished":[],"holes":[{"x":100.00,"y":37.00,"diameter":5.00,"bore":{"face_a":12.00}}]}},`,
  `"count":3},{"part":{"code":"C","name":"Back","quantity":1,"panel":{"length":300.00,`,
  `"width":200.00,"thickness":3.00,"material":"HDF","grain":"any","finished":[],"holes":[{`,
  `"x":150.00,"y":100.00,"diameter":250.00,"bore":"through"}]}},"count":3}],"new_parts":[{`,
  `"code":"B","name":"Side","quantity":2,"panel":{"length":900.00,"width":400.00,`,
  `"thickness":18.00,"material":"Oak","grain":"lengthwise","finished":[],"holes":[{"x":0.00,`,
  `"y":50.00,"diameter":80.00,"bore":{"edge":["w1",30.00]}},{"x":100.00,"y":363.00,`,
  `"diameter":5.00,"bore":{"face_b":12.00}}]}}],"wardrobes":1,"shop":{"can_flip":true,`,
  `"clearance":4.50},"overrides":{"all":[{"piece":"A","part":"B","count":2}]}}}`,
]

test "a job from the first release opens whole, with its settings and its plan" {
  set_time_limit(120s)
  tab = open_saved(first_release_job.join(""))
  expect overrides(tab) == ["Make 2 × B Side from A Top"]
  expect tab.texts(css(".plan-mark")) == ["Plan mark 7487-0732"]
  tab.click("Tickets")
  expect tab.texts(css("tbody tr:has(td + td)")) == [
    "A Top 1000 × 400 × 18 2 Ticket 1 B Side",
    "A Top 1000 × 400 × 18 1 Scrap",
    "C Back 300 × 200 × 3 3 Scrap",
  ]
  expect tab.texts(css("main ol li")) == [
    "Lay it as drawn, with its old face B up and its old edge L2 nearest you. They're now face A and edge L1.",
    "Cut 100 mm off the right end (W2), leaving 900.",
    "Drill Ø80 × 30 deep in edge W1 at (0, 50).",
    "Relabel it B Side.",
  ]

  tab.click("Parts lists")
  expect tab.value("Job") == "Order 7" and tab.is_checked(flipping)
  expect tab.value(gap).to_float() == 4.5
  expect not tab.is_checked(several)
}

test "a saved part with an impossible hole can't be saved again until the hole is put right" {
  set_time_limit(120s)
  tab = open_saved(first_release_job.join(""))
  tab.click("Parts lists")
  tab.click("Edit new B Side")
  expect tab.value("Hole 1 diameter") == "80"
  tab.click("Save")
  expect tab.texts(css("dialog .alert"))
    == ["Hole 1: In an edge, the diameter has to be less than 18, which is the thickness."]
  tab.type("Hole 1 diameter", "8")
  tab.click("Save")
  tab.reload()
  tab.click("Tickets")
  expect tab.texts(css("main ol li")).has("Drill Ø8 × 30 deep in edge W1 at (0, 50).")
}

test "a job from the first release has a hole drilled out" {
  set_time_limit(120s)
  saved = first_release_job.join("").replace(`{"face_b":12.00}`, `{"face_b":13.00}`)
  tab = open_saved(saved)
  tab.click("Tickets")
  expect tab.texts(css("main ol li"))
    .has("Drill out from Ø5 × 12 deep in face B (underneath) to Ø5 × 13 deep at (100, 363).")
}

fn saved_part(code: Str, quantity: Int, length: Int) -> Text {
  `{"code":"CODE","name":"","quantity":QUANTITY,"panel":{"length":LENGTH.00,"width":500.00,"thickness":18.00,"material":"Oak","grain":"lengthwise","finished":[],"holes":[]}}`
    .replace("CODE", code)
    .replace("QUANTITY", "{quantity}")
    .replace("LENGTH", "{length}")
}

const saved_lock = `{"piece":"S","part":"A","count":1,"kind":"locked","cuts":2,"shares":[`
  + `{"part":"A","at":{"pose":{"turn":"straight","is_flipped":false},"x":0.00,"y":0.00}},`
  + `{"part":"B","at":{"pose":{"turn":"straight","is_flipped":false},"x":1304.00,"y":0.00}}],`

// One of two pieces was moved from C to B, and then locked as A + B, before a lock named its moves.
fn open_job_with_a_locked_move(a_length: Int, can_make_several: Bool) -> BrowserTab {
  parts = [saved_part("A", 2, a_length), saved_part("B", 2, 600), saved_part("C", 1, 1990)]
  pieces: List<Text> = [
    `{"job":{"stock":[{"count":2,"part":`,
    saved_part("S", 1, 2000),
    `}],"new_parts":[`,
    parts.join(","),
    `],"shop":{"can_flip":false,"can_make_several":`,
    "{can_make_several}",
    `},"overrides":{"all":[`,
    saved_lock,
    `"is_binding":false,"from_moves":1},`,
    `{"piece":"S","part":"B","count":1,"kind":"moved"},{"piece":"S","part":"C","count":0},`,
    saved_lock,
    `"is_binding":true,"from_moves":0}]}}}`,
  ]

  open_saved(pieces.join(""))
}

test "a job that was saved with a locked move has the mark that it had, even if the lock can't hold" {
  set_time_limit(120s)
  (a_length, can_make_several, was) =
    each((1300, true, "6236-8420"), (1500, true, "4520-9909"), (1500, false, "4520-9909"))
  tab = open_job_with_a_locked_move(a_length, can_make_several)
  expect tab.texts(css(".plan-mark b")) == [was]
}

test "a move that was saved under a lock outlasts it" {
  set_time_limit(120s)
  tab = open_job_with_a_locked_move(1300, true)
  tab.click("Strike off A")
  tab.click("Release: Strike A off every S")
  tab.click("Unlock")
  expect overrides(tab) == ["Make 1 × B from S, and use the offcuts", "Make no C from S"]
}

// Of 3 pieces, the one that made C was moved to A, and then one that made A + B to the scrap.
const move_under_a_lock: Str = embed "saved_jobs/move_under_a_lock.json"

test "a job that was saved with a move under a lock has its plan, and Unlock leaves the move" {
  set_time_limit(120s)
  tab = open_saved(move_under_a_lock)
  shown: List<Text> = ["1 A + B from each", "1 A", "1 Scrap"]
  listed: List<Text> = [
    "Scrap 1 × P",
    "Make A + B from 1 × P",
    "Make 1 × A from P",
    "Make 1 × A from P, and use the offcuts",
    "Make no C from P",
  ]
  expect stacks(tab) == shown and mark(tab) == "6831-0865" and overrides(tab) == listed

  tab.click("1 × P → A")
  tab.click("Unlock")
  expect overrides(tab) == listed.filter(it => it != "Make 1 × A from P")
  expect stacks(tab) == shown and mark(tab) == "6831-0865"
  expect still_to_cut(tab) == ["1 A", "1 B", "1 C"]
}

test "a job is saved in the very text that the last release wrote, so that release can read it" {
  expect read_saved(move_under_a_lock).map(saved => json.encode(saved)) == move_under_a_lock
}
