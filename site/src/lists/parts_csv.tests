import ../rules/panel { Hole, Panel }
import ./sample

const headings = "code,name,quantity,material,length,width,thickness,grain,edges,holes\n"

fn problems_in(text: Str) -> List<Text> {
  _ = read_parts(text) catch bad { return bad.problems }
  []
}

test "a list is read with any separator, and its headings in any order and case" {
  list = """
    Name;CODE;Qty;Material;Width;Length;Thickness;Grain;Finished edges;Holes;Note
    Door;DR;2;Oak;400;700;18.5;W;w1 L1;100 22 35 b 13 | 700 50 8 W2 30 | 9 8 5;rush
    ;;;;;;;;;;
    """
  panel = Panel {
    length: 700,
    width: 400,
    thickness: 18.5,
    material: "Oak",
    grain: :crosswise,
    finished: [:l1, :w1],
    holes: [
      Hole { x: 100, y: 22, diameter: 35, bore: :face_b(13) },
      Hole { x: 700, y: 50, diameter: 8, bore: :edge(:w2, 30) },
      Hole { x: 9, y: 8, diameter: 5 },
    ],
  }

  expect read_parts("\u{feff}" + list.replace(";", each(";", ",", "\t")))
    == [Part { code: "DR", name: "Door", quantity: 2, panel }]
}

test "a list that's written reads back the same" {
  var parts = read_parts(each(sample.old_list, sample.new_list))
  parts[0].name = `=Side, "left"`
  expect read_parts(write_parts(parts)) == parts
}

test "every line's mistake is reported" {
  rows = """
    A,,1,,600,400,18,diagonal,,
    B,,1,,600,400,18,,top,
    C,,1,,600,400,18,,,37 37
    D,,1,,600,400,18,,,
    D,,1,,600,400,18,,,
    """
  expect problems_in(headings + rows) == [
    "Line 2: The grain has to be lengthwise, crosswise or any, not “diagonal”.",
    "Line 3: An edge has to be L1, L2, W1 or W2, not “top”.",
    "Line 4: “37 37” isn't a hole such as “100 22 5” or “100 22 35 B 13”.",
    "Line 6: The code D is used twice.",
  ]
}

test "a list with a missing column, a short line or no parts is refused" {
  expect problems_in(headings.replace("holes", "drilling"))
    == ["The first line lacks these headings: holes."]
  expect problems_in(headings + "A,,1,,600,400,18")[0].starts_with("Line 2: ")
  expect problems_in(headings) == ["There are no parts under the headings."]
  expect problems_in("").size == 1
}

test "no text makes the reader panic" (text: Text) {
  _ = problems_in(text)
  _ = problems_in("{headings}A,,1,,600,400,18,,,{text}")
}
