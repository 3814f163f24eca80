import ./panel { Length }

fn line(material: Str, thickness: Length, to_cut: Size) -> CutLine {
  panel = Panel { length: 100, width: 10, thickness, material }
  CutLine { part: Part { code: "P", name: "", quantity: 1, panel }, needed: 9, to_cut }
}

test "parts share a board only if both their material and their thickness match" {
  lines = [line("Oak", 18, 1), line("Oak", 16, 2), line("Ash", 18, 3), line("oak", 18, 4)]
  expect boards_for(lines).map(board => board.area) == [5000, 2000, 3000]
}
