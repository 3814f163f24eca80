test "a panel is centered in its frame, with its near edge at the bottom" {
  panel = Panel { length: 800, width: 200, thickness: 18 }
  sheet = Sheet(panel, Area { x: 10.0, y: 20.0, width: 400.0, height: 300.0 })
  outline = sheet.outline(panel)
  expect outline == Area { x: 10.0, y: 120.0, width: 400.0, height: 100.0 }
  expect outline.side(:l1) == Line { x1: 10.0, y1: 220.0, x2: 410.0, y2: 220.0 }

  part = sheet.from_corner(100, 40).outline(Panel { ..panel, length: 300, width: 100 })
  expect part == Area { x: 60.0, y: 150.0, width: 150.0, height: 50.0 }
  expect part.side_across(:w2, outline) == Line { x1: 210.0, y1: 120.0, x2: 210.0, y2: 220.0 }
  expect part.side_across(:l2, outline) == Line { x1: 10.0, y1: 150.0, x2: 410.0, y2: 150.0 }
}
