test "the grain's lines run the way that the grain does" {
  strip = Area { x: 0.0, y: 0.0, width: 100.0, height: 10.0 }
  expect grain_path(strip, :lengthwise) == "M2.0 5.0C34.0 8.0 66.0 2.0 98.0 5.0"

  upright = Area { ..strip, width: 10.0, height: 100.0 }
  expect grain_path(upright, :crosswise) == "M5.0 2.0C8.0 34.0 2.0 66.0 5.0 98.0"
}
