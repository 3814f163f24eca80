import ./panel { Length, Panel }
import ./part { Part }
import ./pose { Pose }

const in_the_corner = Placement { pose: Pose {}, x: 0, y: 0 }

fn batch(length: Length, count: Size) -> Batch {
  panel = Panel { length, width: 400, thickness: 18 }
  Batch { part: Part { code: "P", name: "Panel", quantity: 1, panel }, count }
}

test "a lot is cut down to what's left and what's needed" {
  var plan = Plan([batch(800, 5)], [batch(600, 3), batch(500, 9)], Shop {})
  expect plan.salvage(Lot { from: 0, to: 0, count: 4, at: in_the_corner }) == 3
  expect plan.salvage(Lot { from: 0, to: 1, count: 4, at: in_the_corner }) == 2
  expect plan.salvage(Lot { from: 0, to: 1, count: 4, at: in_the_corner }) == 0
  expect plan.lots.size == 2 and plan.scrapped == [0] and plan.to_cut == [0, 7]
}

test "a lot for a larger part is turned down" {
  var plan = Plan([batch(800, 5)], [batch(801, 3)], Shop {})
  expect plan.salvage(Lot { from: 0, to: 0, count: 1, at: in_the_corner }) == 0
  expect plan.lots.is_empty() and plan.scrapped == [5]
}
