import ./fit { Placement }
import ./layout { Placed }
import ./panel { Length, Panel }
import ./part { Part }
import ./pose { Pose }
import ./sawing { SawCut }

fn in_the_corner(to: Size) -> Layout {
  Layout { parts: [Placed { to, at: Placement { pose: Pose {}, x: 0, y: 0 } }] }
}

fn batch(length: Length, count: Size) -> Batch {
  panel = Panel { length, width: 400, thickness: 18 }
  Batch { part: Part { code: "P", name: "Panel", quantity: 1, panel }, count }
}

test "a lot is cut down to what's left and what's needed" {
  var plan = Plan([batch(800, 5)], [batch(600, 3), batch(500, 9)], Shop {})
  expect plan.salvage(Lot { from: 0, count: 4, layout: in_the_corner(0) }) == 3
  expect plan.salvage(Lot { from: 0, count: 4, layout: in_the_corner(1) }) == 2
  expect plan.salvage(Lot { from: 0, count: 4, layout: in_the_corner(1) }) == 0
  expect plan.lots.size == 2 and plan.scrapped == [0] and plan.to_cut == [0, 7]
}

test "a lot for a larger part is turned down" {
  var plan = Plan([batch(800, 5)], [batch(801, 3)], Shop {})
  expect plan.salvage(Lot { from: 0, count: 1, layout: in_the_corner(0) }) == 0
  expect plan.lots.is_empty() and plan.scrapped == [5]
}

test "a lot that makes two of a part makes none to spare" {
  var plan = Plan([batch(1004, 5)], [batch(500, 7)], Shop { can_make_several: true })
  var layout = in_the_corner(0)
  layout.parts.push(Placed { to: 0, at: Placement { pose: Pose {}, x: 504, y: 0 } })
  layout.cuts.push(SawCut { bit: plan.stock[0].part.panel.outline(), fence: :w1, size: 500 })
  expect plan.salvage(Lot { from: 0, count: 5, layout }) == 3
  expect plan.scrapped == [2] and plan.to_cut == [1]
}
