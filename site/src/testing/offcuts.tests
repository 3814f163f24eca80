// A slow model of what a stack wastes. It searches each offcut as if it were a piece by itself, and
// uses none of the packing that it checks.
import ../rules/fit { Shop }
import ../rules/outcome { Stack }
import ../rules/panel { Bounds, Hole, Panel }
import ../rules/part { Part }
import ../rules/sawing { bits_after, sawing_for }
import ../rules/search { best_fit }

// Whether this part could be made from any bit of the stack's piece that's thrown away.
pub fn throws_away(stack: Stack, part: Part, shop: Shop) -> Bool {
  if stack.pairings.size == 12 { return false }
  (whole, places) = (stack.piece.panel.outline(), stack.places())
  cuts = if places.size == 1 {
    sawing_for(whole, places, shop.kerf)?.cuts else []
  } else {
    stack.cuts
  }

  bits = bits_after(whole, cuts, shop.kerf) else panic("the cuts can be made")
  bits.filter(bit => not places.has(bit)).any(bit => {
    holes = stack.piece.panel.holes.map(it => on_offcut(it, bit))
    offcut = Panel { ..stack.piece.panel, length: bit.length(), width: bit.width(), holes }
    best_fit(offcut, part.panel, shop) is :possible(_, _)
  })
}

// The random jobs have holes in no edge but W1.
fn on_offcut(hole: Hole, bit: Bounds) -> Hole {
  if hole.bore is :edge(:w1, depth) and bit.left < depth {
    return Hole { ..hole, y: hole.y - bit.near, bore: :edge(:w1, depth - bit.left) }
  }

  Hole { ..hole, x: hole.x - bit.left, y: hole.y - bit.near }
}
