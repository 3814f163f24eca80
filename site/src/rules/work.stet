// What has to be done to an old piece to make a new part of it.
import ./fit { Placement, Shop, after_trim, is_sound, on_part, overhang }
import ./panel { Edge, Hole, Mm, Panel }
import ./solid { Point, inset, is_drilled_out }

// `amount` includes what the blade takes.
pub data Cut { edge: Edge, amount: Mm }

// An old hole that has to be made wider or deeper.
pub data DrillOut { from: Hole, to: Hole }

// Edges and holes are named and measured as the new part's are.
pub data Work {
  cuts: List<Cut>,
  to_finish: List<Edge>,
  // Each hole that's missing or too small, whether it's drilled afresh or drilled out.
  to_drill: List<Hole>,
  drill_outs: List<DrillOut> = [],
  // The old finish that's left after the cuts, whether or not the new part needs it.
  still_finished: List<Edge>,
}

pub fn work_for(piece: Panel, part: Panel, at: Placement) -> Work {
  spec old_holes =
    at.pose.lay(piece).holes.map(hole => after_trim(hole, at.pose.lay(piece), part, at))

  // The cuts leave exactly the part's length and width.
  claim at.pose.lay(piece).length.units
      - result.cuts.sum(cut => if cut.edge is :w1 | :w2 { cut.amount.units } else { 0 })
    == part.length.units
  claim at.pose.lay(piece).width.units
      - result.cuts.sum(cut => if cut.edge is :l1 | :l2 { cut.amount.units } else { 0 })
    == part.width.units

  // They leave the very place that was checked for holes, and no edge is cut twice.
  claim result.cuts.sum(cut => if cut.edge == :w1 { cut.amount.units } else { 0 }) == at.x.units
  claim result.cuts.sum(cut => if cut.edge == :l1 { cut.amount.units } else { 0 }) == at.y.units
  claim every edge: Edge { result.cuts.count(cut => cut.edge == edge) <= 1 }

  // Each hole that the part needs is either there already or drilled, and nothing else is drilled.
  claim every hole in part.holes { old_holes.has(hole) != result.to_drill.has(hole) }
  claim every hole in result.to_drill { part.holes.has(hole) }

  // What's drilled out is an old hole that isn't right yet, and it becomes a hole that's missing.
  claim every it in result.drill_outs {
    old_holes.has(it.from)
      and not part.holes.has(it.from)
      and result.to_drill.has(it.to)
      and it.from.can_become(it.to)
  }

  // Each such old hole is drilled out just once, and the piece is then rework.
  claim lists_each_once(result.drill_outs, old_holes, part, result.to_drill)
  claim result.drill_outs.is_empty() or result.is_needed()

  // An edge that needs a finish gets one, unless it has one and the saw doesn't touch it.
  claim every edge in part.finished {
    result.to_finish.has(edge)
      or (at.pose.lay(piece).finished.has(edge)
        and overhang(at.pose.lay(piece), part, at, edge) == 0)
  }

  // The same by the cuts that are listed, and no other edge is finished.
  claim every edge: Edge {
    result.still_finished.has(edge)
      == (at.pose.lay(piece).finished.has(edge) and every cut in result.cuts { cut.edge != edge })
  }

  claim every edge: Edge {
    result.to_finish.has(edge) == (part.finished.has(edge) and not result.still_finished.has(edge))
  }

  laid = at.pose.lay(piece)
  holes = laid.holes.map(hole => after_trim(hole, laid, part, at))
  still_finished = laid.finished.filter(edge => overhang(laid, part, at, edge) == 0)
  to_drill = part.holes.filter(hole => not holes.has(hole))
  Work {
    cuts: Edge.all
      .map(edge => Cut { edge, amount: overhang(laid, part, at, edge) })
      .filter(cut => cut.amount != 0),
    to_finish: part.finished.filter(edge => not still_finished.has(edge)),
    to_drill,
    drill_outs: drill_outs_of(holes, part, to_drill),
    still_finished,
  }
}

// New holes may share a center, as in a counterbore, but an old hole becomes just one of them.
fn drill_outs_of(holes: [Hole], part: Panel, to_drill: [Hole]) -> List<DrillOut> {
  claim lists_each_once(result, holes, part, to_drill)

  var found = List<DrillOut>()
  for i, hole in holes {
    invariant lists_each_once(found, holes[..i], part, to_drill)

    if not to_drill.any(wanted => hole.can_become(wanted)) or part.holes.has(hole) { continue }
    to = to_drill.filter(wanted => hole.can_become(wanted)).min_by(wanted => wanted.diameter)
      else panic("there's one that it can become")
    found.push(DrillOut { from: hole, to })
  }

  found
}

spec fn lists_each_once(
  drill_outs: [DrillOut],
  holes: [Hole],
  part: Panel,
  to_drill: [Hole],
) -> Bool {
  every hole: Hole {
    if not part.holes.has(hole) and any wanted in to_drill { hole.can_become(wanted) } {
      drill_outs.count(it => it.from == hole) == holes.count(it => it == hole)
    }
  }
}

// The old holes that are drilled out to this one. There are none if it's kept, or drilled afresh.
pub fn Work.drilled_out_to(self, hole: Hole) -> List<Hole> {
  @drill_outs.filter(it => it.to == hole).map(it => it.from)
}

pub fn Work.is_needed(self) -> Bool {
  claim result == not (@cuts.is_empty() and @to_finish.is_empty() and @to_drill.is_empty())

  @effort() > 0
}

pub const cut_effort = 10
pub const edge_effort = 12

// A rough score, which only serves to choose between ways of salvaging. Setting up the drill counts
// for much more than one more hole does.
pub fn Work.effort(self) -> Int {
  drilling = if @to_drill.is_empty() { 0 } else { 10 + @to_drill.size }
  cut_effort * @cuts.size + edge_effort * @to_finish.size + drilling
}

pub proof fn every_cut_takes_something_off(piece: Panel, part: Panel, at: Placement, shop: Shop) {
  require is_sound(piece, part, at, shop)
  claim every cut in work_for(piece, part, at).cuts { cut.amount > 0 }
}

// A piece that needs no work gets no ticket and goes straight to assembly, so it has to be right.
pub proof fn only_a_ready_piece_is_used_as_is(piece: Panel, part: Panel, at: Placement) {
  require not work_for(piece, part, at).is_needed()

  spec laid = at.pose.lay(piece)
  claim laid.length == part.length and laid.width == part.width
  claim every hole in part.holes { laid.holes.has(hole) }
  claim every edge in part.finished { laid.finished.has(edge) }
}

// Once the work is done, the board that's gone from inside the part is just what its list says. So
// no old hole is left too wide, too deep or too small, whether or not the piece gets a ticket.
pub proof fn the_work_leaves_just_the_listed_holes(
  piece: Panel,
  part: Panel,
  at: Placement,
  shop: Shop,
  point: Point,
) {
  require is_sound(piece, part, at, shop)
  require every edge: Edge { inset(on_part(point, piece, at), edge, part) > 0 }

  spec there = on_part(point, piece, at)
  spec was_gone = any hole in piece.holes { is_drilled_out(point, hole, piece) }
  spec is_drilled = any hole in work_for(piece, part, at).to_drill {
    is_drilled_out(there, hole, part)
  }

  spec is_listed = any hole in part.holes { is_drilled_out(there, hole, part) }
  claim if was_gone or is_drilled { is_listed }
  claim if is_listed { was_gone or is_drilled }
}
