// What still has to be cut from new board.
import unicode
import ./fit { has_material }
import ./outcome { all_stacks, pieces_made }
import ./panel { Panel }
import ./part { Part }
import ./plan { Plan }

pub data CutLine { part: Part, needed: Size, to_cut: Size }

spec fn pieces_to_cut(lines: [CutLine], part: Part) -> Int {
  lines.sum(line => if line.part == part { line.to_cut } else { 0 })
}

// Has a line for each part that the salvage doesn't cover, with those from one board together.
pub fn cut_list(plan: Plan) -> List<CutLine> {
  claim result.sum(line => line.to_cut) == plan.to_cut.sum()
  claim every line in result {
    line.to_cut > 0 and any to in 0..plan.needs.size {
      line.part == plan.needs[to].part
        and line.needed == plan.needs[to].count
        and line.to_cut == plan.to_cut[to]
    }
  }

  claim every to in 0..plan.needs.size {
    if plan.lists_once(to) {
      pieces_to_cut(result, plan.needs[to].part) == plan.to_cut[to]
    }
  }

  var lines = List<CutLine>()
  for to, to_cut in plan.to_cut {
    if to_cut > 0 {
      lines.push(CutLine { part: plan.needs[to].part, needed: plan.needs[to].count, to_cut })
    }
  }

  lines.sort_by(
    line => (0 - line.part.panel.thickness.units, unicode.name_key(line.part.panel.material))
  )
  lines
}

// For each new part, the stacks on the sorting sheet and its line in the cut list add up to what's
// needed.
pub proof fn each_new_part_adds_up(plan: Plan, to: Size) {
  require to < plan.needs.size and plan.lists_once(to)

  spec need = plan.needs[to]
  claim pieces_made(all_stacks(plan), need.part) + pieces_to_cut(cut_list(plan), need.part)
    == need.count
}

// `like` is one of the panels from this board. `area` is in square millimeters, and allows for no
// waste.
pub data Board { like: Panel, pieces: Int, area: i128 }

pub fn boards_for(lines: [CutLine]) -> List<Board> {
  var boards = List<Board>()
  for line in lines {
    panel = line.part.panel
    at = boards.find_where(
      board => board.like.thickness == panel.thickness and has_material(board.like, panel)
    ) else boards.size
    if at == boards.size { boards.push(Board { like: panel, pieces: 0, area: 0 }) }
    boards[at].pieces += line.to_cut
    boards[at].area += i128(line.to_cut) * panel.area()
  }

  boards
}
