// The search for a good plan in which a piece may make several parts.
import ./blank { Blank, in_code_order }
import ./following { Followed }
import ./groups { Group }
import ./job { Job }
import ./overrides { Overrides }
import ./packing { layout_of }
import ./plan { Lot }
import ./sharing { Proposal, Supply }

// A good use of the free pieces and of the moved ones' offcuts. The best mix usually does better
// than `matched` does with its offcuts used up, but only that is sure to save as much as `matched`.
// The moved pieces' groups are added to `followed`, once it's known what they make.
pub fn shared_lots(
  matched: [Lot],
  free: [Size],
  unmet: [Size],
  edit followed: Followed,
  overrides: Overrides,
  job: Job,
  blanks: [Blank],
) -> List<Lot> {
  order = in_code_order(job.old_parts())
  var supplies = order.map(from => {
    barred = in_code_order(job.new_parts).filter(to => {
      overrides.rules_out(job.stock[from].part.code, job.new_parts[to].code, can_make_several: true)
    })

    Supply { from, count: free[from], barred }
  })

  supplies.extend(followed.moved)
  var one_each = Proposal(blanks, job.new_parts, supplies, unmet)
  var mixed = copy one_each
  by_part = matched.sorted_by(lot => job.new_parts[lot.layout.parts[0].to].code[..])
  for supply, from in order {
    for lot in by_part {
      if lot.from == from {
        _ = one_each.cut(supply, [blanks[from].by_itself(lot.layout.parts[0].to)], lot.count)
      }
    }
  }

  one_each.use_up(copy followed.settled)
  mixed.cut_by_best_mix()
  mixed.use_up(copy followed.settled)
  var lots = List<Lot>()
  best = if mixed.score() < one_each.score() { mixed } else { one_each }
  for allotment in best.allotments {
    Supply { from, first, .. } = supplies[allotment.supply]
    lot = Lot { from, count: allotment.count, layout: layout_of(allotment.spots, blanks[from]) }
    if first is some(to) {
      followed.groups.push(Group { ..Group.of(lot, job), moved_to: job.new_parts[to].code })
    }

    lots.push(lot)
  }

  lots
}
