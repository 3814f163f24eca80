// Why each piece is in its stack. A stack's parts don't tell: one piece may have been moved to one
// of them, while its twin is locked to more parts than it can now make.
import ./job { Job }
import ./overrides { Lock, OverrideId, Overrides }
import ./plan { Lot, Plan }

// `count` pieces of the stack of `piece` that makes `codes`, which all follow the same overrides.
pub data Group {
  piece: Text,
  codes: List<Text>,
  count: Size,
  lock: OverrideId? = none,
  moved_to: Text? = none,
}

pub fn Group.of(lot: Lot, job: Job) -> Group {
  codes = lot.layout.parts.map(placed => job.new_parts[placed.to].code).sorted()
  Group { piece: job.stock[lot.from].part.code, codes, count: lot.count }
}

pub fn Group.is_in(self, piece: Str, codes: [Text]) -> Bool { @piece == piece and @codes == codes }

pub fn Group.copies_of(self, part: Str) -> Size { @codes.count(code => code == part) }

pub fn count_in(groups: [Group], piece: Str, codes: [Text]) -> Size {
  groups.sum(group => if group.is_in(piece, codes) { group.count } else { 0 })
}

// Every piece of the plan, given the groups that the planner made for a lock or a move.
pub fn all_groups(held: [Group], overrides: Overrides, plan: Plan, job: Job) -> List<Group> {
  var groups = plan.lots.map(lot => Group.of(lot, job))
  for from, count in plan.scrapped {
    if count > 0 {
      groups.push(Group { piece: job.stock[from].part.code, codes: [], count })
    }
  }

  for known in held {
    _ = change_some(
      edit groups,
      known.count,
      group => group.is_in(known.piece, known.codes)
        and group.lock is none
        and group.moved_to is none,
      group => group = Group { ..known, count: group.count },
    )
  }

  for override in overrides.all {
    if override is :lock(lock) { mark_moves(edit groups, lock) }
  }

  groups
}

// A lock's moves go to pieces that make those parts. If it has lost a part, they go to any others.
fn mark_moves(edit groups: List<Group>, lock: Lock) {
  var moves = copy lock.moves
  for must_make in [true, false] {
    for edit moved in moves {
      moved.count -= change_some(
        edit groups,
        moved.count,
        it => it.lock == lock.id()
          and it.moved_to is none
          and (it.codes.has(moved.part) or not must_make),
        it => it.moved_to = moved.part,
      )
    }
  }
}

// Makes a change to `count` pieces of the first groups that are chosen, or as many as they have.
// Returns how many that was.
pub fn change_some(
  edit groups: List<Group>,
  count: Size,
  is_chosen: fn(Group) -> Bool,
  change: fn(edit Group),
) -> Size {
  var left = count
  for group in replace(edit groups, []) {
    taken = if is_chosen(group) { min(left, group.count) } else { 0 }
    left -= taken
    if taken > 0 {
      var changed = Group { ..group, count: taken }
      change(edit changed)
      groups.push(changed)
    }

    if taken < group.count { groups.push(Group { ..group, count: group.count - taken }) }
  }

  count - left
}
