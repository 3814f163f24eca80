import random
import ../lists/sample { sample_job }
import ../testing/jobs {
  job_of, lock_stack, make_move, outline_of, planned_for, planned_with, stacks_in, survey_of,
}
import ../testing/offcuts { throws_away }
import ../testing/panels { mm }
import ../testing/random_jobs { crowded_job, plain_job, random_move }
import ../testing/rows { boards, sides, three_parts }
import ./cut_list { cut_list }
import ./fit { Shop }
import ./locking { is_locked, unlock }
import ./outcome { all_stacks, pieces_in, pieces_making }
import ./overrides { Override }
import ./part { Part }
import ./survey { Survey }

const one_part_each = Job { ..sample_job, shop: Shop { can_flip: false } }

test "each of a long run of moves does what it says, and undoes none of the others" {
  set_time_limit(120s)
  var job = one_part_each, rng = random.new(3), made = 0
  survey = survey_of(job)
  for _ in 0..150 {
    shown = planned_with(survey, job)
    before = all_stacks(shown.plan)
    stack = before[rng.below(before.size)]
    move = random_move(stack, job, edit rng, most: 20)
    count = move.room(job, shown.groups)
    if count == 0 or move.from == codes_of(move.to) { continue }

    move.apply(edit job, shown)
    made += 1
    after = all_stacks(planned_with(survey, job).plan)
    for (part, change) in [(move.from.first(), 0 - count), (move.to, count)] {
      if part is none { continue }
      expect pieces_in(after, move.piece, codes_of(part))
        == pieces_in(before, move.piece, codes_of(part)) + change
    }

    for override in job.overrides.all {
      planned = pieces_in(after, override.piece(), override.codes())
      expect if override is :scrap(_, _) {
        planned >= override.piece_count()
      } else {
        planned == override.piece_count()
      }
    }
  }

  expect made > 50
}

test "scrapping one more piece scraps just one, though an older override asked for more" {
  var job = one_part_each
  job.overrides.set_scrap("FS", 10)
  job.overrides.set_pairing("FS", "PL", 6)
  before = stacks_in(job)
  _ = make_move(edit job, Move { piece: "FS", from: ["PL"], to: none, count: 1 })
  after = stacks_in(job)
  expect pieces_in(before, "FS", []) == 4 and pieces_in(after, "FS", []) == 5
}

fn after_move(edit job: Job, from: List<Text>, to: Text?, count: Size = 1) -> List<Text> {
  _ = make_move(edit job, Move { piece: "S", from, to, count })
  outline_of(job)
}

test "a side that's scrapped makes nothing, and one that's moved to a top makes two" {
  var job = job_of(sides, three_parts, cut: 3)
  var other = copy job
  expect after_move(edit job, ["A", "B"], none)
    == ["2 S>A+B", "1 S>", "cut 1 A", "cut 1 B", "cut 2 C"]
  expect after_move(edit other, ["A", "B"], "C") == ["2 S>A+B", "1 S>C+C", "cut 1 A", "cut 1 B"]

  // Only one top of the two was her choice, so there's room for another side. Only that side may
  // make the base that its stack has lost.
  expect after_move(edit other, ["A", "B"], "C")
    == ["1 S>A+B", "1 S>B+C", "1 S>C", "cut 2 A", "cut 1 B"]
}

fn two_long_pieces_for(parts: [(Str, Int, Int)]) -> Job {
  job_of(boards([("S", 1, 2000)]), boards(parts), cut: 2)
}

test "an earlier move's offcut is planned for any part but those of a stack that's since been left" {
  var job = two_long_pieces_for([
    ("A", 1, 1300), ("B", 1, 600), ("C", 1, 1990), ("D", 0, 550), ("E", 1, 1200),
  ])
  expect after_move(edit job, ["C"], "E") == ["1 S>A+B", "1 S>E", "cut 1 C"]
  expect after_move(edit job, ["A", "B"], none)
    == ["1 S>E", "1 S>", "cut 1 A", "cut 1 B", "cut 1 C"]

  base = copy job.new_parts[1]
  expect job.put_part(:revised, base, Part { ..base, code: "Z" })
  job.new_parts[3].quantity = 1
  expect outline_of(job)[0] == "1 S>D+E"
  job.overrides.release(:closed("S", "Z"))
  expect outline_of(job)[0] == "1 S>E+Z"
}

test "a moved piece's offcut isn't pushed out if that would put it in the stack that's left" {
  var job = two_long_pieces_for([("A", 2, 1200), ("B", 0, 700), ("C", 1, 1990)])
  _ = after_move(edit job, ["C"], "A")
  job.new_parts[1].quantity = 1
  expect outline_of(job) == ["1 S>A+B", "1 S>A", "cut 1 C"]
  expect make_move(edit job, Move { piece: "S", from: ["A"], to: "B", count: 1 }) == 0
}

test "a moved piece that a later move has locked keeps its own part, once the other won't fit too" {
  var job = two_long_pieces_for([("A", 2, 1300), ("B", 2, 600), ("C", 1, 1990)])
  expect after_move(edit job, ["C"], "B") == ["2 S>A+B", "cut 1 C"]
  expect after_move(edit job, ["A", "B"], none)[..2] == ["1 S>A+B", "1 S>"]
  job.new_parts[0].panel.length = 1500
  expect outline_of(job)[..2] == ["1 S>B", "1 S>"]
}

test "a locked piece that can't make what it was moved to keeps that move, until it's moved again" {
  var job = two_long_pieces_for([("A", 2, 1300), ("B", 2, 600), ("C", 1, 1990)])
  _ = after_move(edit job, ["C"], "B")
  lock_stack(edit job, stacks_in(job)[0])
  job.new_parts[1].quantity = 0
  job.stock[0].count = 3
  lock_stack(edit job, stacks_in(job)[0])
  job.new_parts[1].quantity = 1
  job.new_parts[0].quantity = 3
  job.overrides.strike("S", "C")
  expect planned_for(job).groups.filter(it => it.moved_to == "B").map(it => it.codes) == [["A"]]

  _ = after_move(edit job, ["A"], none, count: 2)
  expect moves_of(job, "S").is_empty()
}

test "a moved piece's offcut can make what the stack that it left did" {
  var job =
    job_of(sides, "A,,1,Oak,1400,580,18,l,,\nB,,1,Oak,690,580,18,l,,\nC,,1,Oak,1300,580,18,l,,")
  expect after_move(edit job, ["A", "B"], "C") == ["1 S>B+C", "cut 1 A"]
}

test "twins in the scrap don't take a moved piece's place, and another stack makes what it did" {
  var job = job_of(sides, "H,,10,Oak,500,560,18,l,,", cut: 5)
  expect outline_of(job) == ["2 S>H+H+H+H", "1 S>H+H", "2 S>"]
  expect after_move(edit job, ["H", "H", "H", "H"], none)
    == ["1 S>H+H+H+H", "1 S>H+H", "3 S>", "cut 4 H"]
  expect after_move(edit job, [], "H") == ["2 S>H+H+H+H", "1 S>H+H", "2 S>"]
}

test "a moved stack can be locked, which then holds its pieces in place of the move" {
  var job = job_of(sides, three_parts, cut: 3)
  _ = after_move(edit job, ["A", "B"], "C")
  stacks = stacks_in(job)
  expect not is_locked(stacks[1], job)
  lock_stack(edit job, stacks[1])
  job.new_parts[2].panel.length = 500
  job.new_parts[2].quantity = 9
  job.stock[0].count = 4
  expect outline_of(job) == ["1 S>C+C+C+C", "2 S>A+B", "1 S>C+C", "cut 1 A", "cut 1 B", "cut 3 C"]
}

// Each override, as in "exclusive lock 2 A+B".
fn listed(job: Job) -> List<Text> {
  job.overrides.all.map(override => match override {
    :scrap(_, count) => "scrap {count}"
    :lock(it) => "{it.grip.name} lock {it.count} {it.codes().join("+")}"
    :move(it) => "move {it.count} {it.part}"
    :closed(_, part) => "closed {part}"
    :strike(_, part) => "strike {part}"
  })
}

// Two sides that each make an A and a B, and a third that's moved to a top and then locked.
fn with_a_locked_move() -> Job {
  var job = job_of(sides, three_parts, cut: 3)
  _ = after_move(edit job, ["A", "B"], "C")
  lock_stack(edit job, stacks_in(job)[1])
  job.overrides.bind_locks()
  job
}

test "a move stays with its lock when its part gets a new code, and is followed with the setting off" {
  var job = with_a_locked_move()
  top = copy job.new_parts[2]
  expect job.put_part(:revised, top, Part { ..top, code: "Z", quantity: 4 })
  job.stock[0].count = 4
  expect planned_for(job).groups.filter(it => it.moved_to == "Z").map(it => it.lock is none)
    == [false]

  job.shop.can_make_several = false
  job.stock[0].count = 1
  expect outline_of(job)[0] == "1 S>Z"
}

test "a move that's released while its stack is locked takes no piece from a later move" {
  var job = with_a_locked_move()
  job.overrides.release(copy job.overrides.all[1])
  expect listed(job) == ["binding lock 1 C+C", "exclusive lock 2 A+B"]
  job.new_parts[2].quantity = 3
  expect after_move(edit job, ["A", "B"], "C")
    == ["1 S>A+B", "1 S>B+C", "1 S>C+C", "cut 2 A", "cut 1 B"]
}

test "with the setting off, Unlock lets go of a lock first, and only then of the move under it" {
  var job =
    job_of(sides, "A,,1,Oak,2000,580,18,l,,\nB,,1,Oak,1900,580,18,l,,\nC,,1,Oak,1800,580,18,l,,")
  _ = after_move(edit job, ["A"], "C")
  lock_stack(edit job, stacks_in(job)[0])
  job.shop.can_make_several = false
  for made in ["1 S>C", "1 S>B"] {
    unlock(edit job, stacks_in(job)[0])
    expect outline_of(job)[0] == made
  }
}

test "a stack that has had a part struck off is moved, and what it was kept from stays closed" {
  var job = job_of(sides, three_parts, cut: 3)
  _ = after_move(edit job, ["A", "B"], none)
  job.overrides.strike("S", "B")
  expect after_move(edit job, ["A"], "C") == ["1 S>C+C", "1 S>A", "1 S>", "cut 2 A", "cut 3 B"]
  expect listed(job) == ["move 1 C", "exclusive lock 1 A", "strike B", "scrap 1", "closed B"]
}

fn is_followed(override: Override, stacks: [Stack]) -> Bool {
  if override is :move(moved) {
    pieces_making(stacks, moved.piece, moved.part) >= moved.count
  } else {
    pieces_in(stacks, override.piece(), override.codes()) >= override.piece_count()
  }
}

// A stack that's locked or scrapped may waste anything, and others what they're kept from making.
fn wastes_only_by_override(job: Job, survey: Survey) -> Bool {
  plan = planned_with(survey, job).plan
  all_stacks(plan).all(stack => {
    piece = stack.piece.code
    held = if stack.fate() == :scrap {
      job.overrides.pieces_to_scrap(piece)
    } else {
      job.overrides.pieces_locked(piece, stack.codes())
    }

    held >= stack.count or cut_list(plan).all(line => {
      job.overrides.rules_out(piece, line.part.code, can_make_several: true)
        or not throws_away(stack, line.part, job.shop)
    })
  })
}

test "with several parts to a piece, each move and lock does what it says, and undoes no other" {
  set_time_limit(120s)
  var rng = random.new(16), made = 0
  for _ in 0..60 {
    var job = crowded_job(edit rng)
    survey = survey_of(job)
    for _ in 0..8 {
      shown = planned_with(survey, job)
      before = all_stacks(shown.plan)
      stack = before.get(rng.below(max(1, before.size))) else break
      if stack.fate() != :scrap and rng.below(3) == 0 {
        lock_stack(edit job, stack)
        expect all_stacks(planned_with(survey, job).plan) == before
        continue
      }

      move = random_move(stack, job, edit rng)
      count = move.room(job, shown.groups)
      if count == 0 or move.from == codes_of(move.to) { continue }

      // The offcut of a piece that was moved earlier is the planner's, and may be pushed out.
      earlier = moves_of(job, move.piece)
      steady = before.filter(it => not earlier.any(other => it.makes(other.part)))
      move.apply(edit job, shown)
      made += 1
      after = all_stacks(planned_with(survey, job).plan)
      if stack.fate() != :scrap {
        expect pieces_in(after, move.piece, move.from) >= stack.count - count
      }

      if move.to is some(code) {
        expect pieces_making(after, move.piece, code)
          >= pieces_making(steady, move.piece, code) + count
      }

      expect job.is_well_formed() and job.overrides.all.all(it => is_followed(it, after))
      expect wastes_only_by_override(job, survey)
    }
  }

  expect made > 100
}

test "a part that's struck off isn't made by the planner, a lock, a move or a moved piece's offcut" {
  var job = job_of(sides, three_parts, cut: 3)
  _ = after_move(edit job, ["A", "B"], "C")
  job.new_parts[2].quantity = 1
  expect outline_of(job) == ["2 S>A+B", "1 S>B+C", "cut 1 A"]
  job.overrides.strike("S", "B")
  expect after_move(edit job, ["A"], "B") == ["2 S>A", "1 S>C", "cut 1 A", "cut 3 B"]
  job.overrides.release(copy job.overrides.all[0])
  expect outline_of(job) == ["2 S>A+B", "1 S>B+C", "cut 1 A"]

  job.overrides.strike("S", "C")
  for can_make_several in [true, false] {
    job.shop.can_make_several = can_make_several
    expect not stacks_in(job).any(stack => stack.makes("C"))
  }
}

fn random_stack(job: Job, piece: Str, edit rng: random.Rng) -> Stack {
  stacks = stacks_in(job).filter(stack => stack.piece.code == piece)
  stacks[rng.below(stacks.size)]
}

fn override_at_random(edit job: Job, piece: Str, edit rng: random.Rng) {
  stack = random_stack(job, piece, edit rng)
  match rng.below(6) {
    0 if stack.codes() is [code, ..] => job.overrides.strike(piece, code)
    1 | 2 if stack.fate() != :scrap and not is_locked(stack, job) => lock_stack(edit job, stack)
    else => _ = make_move(edit job, random_move(stack, job, edit rng))
  }
}

fn moves_of(job: Job, piece: Str) -> List<Moved> {
  job.overrides.all.filter_map(it => if it is :move(moved) and moved.piece == piece {
    moved
  } else {
    none
  })
}

test "a lock and its release leave every move listed and followed, whatever is done to others" {
  set_time_limit(120s)
  var rng = random.new(5), tried = 0
  for _ in 0..150 {
    var job = plain_job(edit rng)
    for _ in 0..=rng.below(3) {
      _ = make_move(edit job, random_move(random_stack(job, "P", edit rng), job, edit rng))
    }

    (made, stack) = (moves_of(job, "P"), random_stack(job, "P", edit rng))
    if made.is_empty() or stack.fate() == :scrap { continue }
    lock_stack(edit job, stack)
    for _ in 0..=rng.below(3) {
      override_at_random(edit job, "Q", edit rng)
      expect moves_of(job, "P") == made
    }

    if rng.below(2) == 0 {
      unlock(edit job, stack)
    } else {
      for override in copy job.overrides.all {
        if override is :lock(it) and it.grip != :exclusive { job.overrides.release(override) }
      }
    }

    after = stacks_in(job)
    expect moves_of(job, "P") == made and made.all(move => is_followed(:move(move), after))
    tried += 1
  }

  expect tried > 60
}

// Something that may leave a lock or a move unable to make all that it did.
fn change_at_random(edit job: Job, edit rng: random.Rng) {
  to = rng.below(4)
  match rng.below(6) {
    0 | 1 => job.new_parts[to].quantity = rng.below(5)
    2 => job.new_parts[to].panel.length += mm(100 + 100 * rng.below(3))
    3 => job.overrides.strike("P", copy job.new_parts[to].code)
    4 => job.stock[rng.below(2)].count = 1 + rng.below(5)
    else => job.shop.can_make_several = rng.below(3) > 0
  }
}

// What each piece makes that has any of the parts that the move leaves. The part that it goes to is
// left out, since the planner's copies of that may be pushed out.
fn makers(move: Move, stacks: [Stack]) -> List<List<Text>> {
  stacks
    .filter(stack => stack.piece.code == move.piece and move.from.any(code => stack.makes(code)))
    .flat_map(stack => List.filled(stack.count, stack.codes().filter(code => move.to != code)))
}

// Makes a move, and checks it by the stacks alone. Returns how many pieces went.
fn make_checked_move(edit job: Job, move: Move) -> Size {
  before = stacks_in(job)
  count = make_move(edit job, move)
  if count == 0 or move.from == codes_of(move.to) { return 0 }
  after = stacks_in(job)
  expect job.is_well_formed()
  if move.to is some(code) { expect pieces_making(after, move.piece, code) >= count }
  if move.from.is_empty() { return count }

  expect pieces_in(after, move.piece, move.from) == pieces_in(before, move.piece, move.from) - count

  // The other pieces make the stack's parts just as they did, so any more are the moved ones'.
  var stayed = makers(move, before), more = makers(move, after)
  for _ in 0..count {
    _ = stayed.remove(stayed.find(move.from) else panic("it was there"))
  }

  for codes in stayed {
    expect more.has(codes)
    _ = more.remove(more.find(codes) else panic("it's there"))
  }

  expect more.size <= if move.to is none { 0 } else { count }
  count
}

test "a move takes its pieces at once, whatever has happened to the locks since they were made" {
  set_time_limit(120s)
  var rng = random.new(2), made = 0
  for _ in 0..400 {
    var job = plain_job(edit rng)
    for _ in 0..=rng.below(3) {
      stack = random_stack(job, "P", edit rng)
      if stack.fate() == :scrap or is_locked(stack, job) { continue }
      if rng.below(4) == 0 {
        _ = make_move(edit job, Move { piece: "P", from: stack.codes(), to: none, count: 1 })
      } else {
        shown = outline_of(job)
        lock_stack(edit job, stack)
        expect outline_of(job) == shown and is_locked(stack, job)
      }

      for _ in 0..=rng.below(2) { change_at_random(edit job, edit rng) }
    }

    move = random_move(random_stack(job, "P", edit rng), job, edit rng)
    if make_checked_move(edit job, move) > 0 { made += 1 }
  }

  expect made > 200
}

fn pieces_moved(job: Job, piece: Str, part: Text) -> Size {
  moves_of(job, piece).first_where(move => move.part == part)?.count else 0
}

// If the job is `steady`, only overrides have changed it, so all of them can be followed.
fn move_and_check_earlier_ones(edit job: Job, move: Move, is_steady: Bool) -> Size {
  (was, before) = (copy job, stacks_in(job))
  count = make_checked_move(edit job, move)
  after = stacks_in(job)

  // An earlier move can lose a piece only if the stack has too few that can't have been moved.
  never_moved = pieces_in(before, move.piece, move.from)
    - moves_of(was, move.piece).filter(it => move.from.has(it.part)).sum(it => it.count)
  for override in was.overrides.all.filter(it => is_followed(it, before)) {
    :move(earlier) = override else continue
    part = earlier.part
    is_taken_from = earlier.piece == move.piece and move.from.has(part)
    staying = earlier.count - if is_taken_from { count - never_moved.clamp(0, count) } else { 0 }
    expect pieces_making(after, earlier.piece, part) >= staying
    if is_steady { expect pieces_moved(job, earlier.piece, part) >= staying }
  }

  if is_steady {
    expect job.overrides.all.all(override => is_followed(override, after))
  }

  count
}

test "in any run of moves, each takes just its own pieces, and leaves the earlier ones in force" {
  set_time_limit(120s)
  is_steady = each(true, false)
  var rng = random.new(3), made = 0
  for _ in 0..100 {
    var job = plain_job(edit rng)
    for _ in 0..12 {
      stack = random_stack(job, ["P", "P", "Q"][rng.below(3)], edit rng)
      match rng.below(8) {
        0 if is_locked(stack, job) => unlock(edit job, stack)
        0 | 1 if stack.fate() != :scrap and not is_locked(stack, job) => {
          shown = outline_of(job)
          lock_stack(edit job, stack)
          expect outline_of(job) == shown and is_locked(stack, job)
        }
        2 | 3 if not is_steady => change_at_random(edit job, edit rng)
        else => made += move_and_check_earlier_ones(
          edit job,
          random_move(stack, job, edit rng),
          is_steady,
        )
      }
    }
  }

  expect made > 400
}
