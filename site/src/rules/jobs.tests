// Jobs for the tests of several parts from one piece.
import random
import ../lists/parts_csv { read_parts }
import ./fit { Shop }
import ./job { Job }
import ./locking { lock }
import ./moves { Move }
import ./nonbinding { without_nonbinding_locks }
import ./outcome { Stack, all_stacks }
import ./panel { Bore, Bounds, Edge, Grain, Hole, Mm, Panel }
import ./part { Batch, Part }
import ./plan { Plan }
import ./planner { Planned, final_plan, first_plan }
import ./sawing { bits_after, sawing_for }
import ./search { best_fit }
import ./survey { Survey }

pub const headings = "code,name,quantity,material,length,width,thickness,grain,edges,holes\n"

// The settings are those of the ticket's cases.
pub fn job_of(old_rows: Str, new_rows: Str, cut: Size = 1) -> Job {
  Job {
    stock: read_parts(headings + old_rows).map(part => Batch { part, count: cut }),
    new_parts: read_parts(headings + new_rows),
    shop: Shop { can_flip: false, can_make_several: true },
  }
}

pub fn plan_of(job: Job) -> Plan { planned_for(job).plan }

pub fn stacks_in(job: Job) -> List<Stack> { all_stacks(plan_of(job)) }

// Each stack, as in "3 S>A+B", and then each line of the cut list, as in "cut 2 C".
pub fn outline_of(job: Job) -> List<Text> {
  plan = plan_of(job)
  var lines = all_stacks(plan).map(it => "{it.count} {it.piece.code}>{it.codes().join("+")}")
  for to, count in plan.to_cut {
    if count > 0 { lines.push("cut {count} {plan.needs[to].part.code}") }
  }

  lines
}

pub fn mm(whole: Int) -> Mm { Mm.units(100 * whole) }

// Sizes and holes are on a coarse grid, so that they often match.
fn random_part(edit rng: random.Rng, code: Str, least: Int, spread: Int) -> Part {
  (length, width) = (least + rng.below(2 * spread), least + rng.below(spread))
  var panel = Panel {
    length: mm(100 * length + rng.below(2) * 12),
    width: mm(100 * width),
    thickness: 18,
    grain: [Grain.lengthwise, :lengthwise, :crosswise, :any][rng.below(4)],
    finished: Edge.all.filter(_ => rng.below(3) == 0),
  }

  for _ in 0..rng.below(3) {
    (x, y) = (mm(50 + 100 * rng.below(length)), mm(50 + 100 * rng.below(width)))
    kinds: List<(Mm, Bore)> = [(x, :through), (x, :face_a(9)), (x, :face_b(9)), (0, :edge(:w1, 30))]
    kind = kinds[rng.below(4)]
    if not panel.holes.any(hole => hole.y == y) {
      panel.holes.push(Hole { x: kind.0, y, diameter: 8, bore: kind.1 })
    }
  }

  Part { code, name: "", quantity: rng.below(6), panel }
}

pub fn crowded_job(edit rng: random.Rng) -> Job {
  kerfs: List<Mm> = [0, 4, 4, 10]
  var job = Job {
    wardrobes: 1 + rng.below(3),
    shop: Shop { can_flip: rng.below(2) == 0, can_make_several: true, kerf: kerfs[rng.below(4)] },
  }

  for code in ["c", "a", "x"] {
    job.stock.push(Batch { part: random_part(edit rng, code, 4, 5), count: rng.below(5) })
  }

  for code in ["d", "a", "b", "c"] { job.new_parts.push(random_part(edit rng, code, 1, 4)) }

  job
}

// A crowded job whose new holes are wider than the old, and whose old ones go deep into an edge.
pub fn drilling_job(edit rng: random.Rng) -> Job {
  var job = crowded_job(edit rng)
  for edit part in job.new_parts {
    for edit hole in part.panel.holes { hole.diameter = 10 }
  }

  for edit batch in job.stock {
    for edit hole in batch.part.panel.holes {
      if hole.bore is :edge(edge, _) { hole.bore = :edge(edge, mm(20 + rng.below(200))) }
    }
  }

  job
}

// Plain boards of one width, so that a piece can be moved to almost any part, and has an offcut.
pub fn plain_job(edit rng: random.Rng) -> Job {
  var old_rows = "", new_rows = ""
  for code in ["P", "Q"] {
    old_rows.add("{code},,1,Oak,{1000 + 100 * rng.below(12)},500,18,l,,\n")
  }

  for code in ["A", "B", "C", "D"] {
    new_rows.add("{code},,{1 + rng.below(4)},Oak,{300 + 100 * rng.below(8)},500,18,l,,\n")
  }

  job_of(old_rows, new_rows, cut: 2 + rng.below(3))
}

// Three sides, which each make an A and a B.
pub const sides = "S,Side,1,Oak,2100,580,18,l,,"

pub const three_parts =
  "A,Divider,3,Oak,1400,580,18,l,,\nB,Base,3,Oak,690,580,18,l,,\nC,Top,2,Oak,1000,580,18,l,,"

pub fn survey_of(job: Job) -> Survey { Survey(job.old_parts(), job.new_parts, job.shop) }

pub fn planned_for(job: Job) -> Planned { planned_with(survey_of(job), job) }

pub fn planned_with(survey: Survey, job: Job) -> Planned {
  final_plan(first_plan(without_nonbinding_locks(job), survey), job, survey)
}

// Locks a stack as the page does.
pub fn lock_stack(edit job: Job, stack: Stack) { lock(edit job, stack, planned_for(job)) }

// Makes a move as the page does, and returns how many pieces there was room for.
pub fn make_move(edit job: Job, move: Move) -> Size {
  planned = planned_for(job)
  count = move.room(job, planned.groups)
  move.apply(edit job, planned)
  count
}

// Whether the old search finds this part in any bit of the stack's piece that's thrown away.
pub fn throws_away(stack: Stack, part: Part, shop: Shop) -> Bool {
  if stack.pairings.size == 12 { return false }
  (whole, places) = (stack.piece.panel.outline(), stack.places())
  cuts = if places.size == 1 {
    sawing_for(whole, places, shop.kerf)?.cuts else []
  } else {
    stack.cuts
  }

  bits = bits_after(whole, cuts, shop.kerf) else panic("the cuts can be made")
  bits.filter(bit => not places.has(bit)).any(bit => {
    holes = stack.piece.panel.holes.map(it => on_offcut(it, bit))
    offcut = Panel { ..stack.piece.panel, length: bit.length(), width: bit.width(), holes }
    best_fit(offcut, part.panel, shop) is :possible(_, _)
  })
}

// These jobs have holes in no edge but W1.
fn on_offcut(hole: Hole, bit: Bounds) -> Hole {
  if hole.bore is :edge(:w1, depth) and bit.left < depth {
    return Hole { ..hole, y: hole.y - bit.near, bore: :edge(:w1, depth - bit.left) }
  }

  Hole { ..hole, x: hole.x - bit.left, y: hole.y - bit.near }
}

// Has so many pieces make just this part, or be scrapped if it's none.
pub fn set_stack(edit job: Job, piece: Str, part: Text?, count: Size) {
  code = part else return job.overrides.set_scrap(piece, count)
  job.overrides.set_pairing(piece, code, count)
}
