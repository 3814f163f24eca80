import random
import ../lists/parts_csv { read_parts }
import ../rules/job { Job }
import ../rules/part { Batch }
import ../testing/jobs { job_of, plan_of }
import ../testing/random_jobs { crowded_job }
import ../testing/rows { headings, sides, three_parts }

// A is reworked, and so is B. C is used as it is, D is scrapped, and none of E has been cut.
fn example() -> Job {
  old_rows = """
    A,Side,1,Oak,900,400,18,l,L1,50 50 5 A 9 | 50 90 5 A 9
    B,Top,1,Oak,700,400,18,l,,
    C,Back,1,HDF,900,600,3,any,,
    D,Rail,1,Ash,300,60,22,l,,10 10 5 | 20 20 5
    E,Foot,1,Ash,60,60,60,any,,
    """
  new_rows = """
    A,Side,1,Oak,800,400,18,l,L1,750 50 5 B 9 | 750 90 5 B 9
    B,Top,1,Oak,600,400,18,l,,30 30 8 | 60 30 8
    C,Back,1,HDF,900,600,3,any,,
    F,Door,1,Elm,800,300,18,l,,40 40 5 | 80 40 5
    """
  Job {
    stock: read_parts(headings + old_rows)
      .map(part => Batch { part, count: if part.code == "E" { 0 } else { 2 } }),
    new_parts: read_parts(headings + new_rows),
    wardrobes: 2,
  }
}

fn keeps_mark(change: fn(edit Job)) -> Bool {
  var job = example()
  change(edit job)
  mark_of(plan_of(job)) == mark_of(plan_of(example()))
}

test "the mark stays if the plan does" {
  expect keeps_mark(job => job.title = "Order 88")
  expect keeps_mark(job => job.shop.clearance = 4)
  expect keeps_mark(job => job.overrides.set_pairing("A", "A", 2))
  expect keeps_mark(job => job.overrides.set_scrap("D", 1))
  expect keeps_mark(job => job.new_parts.reverse())
  expect keeps_mark(job => job.stock.swap(2, 3))
  expect keeps_mark(job => job.stock[3].part.panel.holes.reverse())
}

test "the mark changes with a ticket's number, a step's words, or a part that has no ticket" {
  expect not keeps_mark(job => job.stock.swap(0, 1))
  expect not keeps_mark(job => job.new_parts[1].panel.holes.reverse())
  expect not keeps_mark(job => job.stock[3].part.panel.holes[0].x += 0.01)
  expect not keeps_mark(job => job.stock[4].part.name = "Leg")
  expect not keeps_mark(job => job.new_parts[3].panel.holes[0].bore = :face_a(5))
}

fn change_part(edit part: Part, edit rng: random.Rng) {
  edit panel = part.panel
  match rng.below(10) {
    0 => part.name.add("s")
    1 => part.quantity = rng.below(3)
    2 => panel.length += 0.01
    3 => panel.width += 0.01
    4 => panel.thickness += 0.01
    5 => panel.material = panel.material.upper_ascii()
    6 => panel.grain = :any
    7 => panel.finished = [:w2]
    8 => panel.holes.reverse()
    else => if not panel.holes.is_empty() { panel.holes[0].y += 0.01 }
  }
}

fn change_job(edit job: Job, edit rng: random.Rng) {
  (from, to) = (rng.below(5), rng.below(4))
  (piece, part) = (copy job.stock[from].part.code, copy job.new_parts[to].code)
  match rng.below(10) {
    0 => change_part(edit job.stock[from].part, edit rng)
    1 => change_part(edit job.new_parts[to], edit rng)
    2 => job.stock[from].count = rng.below(4)
    3 => job.wardrobes = 1 + rng.below(3)
    4 => job.shop.can_flip = not job.shop.can_flip
    5 => job.shop.clearance += 20
    6 => job.overrides.set_pairing(piece, part, rng.below(3))
    7 => job.overrides.set_scrap(piece, rng.below(3))
    8 => rng.shuffle(edit job.stock)
    else => rng.shuffle(edit job.new_parts)
  }
}

fn tidied(parts: [Part]) -> List<Part> {
  parts.sorted_by(part => part.code[..]).map(part => {
    holes = part.panel.holes.sorted_by(hole => (hole.x, hole.y))
    Part { ..part, panel: Panel { ..part.panel, holes } }
  })
}

// A plain model of what the owner calls the same plan.
data Papers {
  parts: List<List<Part>>,
  stacks: Set<(Text, Text?, Int, List<Text>)>,
  tickets: List<(Text, Text?)>,
  cut_list: Set<(Text, Int, Int)>,
}

fn papers_of(job: Job, plan: Plan) -> Papers {
  var papers = Papers {
    parts: Design.all.map(design => tidied(job.parts(design))),
    stacks: Set(),
    tickets: [],
    cut_list: Set(),
  }

  for stack in all_stacks(plan) {
    var steps = List<Text>()
    if stack.pairings.first() is some(pairing) {
      steps = stack_steps(stack, plan.shop.kerf)
      if pairing.work.is_needed() {
        papers.tickets.push((stack.piece.code, stack.codes().first()))
      }
    }

    _ = papers.stacks.add((stack.piece.code, stack.codes().first(), stack.count, steps))
  }

  for to, need in plan.needs {
    if plan.to_cut[to] > 0 {
      _ = papers.cut_list.add((need.part.code, need.count, plan.to_cut[to]))
    }
  }

  papers
}

test "two jobs have the same mark just if their parts, stacks, tickets and cut lists are the same" {
  set_time_limit(120s)
  var rng = random.new(11), seen = Map<Text, Papers>()
  for _ in 0..1000 {
    var job = example()
    for _ in 0..1 + rng.below(3) { change_job(edit job, edit rng) }

    plan = plan_of(job)
    (written, papers) = (mark_of(plan), papers_of(job, plan))
    expect written.size == 9 and written[4] == '-' and written.replace("-", "").to_int() is not none
    for other, its_papers in seen { expect (other == written) == (its_papers == papers) }

    seen[written] = papers
  }

  expect 200 < seen.size < 500
}

test "the mark covers every part of a piece, and the kerf if a cut takes it" {
  var job = job_of(sides, three_parts, cut: 3), marks = Set<Text>()
  expect marks.add(mark_of(plan_of(job)))
  job.shop.kerf = 3
  expect marks.add(mark_of(plan_of(job)))
  job.overrides.strike("S", "B")
  expect marks.add(mark_of(plan_of(job)))
  job.overrides.strike("S", "C")
  expect marks.add(mark_of(plan_of(job)))

  // Each side now makes just a divider, as it would with the setting off.
  job.shop.kerf = 4
  expect not marks.add(mark_of(plan_of(job)))
  job.shop.can_make_several = false
  expect not marks.add(mark_of(plan_of(job)))
}

// Its blind holes are wider than its through ones, so neither kind can become the other.
fn job_with_nothing_to_drill_out(edit rng: random.Rng) -> Job {
  var job = crowded_job(edit rng)
  job.shop.can_make_several = rng.below(3) > 0
  for edit batch in job.stock { widen_blind_holes(edit batch.part.panel) }

  for edit part in job.new_parts { widen_blind_holes(edit part.panel) }

  job
}

fn widen_blind_holes(edit panel: Panel) {
  for edit hole in panel.holes {
    if hole.bore is :face_a(_) | :face_b(_) { hole.diameter = 10 }
  }
}

test "jobs with nothing to drill out have the marks that they had before that was possible" {
  set_time_limit(120s)
  var rng = random.new(17)
  marks = List.filled_by(300, _ => mark_of(plan_of(job_with_nothing_to_drill_out(edit rng))))
  expect xxh.xxh32(marks.join(" ")) == 2_664_062_893
}
