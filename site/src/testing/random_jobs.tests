// Jobs and moves that are drawn at random. views/plan_mark.tests has recorded the marks of some
// crowded jobs, so it fails if those are drawn in another way.
import random
import ../rules/fit { Shop }
import ../rules/job { Job }
import ../rules/moves { Move }
import ../rules/outcome { Stack }
import ../rules/panel { Bore, Edge, Grain, Hole, Mm, Panel }
import ../rules/part { Batch, Part }
import ../rules/search { best_fit }
import ./jobs { job_of }
import ./panels { mm }
import ./rows { boards }

// Sizes and holes are on a coarse grid, so that they often match.
fn random_part(edit rng: random.Rng, code: Str, least: Int, spread: Int) -> Part {
  (length, width) = (least + rng.below(2 * spread), least + rng.below(spread))
  var panel = Panel {
    length: mm(100 * length + rng.below(2) * 12),
    width: mm(100 * width),
    thickness: 18,
    grain: [Grain.lengthwise, :lengthwise, :crosswise, :any][rng.below(4)],
    finished: Edge.all.filter(_ => rng.below(3) == 0),
  }

  for _ in 0..rng.below(3) {
    (x, y) = (mm(50 + 100 * rng.below(length)), mm(50 + 100 * rng.below(width)))
    kinds: List<(Mm, Bore)> = [(x, :through), (x, :face_a(9)), (x, :face_b(9)), (0, :edge(:w1, 30))]
    kind = kinds[rng.below(4)]
    if not panel.holes.any(hole => hole.y == y) {
      panel.holes.push(Hole { x: kind.0, y, diameter: 8, bore: kind.1 })
    }
  }

  Part { code, name: "", quantity: rng.below(6), panel }
}

pub fn crowded_job(edit rng: random.Rng) -> Job {
  kerfs: List<Mm> = [0, 4, 4, 10]
  var job = Job {
    wardrobes: 1 + rng.below(3),
    shop: Shop { can_flip: rng.below(2) == 0, can_make_several: true, kerf: kerfs[rng.below(4)] },
  }

  for code in ["c", "a", "x"] {
    job.stock.push(Batch { part: random_part(edit rng, code, 4, 5), count: rng.below(5) })
  }

  for code in ["d", "a", "b", "c"] { job.new_parts.push(random_part(edit rng, code, 1, 4)) }

  job
}

// A crowded job whose new holes are wider than the old, and whose old ones go deep into an edge.
pub fn drilling_job(edit rng: random.Rng) -> Job {
  var job = crowded_job(edit rng)
  for edit part in job.new_parts {
    for edit hole in part.panel.holes { hole.diameter = 10 }
  }

  for edit batch in job.stock {
    for edit hole in batch.part.panel.holes {
      if hole.bore is :edge(edge, _) { hole.bore = :edge(edge, mm(20 + rng.below(200))) }
    }
  }

  job
}

// Plain boards of one width, so that a piece can be moved to almost any part, and has an offcut.
pub fn plain_job(edit rng: random.Rng) -> Job {
  old_rows = boards(["P", "Q"].map(code => (code, 1, 1000 + 100 * rng.below(12))))
  new_rows =
    boards(["A", "B", "C", "D"].map(code => (code, 1 + rng.below(4), 300 + 100 * rng.below(8))))
  job_of(old_rows, new_rows, cut: 2 + rng.below(3))
}

// Sends up to `most` of a stack's pieces to a part that they could make, or else to the scrap.
pub fn random_move(stack: Stack, job: Job, edit rng: random.Rng, most: Int = 2) -> Move {
  choices = job.new_parts.filter(part => {
    not stack.makes(part.code)
      and best_fit(stack.piece.panel, part.panel, job.shop) is :possible(_, _)
  })

  to = choices.get(rng.below(choices.size + 1))?.code
  Move { piece: stack.piece.code, from: stack.codes(), to, count: 1 + rng.below(most) }
}
