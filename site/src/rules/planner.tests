import random
import ../testing/jobs { plan_of, planned_with, set_stack, survey_of }
import ../testing/panels { board }
import ./panel { Length }
import ./part { Batch, Part }
import ./search { Fit }

fn example() -> Job {
  Job {
    stock: [
      Batch { part: board("long", 900), count: 5 },
      Batch { part: board("shelf", 600), count: 3 },
    ],
    new_parts: [board("shelf", 600), board("top", 800)],
    wardrobes: 2,
  }
}

fn outline(job: Job) -> List<Text> {
  plan = plan_of(job)
  plan.lots
    .map(
      lot => "{plan.stock[lot.from].part.code}>{plan.needs[lot.layout.parts[0].to].part.code} {lot.count}"
    )
    .sorted()
}

test "the long pieces go to the part that only they can make" {
  expect outline(example()) == ["long>shelf 1", "long>top 4", "shelf>shelf 3"]
}

test "a piece keeps its role when another would do as well" {
  job = Job {
    ..example(),
    stock: [Batch { part: board("b", 600), count: 2 }],
    new_parts: [board("a", 600), board("b", 600)],
  }

  expect outline(job) == ["b>b 2"]
}

test "of two pieces that take the same work, the smaller is used" {
  job = Job { ..example(), new_parts: [board("short", 500)], wardrobes: 1 }
  expect outline(job) == ["shelf>short 2"]
}

test "an override is followed exactly, and the rest is planned round it" {
  var job = example()
  job.overrides.set_pairing("long", "shelf", 3)
  expect outline(job) == ["long>shelf 3", "long>top 2", "shelf>shelf 1"]
  job.overrides.set_pairing("long", "top", 0)
  job.overrides.set_scrap("shelf", 3)
  expect outline(job) == ["long>shelf 3"]
}

test "an override can't put a piece in a larger part, or use pieces that don't exist" {
  var job = example()
  job.overrides.set_pairing("shelf", "top", 3)
  job.overrides.set_pairing("gone", "top", 3)
  job.overrides.set_pairing("long", "gone", 3)
  job.overrides.set_pairing("shelf", "shelf", 50)
  expect outline(job) == outline(example())
}

test "pieces that an impossible override names are still free for another part" {
  var job = example()
  job.overrides.set_pairing("shelf", "top", 3)
  expect outline(job) == ["long>shelf 1", "long>top 4", "shelf>shelf 3"]
}

test "pieces beyond what an override's part needs are still free for another part" {
  var job = example()
  job.overrides.set_pairing("long", "top", 5)
  expect outline(job) == ["long>shelf 1", "long>top 4", "shelf>shelf 3"]
}

// Three parts in each design, with codes in another order, and overrides that are often impossible.
fn random_job(edit rng: random.Rng) -> Job {
  var job = Job { wardrobes: 1 + rng.below(2) }
  for code in ["a", "b", "c"] {
    job.stock.push(Batch { part: random_board(edit rng, code), count: rng.below(4) })
  }

  for code in ["d", "a", "b"] { job.new_parts.push(random_board(edit rng, code)) }

  codes: List<Text> = ["a", "b", "c", "d"]
  for _ in 0..rng.below(6) {
    set_stack(edit job, codes[rng.below(4)], codes.get(rng.below(5)), rng.below(5))
  }

  job
}

fn random_board(edit rng: random.Rng, code: Str) -> Part {
  lengths: List<Length> = [500, 600, 1100]
  var part = Part { ..board(code, lengths[rng.below(3)]), quantity: rng.below(3) }
  if rng.below(2) == 0 { part.panel.finished.push(:l1) }
  part
}

// A plain model of a plan for a random job. Pairing number `3 * from + to` has `counts` pieces.
data Sharing { counts: List<Int>, is_fixed: List<Bool>, spare: List<Int>, unmet: List<Int> }

fn Sharing.give(edit self, pairing: Int, count: Int) {
  @counts[pairing] += count
  @spare[pairing / 3] -= count
  @unmet[pairing % 3] -= count
}

fn Sharing.can_give(self, pairing: Int, job: Job) -> Bool {
  (from, to) = (pairing / 3, pairing % 3)
  @spare[from] > 0
    and @unmet[to] > 0
    and job.stock[from].part.panel.length >= job.new_parts[to].panel.length
}

// Follows the overrides a piece at a time, newest first.
fn overridden(job: Job) -> Sharing {
  var sharing = Sharing {
    counts: List.filled(9, 0),
    is_fixed: List.filled(9, false),
    spare: job.stock.map(batch => Int(batch.count)),
    unmet: job.new_parts.map(part => Int(part.quantity) * job.wardrobes),
  }

  for override in job.overrides.all {
    from = job.stock.find_where(batch => batch.part.code == override.piece()) else continue
    if override is :scrap(_, count) { sharing.spare[from] = max(0, sharing.spare[from] - count) }

    to = job.new_parts.find_where(part => override.codes().has(part.code)) else continue
    sharing.is_fixed[3 * from + to] = true
    for _ in 0..override.piece_count() {
      if sharing.can_give(3 * from + to, job) { sharing.give(3 * from + to, 1) }
    }
  }

  sharing
}

// Lower is better: the most new board saved, then the least work, then the smallest offcuts.
fn score(counts: [Int], job: Job, fits: [List<Fit>]) -> (Int, Int, Int) {
  var saved = 0, work = 0, used = 0
  for pairing, count in counts {
    :possible(_, effort) = fits[pairing / 3][pairing % 3] else continue
    (piece, part) = (job.stock[pairing / 3].part, job.new_parts[pairing % 3])
    saved += count * part.panel.length.units
    work += count * (effort + if piece.code == part.code { 0 } else { 1 })
    used += count * piece.panel.length.units
  }

  (-saved, work, used - saved)
}

// Tries every count for each pairing from this one on that no override has fixed.
fn best_score(take sharing: Sharing, pairing: Int, job: Job, fits: [List<Fit>]) -> (Int, Int, Int) {
  if pairing == 9 { return score(sharing.counts, job, fits) }
  var best = best_score(sharing, pairing + 1, job, fits)
  while not sharing.is_fixed[pairing] and sharing.can_give(pairing, job) {
    sharing.give(pairing, 1)
    other = best_score(sharing, pairing + 1, job, fits)
    if other < best { best = other }
  }

  best
}

test "any overrides are followed as far as they can be, and no plan round them is better" {
  set_time_limit(120s)
  var rng = random.new(4)
  for _ in 0..1000 {
    job = random_job(edit rng)
    survey = survey_of(job)
    plan = planned_with(survey, job).plan
    var counts = List.filled(9, 0)
    for lot in plan.lots {
      // The page tells stacks apart by their pairing, so a pairing can have only one lot.
      expect counts[3 * lot.from + lot.layout.parts[0].to] == 0
      counts[3 * lot.from + lot.layout.parts[0].to] = lot.count
    }

    fixed = overridden(job)
    for pairing in 0..9 {
      if fixed.is_fixed[pairing] { expect counts[pairing] == fixed.counts[pairing] }
    }

    for from, batch in job.stock {
      paired = fixed.counts[3 * from..3 * from + 3].sum()
      expect plan.scrapped[from] >= batch.count - paired - fixed.spare[from]
    }

    expect score(counts, job, survey.fits) == best_score(fixed, 0, job, survey.fits)
  }
}

test "locking one stack doesn't reshuffle others that tie" {
  var job = Job {
    stock: [
      Batch { part: board("b", 1100), count: 4 },
      Batch { part: board("c", 1100), count: 3 },
      Batch { part: board("d", 500), count: 4 },
    ],
    new_parts: [
      board("a", 1100),
      Part { ..board("b", 500), quantity: 6 },
      board("e", 500),
      board("f", 600),
    ],
  }

  proposed = outline(job)
  expect proposed.has("b>b 3")
  job.overrides.set_pairing("b", "b", 3)
  expect outline(job) == proposed
}

test "a job has one plan, whatever its lists' order, and whichever of its stacks are locked" {
  set_time_limit(120s)
  var rng = random.new(9)
  for _ in 0..300 {
    var job = random_job(edit rng)
    for code in ["e", "f"] {
      job.stock.push(Batch { part: random_board(edit rng, code), count: rng.below(6) })
      job.new_parts.push(random_board(edit rng, "new {code}"))
    }

    proposed = outline(job)
    plan = plan_of(job)
    for lot in plan.lots {
      var locked = copy job
      locked.overrides.set_pairing(
        plan.stock[lot.from].part.code,
        plan.needs[lot.layout.parts[0].to].part.code,
        lot.count,
      )
      expect outline(locked) == proposed
    }

    rng.shuffle(edit job.stock)
    rng.shuffle(edit job.new_parts)
    expect outline(job) == proposed
  }
}
