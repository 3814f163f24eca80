import random
import ../testing/jobs { set_stack }
import ../testing/panels { board }

const codes: List<Text> = ["a", "b", "c"]

// A plain model of a job, in which no code or pairing can be listed twice. The scrap's code is "".
data Ledger {
  cut: Map<Text, Int> = Map(),
  wanted: Set<Text> = Set(),
  fixed: Map<(Text, Text), Int> = Map(),
}

fn Ledger.has(self, design: Design, code: Str) -> Bool {
  if design == :previous { @cut.has(code) } else { @wanted.has(code) }
}

// With no `from` this adds a part, and with no `to` it removes one.
fn Ledger.recode(edit self, design: Design, from: Text?, to: Text?) {
  if design == :previous {
    count = @cut.swap_remove(from else "") else 0
    if to is some(code) { @cut[code] = count }
  } else {
    _ = @wanted.swap_remove(from else "")
    if to is some(code) { _ = @wanted.add(code) }
  }

  for (piece, part), count in replace(edit @fixed, Map()) {
    if from != (if design == :previous { piece } else { part }) {
      @fixed[(piece, part)] = count
    } else if to is some(code) {
      @fixed[if design == :previous { (code, part) } else { (piece, code) }] = count
    }
  }
}

fn edit_both(edit job: Job, edit ledger: Ledger, edit rng: random.Rng) {
  design = Design.all[rng.below(2)]
  (code, other, count) = (codes[rng.below(3)], codes[rng.below(3)], rng.below(4))
  match rng.below(8) {
    0 => {
      listed = codes.filter(_ => rng.below(3) > 0)
      job.set_parts(design, listed.map(known => board(known)))
      for known in codes {
        if not listed.has(known) { ledger.recode(design, known, none) }
        if listed.has(known) and not ledger.has(design, known) {
          ledger.recode(design, none, known)
        }
      }
    }
    1 => {
      job.remove_part(design, code)
      ledger.recode(design, code, none)
    }
    2 | 3 => {
      replacing: Text? = if ledger.has(design, other) { other } else { none }
      is_free = replacing == code or not ledger.has(design, code)
      expect job.put_part(design, replacing.map(was => board(was)), board(code)) == is_free
      if is_free { ledger.recode(design, replacing, code) }
    }
    4 => {
      job.set_pieces_cut(code, count)
      if ledger.cut.has(code) { ledger.cut[code] = count }
    }
    else => if ledger.cut.has(code) {
      part: Text? = if ledger.wanted.has(other) { other } else { none }
      set_stack(edit job, code, part, count)
      ledger.fixed[(code, part else "")] = count
      if part is none and count == 0 { _ = ledger.fixed.swap_remove((code, "")) }
    }
  }
}

test "counts and overrides stay with their parts through any edits, and none is listed twice" {
  var job = Job {}, ledger = Ledger {}, rng = random.new(5)
  for _ in 0..3000 {
    edit_both(edit job, edit ledger, edit rng)
    expect job.is_well_formed()
    expect job.stock.map(batch => (batch.part.code, Int(batch.count))).sorted()
      == ledger.cut.map((code, count) => (code, count)).sorted()
    expect job.new_parts.map(part => part.code).sorted()
      == codes.filter(code => ledger.wanted.has(code))
    expect job.overrides.all
        .map(it => ((it.piece(), it.codes().join("")), Int(it.piece_count())))
        .sorted()
      == ledger.fixed.map((pairing, count) => (pairing, count)).sorted()
  }
}
