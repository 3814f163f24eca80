import random
import ../testing/panels { mm }

fn box(left: Int, near: Int, length: Int, width: Int) -> Bounds {
  Bounds { left: mm(left), right: mm(left + length), near: mm(near), far: mm(near + width) }
}

fn cuts_to_free(whole: Bounds, parts: [Bounds], kerf: Mm) -> Int? {
  sawing = try sawing_for(whole, parts, kerf)
  bits = bits_after(whole, sawing.cuts, kerf) else panic("a cut can't be made")
  expect sawing.parts.size == parts.size
  expect parts.all(part => bits.has(part) and sawing.parts.has(part))
  sawing.cuts.size
}

test "a cut between two parts takes the kerf, and a trim may be thinner" {
  shelves = [box(0, 0, 500, 400), box(504, 0, 500, 400)]
  expect cuts_to_free(box(0, 0, 1004, 400), shelves, 4) == 1
  expect cuts_to_free(box(0, 0, 1004, 400), shelves, 4.01) is none
  expect cuts_to_free(box(0, 0, 1005, 401), shelves, 4) == 3
  expect cuts_to_free(box(0, 0, 1004, 400), shelves, 3) == 2
}

test "parts that share a trim are trimmed before they're divided" {
  parts = [box(0, 0, 10, 5), box(11, 0, 10, 5), box(22, 0, 10, 9)]
  expect cuts_to_free(box(0, 0, 32, 9), parts, 1) == 3
}

test "four parts round a middle can't be sawn, and nor can two in one place" {
  wheel = [box(0, 0, 6, 3), box(7, 0, 3, 6), box(4, 7, 6, 3), box(0, 4, 3, 6)]
  expect cuts_to_free(box(0, 0, 10, 10), wheel, 1) is none
  expect cuts_to_free(box(0, 0, 10, 10), wheel[1..], 1) is not none
  expect cuts_to_free(box(0, 0, 10, 10), [wheel[0], wheel[0]], 0) is none
}

test "a cut has to be in a bit that's on the bench" {
  whole = box(0, 0, 10, 10)
  halving = SawCut { bit: whole, fence: :w2, size: 4 }
  expect bits_after(whole, [halving], 1) == some([box(6, 0, 4, 10), box(0, 0, 5, 10)])
  expect bits_after(whole, [halving, halving], 1) is none
  expect bits_after(whole, [SawCut { ..halving, size: 10 }], 1) is none
}

test "any of the bits that random cuts leave can be sawn out again" {
  var rng = random.new(7)
  for _ in 0..300 {
    (whole, kerf) = (box(0, 0, 60, 40), mm(rng.below(3)))
    var cuts = List<SawCut>(), bits: List<Bounds> = [whole]
    for _ in 0..rng.below(16) {
      (bit, fence) = (bits[rng.below(bits.size)], Edge.all[rng.below(4)])
      cuts.push(SawCut { bit, fence, size: Mm.units(1 + rng.below(bit.depth_from(fence).units)) })
      if bits_after(whole, cuts, kerf) is some(now) { bits = now } else { _ = cuts.pop() }
    }

    parts = bits.filter(_ => rng.below(3) > 0)
    if not parts.is_empty() { expect cuts_to_free(whole, parts, kerf) is not none }
  }
}

test "the quick test for one more part agrees with looking for the cuts" {
  var rng = random.new(3), refused = 0
  for _ in 0..200 {
    var parts = List<Bounds>()
    for _ in 0..60 {
      part = box(rng.below(12), rng.below(12), 1 + rng.below(6), 1 + rng.below(6))
      if not parts.all(other => other.is_clear_of(part.grown(1))) { continue }
      has_way = cuts_to_free(box(0, 0, 20, 20), parts + [part], 1) is not none
      expect last_can_be_sawn(parts + [part], 1) == has_way
      if has_way { parts.push(part) } else { refused += 1 }
    }
  }

  expect refused > 50
}
