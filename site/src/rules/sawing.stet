// Gets rectangles out of a piece with a panel saw, whose every cut runs right across a bit. All of
// them are measured on the old piece as it's listed, with face A up and edge L1 nearest.
import ./panel { Bounds, Edge, Mm }

// The edge `fence` of `bit` goes against the fence, which is set to `size`. The blade is beyond it.
pub data SawCut { bit: Bounds, fence: Edge, size: Mm }

// The side of the cut that's against the fence.
pub fn SawCut.kept(self) -> Bounds { @bit.strip(@fence, @size) }

// The other side. It's none after a trim that's no wider than the blade.
pub fn SawCut.rest(self, kerf: Mm) -> Bounds? {
  left_over = @bit.depth_from(@fence) - @size - kerf
  if left_over > 0 { @bit.strip(@fence.opposite(), left_over) } else { none }
}

// Whether the blade takes any of this rectangle, or divides it, on its way across its bit.
pub spec fn SawCut.touches(self, place: Bounds, kerf: Mm) -> Bool {
  (begins, ends) = match @fence {
    :l1 => (place.near.units - @bit.near.units, place.far.units - @bit.near.units)
    :l2 => (@bit.far.units - place.far.units, @bit.far.units - place.near.units)
    :w1 => (place.left.units - @bit.left.units, place.right.units - @bit.left.units)
    :w2 => (@bit.right.units - place.right.units, @bit.right.units - place.left.units)
  }

  not @bit.is_clear_of(place) and ends > @size.units and begins < @size.units + kerf.units
}

pub spec fn are_apart(a: Bounds, b: Bounds, kerf: Mm) -> Bool {
  a.right.units + kerf.units <= b.left.units
    or b.right.units + kerf.units <= a.left.units
    or a.far.units + kerf.units <= b.near.units
    or b.far.units + kerf.units <= a.near.units
}

pub spec fn are_apart_on(whole: Bounds, bits: [Bounds], kerf: Mm) -> Bool {
  every i in 0..bits.size {
    whole.holds(bits[i]) and every j in 0..bits.size { i == j or are_apart(bits[i], bits[j], kerf) }
  }
}

// Makes the cuts, and returns the bits that are then on the bench. It's none if a cut names a bit
// that isn't there, or misses it.
pub fn bits_after(whole: Bounds, cuts: [SawCut], kerf: Mm) -> List<Bounds>? {
  require kerf >= 0
  claim if result is some(bits) { are_apart_on(whole, bits, kerf) }

  // The blade never runs through anything that's left at the end.
  claim if result is some(bits) {
    every cut in cuts {
      every bit in bits { not cut.touches(bit, kerf) }
    }
  }

  var bits: List<Bounds> = [whole]
  for cut in cuts {
    at = try bits.find(cut.bit)
    if not (0 < cut.size < cut.bit.depth_from(cut.fence)) { return none }
    bits[at] = cut.kept()
    if cut.rest(kerf) is some(rest) { bits.push(rest) }
  }

  bits
}

// `parts` are in the order that they come off the saw.
pub data Sawing { cuts: List<SawCut> = [], parts: List<Bounds> = [] }

// Suggests the cuts that free these parts. It's none if there's no way.
pub fn sawing_for(whole: Bounds, parts: [Bounds], kerf: Mm) -> Sawing? {
  var sawing = Sawing {}
  if sawing.free(whole, parts, kerf) { sawing } else { none }
}

// Whether there's a way for the last of these parts too, given that there's one for the others, and
// that it's a kerf from each. A packer asks this at every step, so it doesn't work out the cuts.
pub fn last_can_be_sawn(take parts: List<Bounds>, kerf: Mm) -> Bool {
  last = copy parts[parts.size - 1]

  // It takes four parts to leave no way through. Only the side that has the last one is in doubt.
  while parts.size > 3 {
    if parts.first_where(part => divides_above(part, parts, kerf)) is some(beside) {
      line = beside.far
      parts.retain(part => (part.far <= line) == (last.far <= line))
    } else {
      line =
        (parts.first_where(part => divides_right_of(part, parts, kerf)) else return false).right
      parts.retain(part => (part.right <= line) == (last.right <= line))
    }
  }

  true
}

// Whether a cut along this part's far edge touches no part, and has some beyond it.
fn divides_above(part: Bounds, parts: [Bounds], kerf: Mm) -> Bool {
  beyond = part.far + kerf
  parts.all(other => other.far <= part.far or other.near >= beyond)
    and parts.any(other => other.far > part.far)
}

fn divides_right_of(part: Bounds, parts: [Bounds], kerf: Mm) -> Bool {
  beyond = part.right + kerf
  parts.all(other => other.right <= part.right or other.left >= beyond)
    and parts.any(other => other.right > part.right)
}

// A bit is trimmed before it's divided, so that one cut serves all of its parts.
fn Sawing.free(edit self, whole: Bounds, parts: [Bounds], kerf: Mm) -> Bool {
  needed = around(parts)
  var bit = whole
  for edge in Edge.all {
    waste = bit.margin(edge, needed)
    if waste > 0 {
      cut = SawCut { bit, fence: edge.opposite(), size: bit.depth_from(edge) - waste }
      @cuts.push(cut)
      bit = cut.kept()
    }
  }

  if parts.size == 1 {
    @parts.push(bit)
    return true
  }

  cut = dividing_cuts(bit, parts, kerf).min_by(it => board_left_by(it, parts, kerf))
    else return false
  @cuts.push(cut)
  (kept, others) = divided(cut, parts)
  @free(cut.kept(), kept, kerf) and @free(cut.rest(kerf) else return false, others, kerf)
}

fn dividing_cuts(bit: Bounds, parts: [Bounds], kerf: Mm) -> List<SawCut> {
  var cuts = List<SawCut>()
  for part in parts {
    if divides_above(part, parts, kerf) {
      cuts.push(SawCut { bit, fence: :l1, size: part.far - bit.near })
    }

    if divides_right_of(part, parts, kerf) {
      cuts.push(SawCut { bit, fence: :w1, size: part.right - bit.left })
    }
  }

  cuts
}

fn divided(cut: SawCut, parts: [Bounds]) -> (List<Bounds>, List<Bounds>) {
  kept = cut.kept()
  (parts.filter(part => kept.holds(part)), parts.filter(part => not kept.holds(part)))
}

// The less that's left once both sides are trimmed, the fewer trims are still to come. Of cuts that
// tie, one along the length goes first, and then the one nearest the fence.
fn board_left_by(cut: SawCut, parts: [Bounds], kerf: Mm) -> (Int, Bool, Mm) {
  (kept, others) = divided(cut, parts)
  area = [around(kept), around(others)].sum(side => {
    (side.length() + kerf).units * (side.width() + kerf).units
  })

  (area, cut.fence != :l1, cut.size)
}

fn around(parts: [Bounds]) -> Bounds {
  var all = parts[0]
  for part in parts {
    all = Bounds {
      left: min(all.left, part.left),
      right: max(all.right, part.right),
      near: min(all.near, part.near),
      far: max(all.far, part.far),
    }
  }

  all
}
