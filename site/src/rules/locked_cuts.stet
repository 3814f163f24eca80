// Works out how to cut a piece that's held to several parts, when the job may have changed since.
import ./blank { Blank, Spot, spot_at }
import ./fit { Shop, is_sound }
import ./overrides { Lock }
import ./packing { Wants, copies_in, effort_of, good_packings, rearranged, topped_up }
import ./part { Part }
import ./sawing { sawing_for }

// As much of the lock's parts as one piece can make, with no more of any than `limits` says.
// They stay where they were, if that's still sound and takes the same number of cuts. If they
// don't all fit, a part that its pieces were moved to is the last to go.
pub fn locked_spots(
  lock: Lock,
  limits: [Size],
  piece: Part,
  parts: [Part],
  blank: Blank,
  shop: Shop,
) -> List<Spot> {
  :several(shares, cuts) = lock.makes else panic("a single part goes where the search puts it")
  codes = lock.codes()
  wants = Wants {
    limits: List.filled_by(
      parts.size,
      to => min(limits[to], codes.count(it => it == parts[to].code)),
    ),
    worths: parts.map(part => F64(part.panel.area())),
  }

  var shapes = List<Size>(), saved = List<Spot>()
  for share in shares {
    to = parts.find_where(part => part.code == share.part) else continue
    shape = blank.shape_of(to, share.at.pose) else continue
    if shapes.count(other => blank.shapes[other].to == to) == wants.limits[to] { continue }
    shapes.push(shape)
    if is_sound(piece.panel, parts[to].panel, share.at, shop) {
      saved.push(spot_at(share.at, piece, parts[to], to, shape))
    }
  }

  var ways = List<List<Spot>>()
  if saved.size > 1
      and sawing_for(piece.panel.outline(), saved.map(it => it.place), shop.kerf) is some(sawing) {
    if saved.size == codes.size and sawing.cuts.size == cuts { return saved }
    ways.push(saved)
  }

  ways.append(rearranged(shapes, blank))
  ways.append(good_packings(none, wants, blank))

  var firsts = List<Size>()
  for moved in lock.moves {
    to = parts.find_where(part => part.code == moved.part) else continue
    if wants.limits[to] > 0 and blank.alone[to] is some(spot) {
      firsts.push(to)
      ways.push([spot])
    }
  }

  best = ways
      .map(way => topped_up(way, wants, blank))
      .filter(way => not way.is_empty())
      .min_by(way => {
        lost = firsts.count(to => copies_in(way, to) == 0)
        (lost, -way.sum(spot => parts[spot.to].panel.area()), effort_of(way, blank))
      })
    else return []
  if best is [only] { [blank.by_itself(only.to)] } else { best }
}
