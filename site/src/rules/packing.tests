import random
import ../testing/panels { hole_in_edge, mm, small_panel }
import ./fit { Placement, Shop, is_sound }
import ./layout { footprint }
import ./panel { Bore, Edge, Hole, Panel }
import ./part { Batch, Part }
import ./pose { all_poses }
import ./search { best_fit }

const sharing = Shop { can_flip: false, can_make_several: true }

fn part_of(panel: Panel, code: Str = "P") -> Part { Part { code, name: "", quantity: 1, panel } }

fn blank_of(piece: Panel, parts: [Part], shop: Shop) -> Blank {
  Blank(part_of(piece), parts, parts.map(part => best_fit(piece, part.panel, shop)), shop)
}

fn is_accepted(spots: [Spot], blank: Blank, parts: [Part], shop: Shop) -> Bool {
  layout_of(spots, blank).is_sound(blank.panel, parts.map(part => Batch { part, count: 1 }), shop)
}

fn most_made(piece: Panel, part: Panel, shop: Shop = sharing) -> Int {
  blank = blank_of(piece, [part_of(part)], shop)
  spots = good_packings(none, Wants { limits: [20], worths: [1000.0] }, blank).first() else return 0
  expect is_accepted(spots, blank, [part_of(part)], shop)
  spots.size
}

const door = Panel { length: 2016, width: 497, thickness: 18, grain: :lengthwise }

test "a door makes two rows of fronts, or one across its grain, and never more than 12 blocks" {
  front = Panel { ..door, length: 417, width: 180 }
  expect most_made(door, front) == 8
  expect most_made(door, Panel { ..front, grain: :crosswise }) == 10
  expect most_made(door, Panel { ..door, length: 100, width: 100, grain: :any }) == 12
}

test "parts go on both sides of a hole, if they clear it" {
  top = Panel { ..door, length: 1100, width: 400, holes: [Hole { x: 550, y: 200, diameter: 35 }] }
  expect most_made(top, Panel { ..top, length: 529.5, holes: [] }) == 2
  expect most_made(top, Panel { ..top, length: 529.51, holes: [] }) == 0
}

const in_faces: List<Bore> = [:through, :face_a(1), :face_b(1)]

fn has_room_for(part: Panel, spots: [Spot], piece: Panel, shop: Shop) -> Bool {
  for pose in all_poses {
    for x in 0..12 {
      for y in 0..12 {
        at = Placement { pose, x: mm(x), y: mm(y) }
        if not is_sound(piece, part, at, shop) { continue }
        places = spots.map(spot => spot.place) + [footprint(piece, part, at)]
        if sawing_for(piece.outline(), places, shop.kerf) is not none { return true }
      }
    }
  }

  false
}

// Its holes are deep beside the parts' sizes, so that one part often lies beside another's.
fn add_dowels(edit panel: Panel, deepest: Int, edit rng: random.Rng) {
  for edge in Edge.all {
    if rng.below(2) == 0 { continue }
    along = 1 + rng.below(panel.edge_length(edge).units / 100 - 1)
    panel.holes.push(hole_in_edge(panel, edge, along, 1 + rng.below(deepest)))
  }
}

test "once a piece is topped up, no wanted part can be sawn from any millimeter of it" {
  set_time_limit(120s)
  has_dowels = each(false, true)
  var rng = random.new(8), crowded = 0
  for _ in 0..150 {
    shop = Shop {
      ..sharing,
      can_flip: rng.below(2) == 0,
      clearance: mm(rng.below(2)),
      kerf: mm(rng.below(2)),
    }

    var piece = small_panel(edit rng, 10, 13, 2, in_faces)
    var parts: List<Part> =
      ["a", "b", "c"].map(code => part_of(small_panel(edit rng, 2, 5, 1, in_faces), code))
    if has_dowels {
      add_dowels(edit piece, 6, edit rng)
      for edit part in parts { add_dowels(edit part.panel, 2, edit rng) }
    }

    blank = blank_of(piece, parts, shop)
    if blank.shapes.is_empty() { continue }

    // Parts that are strewn about leave more awkward offcuts than the packer would.
    var packing = Packing(blank)
    for _ in 0..rng.below(6) {
      _ = packing.add(rng.below(blank.shapes.size), styles[rng.below(styles.size)], blank)
    }

    wants = Wants { limits: parts.map(_ => rng.below(6)), worths: [1.0, 2.0, 3.0] }
    spots = topped_up(packing.spots, wants, blank)
    expect spots.is_empty() or is_accepted(spots, blank, parts, shop)
    if spots.size >= 4 { crowded += 1 }
    for to, part in parts {
      if copies_in(spots, to) < wants.limits[to] and spots.size < 12 {
        expect not has_room_for(part.panel, spots, piece, shop)
      }
    }
  }

  expect crowded > 50
}

test "a part slides along a hole in an edge, to make room for a strip beside it" {
  pose = all_poses[each(0..8)]
  dowel = Hole { x: 0, y: 100, diameter: 8, bore: :edge(:w1, 40) }
  top = Panel { length: 500, width: 200, thickness: 18, holes: [dowel] }
  shelf = part_of(Panel { ..top, length: 459 }, "H")
  strip = part_of(Panel { ..top, length: 20, width: 80, holes: [] }, "K")
  (piece, parts) = (pose.lay(top), [shelf, strip])
  blank = blank_of(piece, parts, sharing)

  // The strip is in the corner that the shelf would have if it weren't trimmed.
  place = pose.move_bounds(strip.panel.outline(), top.length, top.width)
  shape = blank.shapes.find_where(it => it.to == 1 and it.length == place.length())
    else panic("the strip fits")
  wants = Wants { limits: [1, 1], worths: [2.0, 1.0] }
  spots = topped_up([blank.spot(shape, place.left, place.near)], wants, blank)
  expect spots.map(spot => spot.to) == [1, 0] and is_accepted(spots, blank, parts, sharing)
}
