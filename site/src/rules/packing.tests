import random
import ./fit { Placement, Shop, is_sound }
import ./layout { footprint }
import ./panel { Bore, Edge, Grain, Hole, Panel }
import ./part { Batch, Part }
import ./pose { all_poses }
import ./search { best_fit }

const sharing = Shop { can_flip: false, can_make_several: true }

fn part_of(panel: Panel, code: Str = "P") -> Part { Part { code, name: "", quantity: 1, panel } }

fn blank_of(piece: Panel, parts: [Part], shop: Shop) -> Blank {
  Blank(part_of(piece), parts, parts.map(part => best_fit(piece, part.panel, shop)), shop)
}

fn is_accepted(spots: [Spot], blank: Blank, parts: [Part], shop: Shop) -> Bool {
  layout_of(spots, blank).is_sound(blank.panel, parts.map(part => Batch { part, count: 1 }), shop)
}

fn most_made(piece: Panel, part: Panel, shop: Shop = sharing) -> Int {
  blank = blank_of(piece, [part_of(part)], shop)
  spots = good_packings(none, Wants { limits: [20], worths: [1000.0] }, blank).first() else return 0
  expect is_accepted(spots, blank, [part_of(part)], shop)
  spots.size
}

const door = Panel { length: 2016, width: 497, thickness: 18, grain: :lengthwise }

test "a door makes two rows of fronts, or one across its grain, and never more than 12 blocks" {
  front = Panel { ..door, length: 417, width: 180 }
  expect most_made(door, front) == 8
  expect most_made(door, Panel { ..front, grain: :crosswise }) == 10
  expect most_made(door, Panel { ..door, length: 100, width: 100, grain: :any }) == 12
}

test "parts go on both sides of a hole, if they clear it" {
  top = Panel { ..door, length: 1100, width: 400, holes: [Hole { x: 550, y: 200, diameter: 35 }] }
  expect most_made(top, Panel { ..top, length: 529.5, holes: [] }) == 2
  expect most_made(top, Panel { ..top, length: 529.51, holes: [] }) == 0
}

fn mm(whole: Int) -> Mm { Mm.units(100 * whole) }

// Whole millimeters and even diameters, so that trying every millimeter misses nothing.
fn small_panel(edit rng: random.Rng, least: Int, most_holes: Int) -> Panel {
  (length, width) = (least + rng.below(4), least + rng.below(4))
  bores: List<Bore> = [:through, :face_a(1), :face_b(1)]
  Panel {
    length: mm(length),
    width: mm(width),
    thickness: 2,
    grain: Grain.all[rng.below(3)],
    finished: Edge.all.filter(_ => rng.below(2) == 0),
    holes: List.filled_by(rng.below(most_holes + 1), _ => Hole {
      x: mm(1 + rng.below(length - 1)),
      y: mm(1 + rng.below(width - 1)),
      diameter: 2,
      bore: bores[rng.below(3)],
    }),
  }
}

fn has_room_for(part: Panel, spots: [Spot], piece: Panel, shop: Shop) -> Bool {
  for pose in all_poses {
    for x in 0..12 {
      for y in 0..12 {
        at = Placement { pose, x: mm(x), y: mm(y) }
        if not is_sound(piece, part, at, shop) { continue }
        places = spots.map(spot => spot.place) + [footprint(piece, part, at)]
        if sawing_for(piece.outline(), places, shop.kerf) is not none { return true }
      }
    }
  }

  false
}

test "once a piece is topped up, no wanted part can be sawn from any millimeter of it" {
  set_time_limit(120s)
  var rng = random.new(8), crowded = 0
  for _ in 0..150 {
    shop = Shop {
      ..sharing,
      can_flip: rng.below(2) == 0,
      clearance: mm(rng.below(2)),
      kerf: mm(rng.below(2)),
    }

    piece = small_panel(edit rng, 10, 2)
    parts = ["a", "b", "c"].map(code => part_of(small_panel(edit rng, 2, 1), code))
    blank = blank_of(piece, parts, shop)
    if blank.shapes.is_empty() { continue }

    // Parts that are strewn about leave more awkward offcuts than the packer would.
    var packing = Packing(blank)
    for _ in 0..rng.below(6) {
      _ = packing.add(rng.below(blank.shapes.size), styles[rng.below(styles.size)], blank)
    }

    wants = Wants { limits: parts.map(_ => rng.below(6)), worths: [1.0, 2.0, 3.0] }
    spots = topped_up(packing.spots, wants, blank)
    expect spots.is_empty() or is_accepted(spots, blank, parts, shop)
    if spots.size >= 4 { crowded += 1 }
    for to, part in parts {
      if copies_in(spots, to) < wants.limits[to] and spots.size < 12 {
        expect not has_room_for(part.panel, spots, piece, shop)
      }
    }
  }

  expect crowded > 50
}
