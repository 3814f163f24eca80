// Looks for ways to get several new parts out of one old piece. It only suggests, since
// `Layout.is_sound` checks each one.
import ./blank { Blank, Shape, Spot, Track }
import ./layout { Layout, Placed, most_parts, placement_of }
import ./panel { Bounds, Mm }
import ./sawing { Sawing, last_can_be_sawn, sawing_for }
import ./work { cut_effort }

// The parts that have been put on a piece, in that order, and the clear board that's left.
pub data Packing { spots: List<Spot>, spaces: List<Bounds> }

// Parts go as near as they can to one corner, filling rows or columns. A thrifty style first looks
// for the place that keeps the most old finish and holes.
data Style {
  from_right: Bool = false,
  from_far: Bool = false,
  by_rows: Bool = false,
  is_thrifty: Bool = false,
}

const styles: List<Style> = [false, true].flat_map(is_thrifty => {
  List.filled_by(8, i => {
    Style { from_right: i % 2 == 1, from_far: i % 4 >= 2, by_rows: i >= 4, is_thrifty }
  })
})

pub fn Packing.new(blank: Blank, spots: [Spot] = []) -> Packing {
  var packing = Packing { spots: [], spaces: blank.clear }
  for spot in spots { packing.put(spot, blank) }

  packing
}

fn Packing.put(edit self, spot: Spot, blank: Blank) {
  @spaces = blank.without(@spaces, spot.place.grown(blank.shop.kerf))
  @spots.push(spot)
}

pub fn copies_in(spots: [Spot], to: Size) -> Size { spots.count(spot => spot.to == to) }

fn Packing.can_take(self, place: Bounds, blank: Blank) -> Bool {
  with_kerf = place.grown(blank.shop.kerf)
  if not @spots.all(spot => spot.place.is_clear_of(with_kerf)) { return false }

  var places = @spots.map(spot => spot.place)
  places.push(place)
  last_can_be_sawn(places, blank.shop.kerf)
}

// Lower is better.
fn Style.rank(self, spot: Spot) -> (Int, Int, Int, Int) {
  along = if @from_right { -spot.place.right.units } else { spot.place.left.units }
  across = if @from_far { -spot.place.far.units } else { spot.place.near.units }
  thrift = if @is_thrifty { spot.effort } else { 0 }
  if @by_rows { (thrift, across, along, spot.effort) } else { (thrift, along, across, spot.effort) }
}

// Adds a part at an anchor or in the corner of a space. Returns false if it finds no such place.
fn Packing.add(edit self, shape: Size, style: Style, blank: Blank) -> Bool {
  if @spots.size == most_parts { return false }
  size = blank.shapes[shape]
  if size.anchors.is_empty() and not @spaces.any(space => size.fits_in(space)) { return false }

  var places = copy size.anchors
  for space in @spaces {
    if not size.fits_in(space) { continue }
    (right, far) = (space.right - size.length, space.far - size.width)
    if style.is_thrifty {
      for x in [space.left, right] {
        for y in [space.near, far] { places.push(blank.spot(shape, x, y)) }
      }
    } else {
      x = if style.from_right { right } else { space.left }
      places.push(blank.spot(shape, x, if style.from_far { far } else { space.near }))
    }
  }

  places.sort_by(spot => style.rank(spot))
  @put(places.first_where(spot => @can_take(spot.place, blank)) else return false, blank)
  true
}

// Adds a part if there's any place for it. If a saw can get it out of a space at all, it can slide
// left, and then nearer, until it meets the space's side or a cut beside another part.
fn Packing.squeeze_in(edit self, shape: Size, blank: Blank) -> Bool {
  if @add(shape, Style {}, blank) { return true }
  if @spots.size == most_parts { return false }
  size = blank.shapes[shape]
  for space in @spaces.filter(it => size.fits_in(it)) {
    xs = stops_past_cuts(
      space.left,
      space.right - size.length,
      @spots.map(it => it.place.right + blank.shop.kerf),
    )
    ys = stops_past_cuts(
      space.near,
      space.far - size.width,
      @spots.map(it => it.place.far + blank.shop.kerf),
    )
    for x in xs {
      for y in ys {
        spot = blank.spot(shape, x, y)
        if @can_take(spot.place, blank) {
          @put(spot, blank)
          return true
        }
      }
    }
  }

  size.tracks.any(track => @slide_in(shape, track, blank))
}

// If a saw can get a part out of a track at all, it can slide toward an anchor until it's there, or
// meets a cut on either side of another part. The anchors have been tried already.
fn Packing.slide_in(edit self, shape: Size, track: Track, blank: Blank) -> Bool {
  (size, space) = (blank.shapes[shape], track.space)
  taken = @spots.map(spot => spot.place.grown(blank.shop.kerf))
  xs = taken.flat_map(it => [it.right, it.left - size.length])
  ys = taken.flat_map(it => [it.far, it.near - size.width])
  corners = if space.width() == size.width {
    xs.filter(x => space.left <= x <= space.right - size.length).map(x => (x, space.near))
  } else {
    ys.filter(y => space.near <= y <= space.far - size.width).map(y => (space.left, y))
  }

  places = corners.filter_map(((x, y)) => blank.spot_on(track, shape, x, y))
  @put(places.first_where(spot => @can_take(spot.place, blank)) else return false, blank)
  true
}

fn stops_past_cuts(least: Mm, most: Mm, past_cuts: [Mm]) -> Set<Mm> {
  Set.of([least] + past_cuts.filter(stop => least < stop <= most))
}

// `limits` has the most of each new part that the piece may have in all, and `worths` what one of
// each is worth. A search that `is_hurried` tries fewer ways.
pub data Wants { limits: List<Size>, worths: List<F64>, is_hurried: Bool = false }

// What a point of effort costs, in square millimeters of board. It's small enough only to settle
// ties.
pub const effort_cost = 0.05

// The wanted shapes, with the most valuable first.
fn Wants.shapes(self, blank: Blank) -> List<Size> {
  var wanted = List<Size>()
  for i, shape in blank.shapes {
    if @limits[shape.to] > 0 and @worths[shape.to] > 0.0 { wanted.push(i) }
  }

  wanted.sort_with((a, b) => @worths[blank.shapes[a].to] > @worths[blank.shapes[b].to])
  wanted
}

// This takes each part to need one cut, since finding the cuts is slow.
pub fn Wants.worth_of(self, spots: [Spot]) -> F64 {
  spots.sum(spot => @worths[spot.to] - effort_cost * F64(spot.effort + cut_effort))
}

fn Packing.wants(self, shape: Size, wants: Wants, blank: Blank) -> Bool {
  to = blank.shapes[shape].to
  copies_in(@spots, to) < wants.limits[to]
}

// Adds wanted parts, the most valuable first, until there's no place for any.
pub fn topped_up(spots: [Spot], wants: Wants, blank: Blank) -> List<Spot> {
  var packing = Packing(blank, spots)
  for shape in wants.shapes(blank) {
    while packing.wants(shape, wants, blank) and packing.squeeze_in(shape, blank) {}
  }

  packing.spots
}

// How many shapes get a turn at going first.
const most_leaders = 6

// Good ways to fill a piece, with the best first. Each has `first` as its first part, if there is
// one.
pub fn good_packings(first: Size?, wants: Wants, blank: Blank) -> List<List<Spot>> {
  shapes = wants.shapes(blank)
  var found = List<List<Spot>>()
  for start in starts(first, blank) {
    var leaders = copy shapes
    leaders.sort_with((a, b) => promise(a, wants, blank) > promise(b, wants, blank))
    leaders.truncate(most_leaders)
    for leader in leaders {
      for is_thrifty in [false, true] {
        if is_thrifty and blank.shapes[leader].anchors.is_empty() { continue }
        if led_by(leader, start, Style { is_thrifty }, shapes, wants, blank) is some(spots) {
          found.push(spots)
        }
      }
    }
  }

  found.sort_with((a, b) => wants.worth_of(a) > wants.worth_of(b))
  found
}

fn starts(first: Size?, blank: Blank) -> List<Packing> {
  to = first else return [Packing(blank)]
  var found = List<Packing>()
  for i, shape in blank.shapes {
    if shape.to != to { continue }
    for style in [
      Style {},
      Style { from_right: true, from_far: true },
      Style { is_thrifty: true },
    ] {
      var packing = Packing(blank)
      if packing.add(i, style, blank) and not found.has(packing) { found.push(packing) }
    }
  }

  found
}

// What a piece with no holes would be worth if it made just this shape.
fn promise(shape: Size, wants: Wants, blank: Blank) -> F64 {
  Shape { to, length, width, .. } = blank.shapes[shape]
  along = (blank.panel.length + blank.shop.kerf).units / (length + blank.shop.kerf).units
  across = (blank.panel.width + blank.shop.kerf).units / (width + blank.shop.kerf).units
  wants.worths[to] * F64(min(min(along * across, most_parts), wants.limits[to]))
}

// Tries each number of the leader, or in a hurry just one and the most, and fills the rest with the
// most valuable shapes that fit.
fn led_by(
  leader: Size,
  take packing: Packing,
  style: Style,
  shapes: [Size],
  wants: Wants,
  blank: Blank,
) -> List<Spot>? {
  var beginnings = List<Packing>()
  while packing.wants(leader, wants, blank) and packing.add(leader, style, blank) {
    if wants.is_hurried { beginnings.truncate(1) }
    beginnings.push(packing)
  }

  var best: List<Spot>? = none, most = 0.0
  for edit filled in beginnings {
    for shape in shapes {
      if shape == leader { continue }
      while filled.wants(shape, wants, blank) and filled.add(shape, Style {}, blank) {}
    }

    worth = wants.worth_of(filled.spots)
    if worth > most {
      most = worth
      best = filled.spots
    }
  }

  best
}

// The same shapes in the same order, put on the piece in each style that has room for them all.
pub fn rearranged(shapes: [Size], blank: Blank) -> List<List<Spot>> {
  var found = List<List<Spot>>()
  for style in styles {
    var packing = Packing(blank)
    if shapes.all(shape => packing.add(shape, style, blank)) and not found.has(packing.spots) {
      found.push(packing.spots)
    }
  }

  found
}

fn sawing_of(spots: [Spot], blank: Blank) -> Sawing {
  sawing_for(blank.panel.outline(), spots.map(spot => spot.place), blank.shop.kerf)
    else panic("a packing can be sawn")
}

pub fn effort_of(spots: [Spot], blank: Blank) -> Int {
  cut_effort * sawing_of(spots, blank).cuts.size + spots.sum(spot => spot.effort)
}

// The parts are numbered in the order that they come off the saw.
pub fn layout_of(spots: [Spot], blank: Blank) -> Layout {
  sawing = sawing_of(spots, blank)
  parts = spots
    .sorted_by(spot => sawing.parts.find(spot.place) else panic("each part is sawn out"))
    .map(spot => Placed { to: spot.to, at: placement_of(spot.place, blank.panel, spot.pose) })
  Layout { parts, cuts: if spots.size == 1 { [] } else { sawing.cuts } }
}
