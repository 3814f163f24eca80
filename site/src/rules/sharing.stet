// Shares the old pieces out among the new parts, when a piece may make several. It only suggests.
import ./blank { Blank, Spot, in_code_order }
import ./layout { most_parts }
import ./packing { Wants, copies_in, effort_cost, effort_of, good_packings, rearranged, topped_up }
import ./part { Part }
import ./simplex { Mix, Recipe }

// Pieces of old part number `from` that are the planner's to cut up. Each has to make `first`,
// which has been counted as made already, and none may make a part that's `barred`.
pub data Supply { from: Size, count: Size, first: Size? = none, barred: List<Size> = [] }

// So many pieces of supply number `supply`, cut alike. With no spots, they're scrap.
pub data Allotment { supply: Size, count: Size, spots: List<Spot> }

// A proposal in the making. `spare` has the pieces of each supply that are in no allotment yet, and
// `unmet` how many of each new part are still needed.
pub type Proposal {
  blanks: [Blank],
  parts: [Part],
  supplies: [Supply],
  spare: List<Size>,
  unmet: List<Size>,
  pub readonly allotments: List<Allotment>,
}

pub fn Proposal.new(blanks: [Blank], parts: [Part], supplies: [Supply], unmet: [Size]) -> Proposal {
  Proposal { blanks, parts, supplies, spare: supplies.map(it => it.count), unmet, allotments: [] }
}

fn Proposal.blank(self, supply: Size) -> read Blank { @blanks[@supplies[supply].from] }

// The parts that these spots take off the cut list.
fn Proposal.extras(self, supply: Size, spots: [Spot]) -> List<Size> {
  var extras = spots.map(spot => spot.to)
  if @supplies[supply].first is some(to) and extras.find(to) is some(at) { _ = extras.remove(at) }
  extras
}

// How many more pieces can be cut this way.
fn Proposal.room(self, supply: Size, spots: [Spot]) -> Size {
  extras = @extras(supply, spots)
  var count = @spare[supply]
  for to in extras {
    count = min(count, @unmet[to] / extras.count(other => other == to))
  }

  count
}

// Cuts up to `most` more pieces this way, and returns how many that was.
pub fn Proposal.cut(edit self, supply: Size, spots: [Spot], most: Size) -> Size {
  count = min(most, @room(supply, spots))
  if count == 0 { return 0 }
  @spare[supply] -= count
  for to in @extras(supply, spots) { @unmet[to] -= count }

  @allotments.push(Allotment { supply, count, spots })
  count
}

// What a piece of a supply may make, if it `has` these parts that are off the cut list already.
fn Proposal.wants(self, supply: Size, worths: [F64], has: [Size] = []) -> Wants {
  var limits: List<Size> = @unmet.map(count => min(count, most_parts))
  for to in @supplies[supply].barred { limits[to] = 0 }

  for to in has { limits[to] += 1 }

  if @supplies[supply].first is some(to) { limits[to] += 1 }
  Wants { limits, worths, is_hurried: @supplies.size > 12 }
}

fn Proposal.areas(self) -> List<F64> { @parts.map(part => F64(part.panel.area())) }

fn Proposal.area_of(self, spots: [Spot]) -> Int { spots.sum(it => @parts[it.to].panel.area()) }

// Lower is better: the most new board saved, then the least work, and then the smallest offcuts.
pub fn Proposal.score(self) -> (i128, i128, i128) {
  var saved = i128(0), effort = i128(0), used = i128(0)
  for allotment in @allotments {
    saved += i128(allotment.count) * @area_of(allotment.spots)
    effort += i128(allotment.count) * effort_of(allotment.spots, @blank(allotment.supply))
    used += i128(allotment.count) * @blank(allotment.supply).panel.area()
  }

  (-saved, effort, used)
}

// A way to cut one piece of a supply. `worth` weighs up all three parts of the score.
data Pattern { supply: Size, spots: List<Spot>, worth: F64 }

// What a square millimeter of old board costs, against one that's saved.
const old_board_cost = 0.000_000_04

// Pieces that have to make a first part are worth just what this gains over making it alone.
fn Proposal.pattern(self, supply: Size, spots: [Spot]) -> Pattern {
  blank = @blank(supply)
  worth_of = F64(@area_of(spots)) - effort_cost * F64(effort_of(spots, blank))
  without = match @least(supply) {
    [] => old_board_cost * F64(blank.panel.area())
    least => F64(@area_of(least)) - effort_cost * F64(effort_of(least, blank))
  }

  Pattern { supply, spots, worth: worth_of - without }
}

// What a piece of this supply makes if nothing more is planned for it.
fn Proposal.least(self, supply: Size) -> List<Spot> {
  if @supplies[supply].first is some(to) { [@blank(supply).by_itself(to)] } else { [] }
}

// How many times to look for new patterns, if each look is at this many supplies. A long list gets
// fewer, so as not to keep anyone waiting, and so do the odd pieces that the first mix leaves.
fn rounds_for(supplies: Int, is_first: Bool) -> Int {
  if is_first { (160 / supplies).clamp(4, 16) } else { (24 / supplies).clamp(1, 6) }
}

// Finds the best mix of patterns as if pieces could be cut in fractions, cuts the whole pieces of
// that mix, and does the same with what's left.
pub fn Proposal.cut_by_best_mix(edit self) {
  var patterns = List<Pattern>(), is_first = true
  for supply, given in @supplies {
    for to in in_code_order(@parts) {
      if given.first is none
          and not given.barred.has(to)
          and @blank(supply).alone[to] is some(spot) {
        patterns.push(@pattern(supply, [spot]))
      }
    }
  }

  loop {
    supplies = @spare.count(spare => spare > 0)
    if supplies == 0 { return }
    patterns.retain(pattern => @room(pattern.supply, pattern.spots) > 0)
    var amounts = @best_mix(edit patterns, rounds_for(supplies, is_first))
    amounts.sort_with((a, b) => a.1 > b.1)
    has_whole = (amounts.first() else return).1 > 0.999
    for place, (i, amount) in amounts {
      // If there are only fractions, those over a half are rounded up, and so is the largest.
      whole = if has_whole { amount + 0.001 } else if place == 0 { 1.0 } else { amount + 0.499 }
      count = whole.floor().to_int() else panic("an amount is within its supply")
      _ = @cut(patterns[i].supply, patterns[i].spots, count)
    }

    is_first = false
  }
}

// Returns the amount of each pattern that's in the mix. The mix's prices say what each part is
// worth to it, and the packer looks for patterns that would pay at those prices.
fn Proposal.best_mix(self, edit patterns: List<Pattern>, rounds: Int) -> List<(Size, F64)> {
  var limits = copy @spare, rows: List<Size> = List.filled(@parts.size, 0)
  for to in in_code_order(@parts) {
    rows[to] = limits.size
    limits.push(@unmet[to])
  }

  var mix = Mix(limits)
  for pattern in patterns { mix.add(@recipe(pattern, rows)) }

  mix.improve()
  areas = @areas()
  for _ in 0..rounds {
    known = patterns.size
    worths = List.filled_by(areas.size, to => areas[to] - mix.prices[rows[to]])
    var ideas = List<(Size, List<Spot>)>()
    for (i, _) in mix.contents() { ideas.append(@lighter(patterns[i])) }

    for supply, spare in @spare {
      if spare == 0 { continue }
      for spots in good_packings(@supplies[supply].first, @wants(supply, worths), @blank(supply)) {
        ideas.push((supply, spots))
      }
    }

    for (supply, spots) in ideas {
      if spots.size == 1 or not @may_pay(supply, spots, mix, rows) { continue }
      pattern = @pattern(supply, spots)
      if mix.would_gain(@recipe(pattern, rows)) {
        mix.add(@recipe(pattern, rows))
        patterns.push(pattern)
      }
    }

    if patterns.size == known { break }
    mix.improve()
  }

  mix.contents()
}

// The pattern with one part fewer, for each of its new parts, in case that's less work elsewhere.
fn Proposal.lighter(self, pattern: Pattern) -> List<(Size, List<Spot>)> {
  var found = List<(Size, List<Spot>)>()
  if pattern.spots.size <= 2 { return found }
  for to in Set.of(@extras(pattern.supply, pattern.spots)) {
    var spots = copy pattern.spots
    _ = spots.remove(spots.find_last_where(spot => spot.to == to) else panic("it's an extra"))
    found.push((pattern.supply, spots))
  }

  found
}

// Whether a packing would pay if it took no work, which is quick to tell.
fn Proposal.may_pay(self, supply: Size, spots: [Spot], mix: Mix, rows: [Size]) -> Bool {
  mix.would_gain(@recipe(Pattern { supply, spots, worth: F64(@area_of(spots)) }, rows))
}

fn Proposal.recipe(self, pattern: Pattern, rows: [Size]) -> Recipe {
  parts = @extras(pattern.supply, pattern.spots).map(to => rows[to])
  Recipe { worth: pattern.worth, uses: [pattern.supply] + parts }
}

// How an old part is cut to make these new ones, which are in the order of their numbers.
pub type Settled = Map<(Size, List<Size>), List<Spot>>

// Puts every piece and offcut to use that can make a part that's still needed. Pieces of one old
// part that make the same parts end up cut alike, and like those of `settled` if any are the same.
pub fn Proposal.use_up(edit self, take settled: Settled) {
  for supply in 0..@supplies.size { _ = @cut(supply, @least(supply), @spare[supply]) }

  areas = @areas()
  for allotment in replace(edit @allotments, []) {
    (supply, from) = (allotment.supply, @supplies[allotment.supply].from)
    var left = allotment.count
    while left > 0 {
      wants = @wants(supply, areas, has: @extras(supply, allotment.spots))
      var spots = @fullest(allotment.spots, wants, @blank(supply))
      while settled.get((from, parts_in(spots))) is some(known) and known != spots {
        spots = topped_up(known, wants, @blank(supply))
      }

      count = @take_added(allotment.spots, spots, left)
      left -= count
      if spots.is_empty() { continue }
      @allotments.push(Allotment { supply, count, spots })
      settled[(from, parts_in(spots))] = spots
    }
  }
}

pub fn parts_in(spots: [Spot]) -> List<Size> { spots.map(spot => spot.to).sorted() }

// Takes what `fuller` adds to `spots` off the cut list, for up to `most` pieces. Returns how many.
fn Proposal.take_added(edit self, spots: [Spot], fuller: [Spot], most: Size) -> Size {
  added = Map.of(fuller, it => (it.to, copies_in(fuller, it.to) - copies_in(spots, it.to)))
  var count = most
  for to, more in added {
    if more > 0 { count = min(count, @unmet[to] / more) }
  }

  for to, more in added { @unmet[to] -= count * more }

  count
}

// The same parts, with as much more as can be found room for, and arranged for the least work.
fn Proposal.fullest(self, spots: [Spot], wants: Wants, blank: Blank) -> List<Spot> {
  if spots.is_empty() {
    largest = topped_up([], wants, blank).first() else return []
    return @fullest([blank.by_itself(largest.to)], wants, blank)
  }

  ways = [spots[..]] + rearranged(spots.map(spot => spot.shape), blank)
  ways
      .map(way => topped_up(way, wants, blank))
      .min_by(way => (-@area_of(way), effort_of(way, blank)))
    else panic("there's the way that it was")
}
