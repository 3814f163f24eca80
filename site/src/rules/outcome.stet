// A plan as the page shows and prints it: stacks of like pieces that share a fate, and their
// totals.
import ./fit { Placement, is_sound }
import ./layout { footprint }
import ./overrides { Lock, Makes, Share }
import ./panel { Bounds }
import ./part { Batch, Part }
import ./plan { Lot, Plan }
import ./sawing { SawCut }
import ./work { Work, work_for }

pub table Fate | label: Str {
  reuse        | "Use as is"
  rework       | "Rework"
  scrap        | "Scrap"
}

pub data Pairing { part: Part, at: Placement, work: Work }

pub fn Pairing.new(piece: Part, part: Part, at: Placement) -> Pairing {
  Pairing { part, at, work: work_for(piece.panel, part.panel, at) }
}

// Each piece makes all of `pairings`, so a stack with none is scrap. If it has several, `cuts` free
// them, in place of the cuts in each one's work.
pub data Stack { piece: Part, count: Size, pairings: List<Pairing> = [], cuts: List<SawCut> = [] }

pub fn Stack.fate(self) -> Fate {
  claim (result == :scrap) == @pairings.is_empty()
  claim (result == :reuse) == (@pairings.size == 1 and not @pairings[0].work.is_needed())

  if @pairings.is_empty() { return :scrap }
  if @pairings.size > 1 or @pairings[0].work.is_needed() { :rework } else { :reuse }
}

// The codes of the parts that one piece makes, in order, and each as often as it's made.
pub fn Stack.codes(self) -> List<Text> { @pairings.map(pairing => pairing.part.code).sorted() }

// Each part once, in the order that they're numbered.
pub fn Stack.parts(self) -> List<Part> {
  var parts = List<Part>()
  for pairing in @pairings {
    if not parts.any(part => part.code == pairing.part.code) { parts.push(pairing.part) }
  }

  parts
}

pub fn Stack.places(self) -> List<Bounds> {
  @pairings.map(pairing => footprint(@piece.panel, pairing.part.panel, pairing.at))
}

pub fn Stack.makes(self, code: Str) -> Bool { @pairings.any(pairing => pairing.part.code == code) }

// A lock that holds `count` of its pieces to their parts.
pub fn Stack.as_lock(self, count: Size) -> Lock {
  require not @pairings.is_empty()

  Lock { piece: @piece.code, makes: Makes.of(@shares(), @cuts.size), count }
}

pub fn Stack.is_cut_as(self, lock: Lock) -> Bool {
  @piece.code == lock.piece and match lock.makes {
    :one(_) => @codes() == lock.codes()
    :several(shares, _) => @shares() == shares
  }
}

fn Stack.shares(self) -> List<Share> {
  @pairings.map(it => Share { part: it.part.code, at: it.at })
}

pub fn Stack.has_new_role(self) -> Bool { not @pairings.is_empty() and not @makes(@piece.code) }

// Tells a stack from the others in its plan, and stays the same when the plan changes. It's part of
// the plan's mark.
pub fn Stack.id(self) -> Text {
  piece = "{@piece.code.size}:{@piece.code}"
  if @pairings.size <= 1 { return "{piece}>{@codes().join("")}" }
  "+{piece}{@codes().map(code => ">{code.size}:{code}").join("")}"
}

// The stack is one of the plan's lots, with its cuts, and with the work of each of its placements.
spec fn Stack.is_lot(self, lot: Lot, plan: Plan) -> Bool {
  @piece == plan.stock[lot.from].part
    and @count == lot.count
    and @cuts == lot.layout.cuts
    and @pairings.size == lot.layout.parts.size
    and every i in 0..@pairings.size {
      @pairings[i].part == plan.needs[lot.layout.parts[i].to].part
        and @pairings[i].at == lot.layout.parts[i].at
        and @pairings[i].work == work_for(@piece.panel, @pairings[i].part.panel, @pairings[i].at)
    }
}

// How many of a new part these stacks make.
pub spec fn pieces_made(stacks: [Stack], part: Part) -> Int {
  stacks.sum(stack => stack.made(part))
}

spec fn Stack.made(self, part: Part) -> Int {
  @pairings.sum(pairing => if pairing.part == part { @count } else { 0 })
}

pub spec fn made_by(lot: Lot, part: Part, plan: Plan) -> Int {
  lot.layout.parts.sum(placed => {
    if placed.to < plan.needs.size and plan.needs[placed.to].part == part { lot.count } else { 0 }
  })
}

fn stack_of(lot: Lot, plan: Plan) -> Stack {
  require lot.from < plan.stock.size and lot.layout.parts.all(placed => placed.to < plan.needs.size)
  claim result.is_lot(lot, plan)
  claim every part: Part { result.made(part) == made_by(lot, part, plan) }

  piece = plan.stock[lot.from].part
  Stack {
    piece,
    count: lot.count,
    pairings: lot.layout.parts.map(placed => Pairing(piece, plan.needs[placed.to].part, placed.at)),
    cuts: lot.layout.cuts,
  }
}

// The stacks that one old part's pieces are sorted into.
pub fn stacks_of(plan: Plan, from: Size) -> List<Stack> {
  require from < plan.stock.size
  claim result.sum(stack => stack.count) == plan.stock[from].count
  claim every stack in result { stack.piece == plan.stock[from].part }
  claim every stack in result {
    every pairing in stack.pairings {
      is_sound(stack.piece.panel, pairing.part.panel, pairing.at, plan.shop)
    }
  }

  claim every stack in result {
    stack.pairings.is_empty() or any lot in plan.lots { stack.is_lot(lot, plan) }
  }

  claim every part: Part {
    pieces_made(result, part) == plan.lots.sum(lot => {
      if lot.from == from { made_by(lot, part, plan) } else { 0 }
    })
  }

  piece = plan.stock[from].part
  var stacks = List<Stack>()
  for i, lot in plan.lots {
    invariant stacks.sum(stack => stack.count)
      == plan.lots[..i].sum(done => if done.from == from { done.count } else { 0 })

    if lot.from == from { stacks.push(stack_of(lot, plan)) }
  }

  // The lots are in the order that they were decided, which would renumber the tickets at each
  // lock.
  stacks.sort_by(stack => (stack.has_new_role(), 0 - stack.pairings.size, stack.codes()))
  if plan.scrapped[from] > 0 { stacks.push(Stack { piece, count: plan.scrapped[from] }) }

  stacks
}

pub fn all_stacks(plan: Plan) -> List<Stack> {
  claim result.sum(stack => stack.count) == plan.stock.sum(batch => batch.count)
  claim every piece: Part {
    result.sum(stack => if stack.piece == piece { stack.count } else { 0 })
      == plan.stock.sum(batch => if batch.part == piece { batch.count } else { 0 })
  }

  claim every stack in result {
    stack.pairings.is_empty() or any lot in plan.lots { stack.is_lot(lot, plan) }
  }

  claim every part: Part {
    pieces_made(result, part) == plan.lots.sum(lot => made_by(lot, part, plan))
  }

  var stacks = List<Stack>()
  for from in 0..plan.stock.size {
    invariant every part: Part {
      pieces_made(stacks, part) == plan.lots.sum(lot => {
        if lot.from < from { made_by(lot, part, plan) } else { 0 }
      })
    }

    stacks.append(stacks_of(plan, from))
  }

  stacks
}

// The stacks that get a ticket, in the order of the tickets' numbers.
pub fn ticketed(stacks: [Stack]) -> List<Stack> { stacks.filter(stack => stack.fate() == :rework) }

pub fn count_with(fate: Fate, stacks: [Stack]) -> Int {
  stacks.sum(stack => if stack.fate() == fate { stack.count } else { 0 })
}

// How many pieces make just these parts.
pub fn pieces_in(stacks: [Stack], piece: Str, codes: [Text]) -> Size {
  stacks.first_where(stack => stack.piece.code == piece and stack.codes() == codes)?.count else 0
}

// How many pieces make this part, whatever else they make.
pub fn pieces_making(stacks: [Stack], piece: Str, part: Str) -> Size {
  stacks.sum(stack => if stack.piece.code == piece and stack.makes(part) { stack.count } else { 0 })
}

pub fn parts_made(stacks: [Stack]) -> Int { stacks.sum(stack => stack.count * stack.pairings.size) }

// The new board that the salvaged pieces save, in square millimeters.
pub fn area_saved(plan: Plan) -> i128 {
  plan.lots.sum(lot => {
    i128(lot.count) * lot.layout.parts.sum(placed => plan.needs[placed.to].part.panel.area())
  })
}

// The largest job that the page accepts has more square millimeters than an Int holds.
pub fn area_of(batches: [Batch]) -> i128 {
  batches.sum(batch => i128(batch.count) * batch.part.panel.area())
}
