// A plan as the page shows and prints it: stacks of like pieces that share a fate, and their
// totals.
import ./fit { Placement, is_sound }
import ./part { Batch, Part }
import ./plan { Lot, Plan }
import ./work { Work, work_for }

pub table Fate | label: Str {
  reuse        | "Use as is"
  rework       | "Rework"
  scrap        | "Scrap"
}

pub data Pairing { part: Part, at: Placement, work: Work }

pub fn Pairing.new(piece: Part, part: Part, at: Placement) -> Pairing {
  Pairing { part, at, work: work_for(piece.panel, part.panel, at) }
}

// A stack with no pairing is scrap.
pub data Stack { piece: Part, count: Size, pairing: Pairing? }

pub fn Stack.fate(self) -> Fate {
  claim (result == :scrap) == (@pairing is none)
  claim if @pairing is some(paired) { (result == :rework) == paired.work.is_needed() }

  pairing = @pairing else return :scrap
  if pairing.work.is_needed() { :rework } else { :reuse }
}

pub fn Stack.new_code(self) -> Text? { @pairing.map(pairing => pairing.part.code) }

pub fn Stack.has_new_role(self) -> Bool { @new_code() is some(code) and code != @piece.code }

// Tells a stack from the others in its plan, and stays the same when the plan changes.
pub fn Stack.id(self) -> Text { "{@piece.code.size}:{@piece.code}>{@new_code() else ""}" }

// The stack is one of the plan's lots, and its work is that of the lot's placement.
spec fn Stack.is_lot(self, lot: Lot, plan: Plan) -> Bool {
  pairing = @pairing else return false
  @piece == plan.stock[lot.from].part
    and @count == lot.count
    and pairing.part == plan.needs[lot.to].part
    and pairing.at == lot.at
    and pairing.work == work_for(@piece.panel, pairing.part.panel, pairing.at)
}

// How many of a new part these stacks make.
pub spec fn pieces_made(stacks: [Stack], part: Part) -> Int {
  stacks.sum(stack => if stack.pairing is some(pairing) and pairing.part == part {
    stack.count
  } else {
    0
  })
}

// The stacks that one old part's pieces are sorted into.
pub fn stacks_of(plan: Plan, from: Size) -> List<Stack> {
  require from < plan.stock.size
  claim result.sum(stack => stack.count) == plan.stock[from].count
  claim every stack in result { stack.piece == plan.stock[from].part }
  claim every stack in result {
    if stack.pairing is some(pairing) {
      is_sound(stack.piece.panel, pairing.part.panel, pairing.at, plan.shop)
    }
  }

  claim every stack in result {
    stack.pairing is none or any lot in plan.lots { stack.is_lot(lot, plan) }
  }

  claim every part: Part {
    pieces_made(result, part) == plan.lots.sum(lot => {
      if lot.from == from and plan.needs[lot.to].part == part { lot.count } else { 0 }
    })
  }

  piece = plan.stock[from].part
  var stacks = List<Stack>()
  for i, lot in plan.lots {
    invariant stacks.sum(stack => stack.count)
      == plan.lots[..i].sum(done => if done.from == from { done.count } else { 0 })

    if lot.from == from {
      stacks.push(Stack {
        piece,
        count: lot.count,
        pairing: Pairing(piece, plan.needs[lot.to].part, lot.at),
      })
    }
  }

  // The lots are in the order that they were decided, which would renumber the tickets at each
  // lock.
  stacks.sort_by(stack => (stack.has_new_role(), stack.new_code() else ""))
  if plan.scrapped[from] > 0 {
    stacks.push(Stack { piece, count: plan.scrapped[from], pairing: none })
  }

  stacks
}

pub fn all_stacks(plan: Plan) -> List<Stack> {
  claim result.sum(stack => stack.count) == plan.stock.sum(batch => batch.count)
  claim every piece: Part {
    result.sum(stack => if stack.piece == piece { stack.count } else { 0 })
      == plan.stock.sum(batch => if batch.part == piece { batch.count } else { 0 })
  }

  claim every stack in result {
    stack.pairing is none or any lot in plan.lots { stack.is_lot(lot, plan) }
  }

  claim every part: Part {
    pieces_made(result, part)
      == plan.lots.sum(lot => if plan.needs[lot.to].part == part { lot.count } else { 0 })
  }

  var stacks = List<Stack>()
  for from in 0..plan.stock.size {
    invariant every part: Part {
      pieces_made(stacks, part) == plan.lots.sum(lot => {
        if lot.from < from and plan.needs[lot.to].part == part { lot.count } else { 0 }
      })
    }

    stacks.append(stacks_of(plan, from))
  }

  stacks
}

// The stacks that get a ticket, in the order of the tickets' numbers.
pub fn ticketed(stacks: [Stack]) -> List<Stack> { stacks.filter(stack => stack.fate() == :rework) }

pub fn count_with(fate: Fate, stacks: [Stack]) -> Int {
  stacks.sum(stack => if stack.fate() == fate { stack.count } else { 0 })
}

// The new board that the salvaged pieces save, in square millimeters.
pub fn area_saved(plan: Plan) -> i128 {
  plan.lots.sum(lot => i128(lot.count) * plan.needs[lot.to].part.panel.area())
}

// The largest job that the page accepts has more square millimeters than an Int holds.
pub fn area_of(batches: [Batch]) -> i128 {
  batches.sum(batch => i128(batch.count) * batch.part.panel.area())
}
