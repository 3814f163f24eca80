// The mark that tells one plan's papers from another's. It's worked out from the plan, and isn't
// saved, so the same plan always has the same mark.
import json { Json }
import xxh
import ../rules/cut_list { cut_list }
import ../rules/job { Design }
import ../rules/outcome { all_stacks, ticketed }
import ../rules/panel { Hole, Panel }
import ../rules/part { Part }
import ../rules/plan { Plan }
import ../state
import ./instructions { stack_steps }

live mark = mark_of(state.plan)

pub view PlanMark() {
  <span class="plan-mark">"Plan mark " <b>{@mark}</b></span>
}

// The sorting sheet and the cut list can run over several pages, so this is printed on each page.
pub view MarginMark() {
  <p class="print-only margin-mark">"Plan mark {@mark}"</p>
}

// One thing that a plan says. Its parts are named by code, and its stacks by id.
type Fact =
  | part(design: Design, undrilled: Part)
  | hole(design: Design, code: Text, hole: Hole)
  | stack(id: Text, count: Size, steps: List<Text>)
  | ticket(number: Int, stack: Text)
  | cut(code: Text, needed: Size, to_cut: Size)

Fact is Json

fn facts_of(plan: Plan) -> List<Fact> {
  var facts = List<Fact>()
  for (design, batches) in [(Design.previous, plan.stock), (Design.revised, plan.needs)] {
    for part in batches.map(batch => batch.part) {
      facts.push(:part(design, Part { ..part, panel: Panel { ..part.panel, holes: [] } }))
      for hole in part.panel.holes { facts.push(:hole(design, part.code, hole)) }
    }
  }

  stacks = all_stacks(plan)
  for stack in stacks {
    facts.push(:stack(stack.id(), stack.count, stack_steps(stack, plan.shop.kerf)))
  }

  for i, stack in ticketed(stacks) { facts.push(:ticket(i + 1, stack.id())) }
  for line in cut_list(plan) { facts.push(:cut(line.part.code, line.needed, line.to_cut)) }

  facts
}

// The facts are sorted, since a list's order matters only if it renumbers a ticket or rewords a
// step. The mark is all digits, which are harder to mishear than letters.
fn mark_of(plan: Plan) -> Text {
  lines = facts_of(plan).map(fact => json.encode(fact)).sorted()
  number = Int(xxh.xxh32(lines.join("\n"))) % 100_000_000
  "{(number / 10_000).zero_pad(4)}-{(number % 10_000).zero_pad(4)}"
}
