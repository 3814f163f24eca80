// Puts a stack's work into sentences for whoever has the piece on the bench.
import ../rules/fit { Kerf }
import ../rules/outcome { Pairing, Stack }
import ../rules/panel { Bounds, Edge, Hole, Panel, mm_text }
import ../rules/part { Part }
import ../rules/pose { Pose }
import ../rules/sawing { SawCut }
import ../rules/work { Cut, Work }
import ./words { numbers_text }

pub fn stack_steps(stack: Stack, kerf: Kerf) -> List<Text> {
  if stack.pairings.size <= 1 {
    return stack.pairings.flat_map(pairing => steps_for(stack.piece, pairing))
  }

  places = stack.places()
  var steps: List<Text> = ["{laying_step(Pose {})} Put each bit back that way after each cut."]
  for i, cut in stack.cuts {
    bit: Text = if i == 0 { "the piece ({bit_size(cut.bit)})" } else { bit_name(cut.bit, places) }
    steps.push(sawing_step(bit, cut, places, kerf))
  }

  // Parts that take just the same steps share them.
  var numbers = Map<List<Text>, List<Int>>()
  for i, pairing in stack.pairings { numbers.get_or_insert(part_steps(pairing), []).push(i + 1) }

  for shared, parts in numbers {
    for step in shared {
      steps.push(
        "{if parts.size == 1 { "Part" } else { "Each of parts" }} {numbers_text(parts)}: {step}"
      )
    }
  }

  steps
}

// The steps for a piece that makes just this part.
pub fn steps_for(piece: Part, pairing: Pairing) -> List<Text> {
  (pose, work) = (pairing.at.pose, pairing.work)
  var steps = List<Text>()
  if work.is_needed() or pose != Pose {} { steps.push(laying_step(pose)) }
  steps.append(cutting_steps(pose.lay(piece.panel), work.cuts))
  steps.append(bench_steps(pairing))
  if piece.code != pairing.part.code { steps.push("Relabel it {pairing.part.title()}.") }
  steps
}

// The steps for one of several parts, once it has been sawn out.
fn part_steps(pairing: Pairing) -> List<Text> {
  pose = pairing.at.pose
  var steps = List<Text>()
  if pose != Pose {} {
    steps.push(
      "Turn it so that its old face {top_face(pose)} is up, and the edge that faced "
        + "{nearest_edge(pose).label} is nearest you. They're now face A and edge L1."
    )
  }

  steps.append(bench_steps(pairing))
  steps.push("Label it {pairing.part.title()}.")
  steps
}

fn bench_steps(pairing: Pairing) -> List<Text> {
  work = pairing.work
  var steps = work.to_finish.map(edge => "Finish the {edge.place} ({edge.label}).")
  steps.append(drilling_steps(work))
  for edge in work.still_finished {
    if not pairing.part.panel.finished.has(edge) {
      steps.push("Leave the old finish on the {edge.place} ({edge.label}), though it isn't needed.")
    }
  }

  steps
}

// The size is what the fence is set to.
fn sawing_step(bit: Str, cut: SawCut, places: [Bounds], kerf: Kerf) -> Text {
  rest = cut.rest(kerf).map(other => " and {bit_name(other, places)}") else ""
  "Cut {bit} at {mm_text(cut.size)} mm from its {cut.fence.place} ({cut.fence.label}), "
    + "leaving {bit_name(cut.kept(), places)}{rest}."
}

// A bit is known by the parts that are in it, as they're numbered in the drawing.
fn bit_name(bit: Bounds, places: [Bounds]) -> Text {
  var numbers = List<Int>()
  for i, place in places {
    if place == bit { return "part {i + 1} ({bit_size(bit)})" }
    if bit.holds(place) { numbers.push(i + 1) }
  }

  if numbers.is_empty() { return "an offcut ({bit_size(bit)})" }
  noun = if numbers.size == 1 { "part" } else { "parts" }
  "the bit with {noun} {numbers_text(numbers)} ({bit_size(bit)})"
}

fn bit_size(bit: Bounds) -> Text { "{mm_text(bit.length())} × {mm_text(bit.width())}" }

fn laying_step(pose: Pose) -> Text {
  if pose == Pose {} { return "Lay it with face A up and edge L1 nearest you." }
  "Lay it as drawn, with its old face {top_face(pose)} up and its old edge "
    + "{nearest_edge(pose).label} nearest you. They're now face A and edge L1."
}

fn top_face(pose: Pose) -> Str {
  if pose.is_flipped { "B" } else { "A" }
}

fn nearest_edge(pose: Pose) -> Edge {
  Edge.all.first_where(edge => pose.move_edge(edge) == :l1) else panic("one edge is nearest")
}

// Each says what's left, since that's what the fence is set to.
fn cutting_steps(laid: Panel, cuts: [Cut]) -> List<Text> {
  var steps = List<Text>(), length = laid.length, width = laid.width
  for cut in cuts {
    edit left = if cut.edge is :w1 | :w2 { length } else { width }
    left -= cut.amount
    steps.push(
      "Cut {mm_text(cut.amount)} mm off the {cut.edge.place} ({cut.edge.label}), leaving {mm_text(left)}."
    )
  }

  steps
}

// There's one step for each setting of the drill, and each old size. Old holes are drilled out
// first, while they're still as the step describes them.
fn drilling_steps(work: Work) -> List<Text> {
  var drilled_out = Map<Text, List<Text>>(), afresh = Map<Text, List<Text>>()
  for hole in work.to_drill {
    place = "({mm_text(hole.x)}, {mm_text(hole.y)})"
    old_sizes = work.drilled_out_to(hole).map(setting_text).sorted()
    if old_sizes.is_empty() {
      afresh.get_or_insert(setting_text(hole), []).push(place)
    } else {
      change = "from {old_sizes.join(" and ")} to {hole_size(hole)}"
      drilled_out.get_or_insert(change, []).push(place)
    }
  }

  drilled_out.map((change, places) => "Drill out {change} at {places.join(", ")}.")
    + afresh.map((setting, places) => "Drill {setting} at {places.join(", ")}.")
}

fn hole_size(hole: Hole) -> Text {
  match hole.bore {
    :through => "Ø{mm_text(hole.diameter)} right through"
    :face_a(depth) | :face_b(depth) | :edge(_, depth) =>
      "Ø{mm_text(hole.diameter)} × {mm_text(depth)} deep"
  }
}

fn setting_text(hole: Hole) -> Text {
  match hole.bore {
    :through => hole_size(hole)
    :face_a(_) => "{hole_size(hole)} in face A (on top)"
    :face_b(_) => "{hole_size(hole)} in face B (underneath)"
    :edge(edge, _) => "{hole_size(hole)} in edge {edge.label}"
  }
}

// The same work in a few words, such as "Rework: 1 cut, 2 holes".
pub fn brief_work(stack: Stack) -> Text {
  if stack.fate() != :rework { return stack.fate().label }
  works = stack.pairings.map(pairing => pairing.work)
  cuts = if works.size == 1 { works[0].cuts.size } else { stack.cuts.size }
  (edges, holes) = (works.sum(work => work.to_finish.size), works.sum(work => work.to_drill.size))
  var jobs = List<Text>()
  if stack.pairings.any(pairing => pairing.at.pose.is_flipped) { jobs.push("flip") }
  if cuts > 0 { jobs.push(cuts.with_noun("cut", "cuts")) }
  if edges > 0 { jobs.push(edges.with_noun("edge", "edges")) }
  if holes > 0 { jobs.push(holes.with_noun("hole", "holes")) }
  "Rework: {jobs.join(", ")}"
}
