// Puts a pairing's work into sentences for whoever has the piece on the bench.
import ../rules/outcome { Pairing }
import ../rules/panel { Bore, Edge, Hole, Panel, mm_text }
import ../rules/part { Part }
import ../rules/pose { Pose }
import ../rules/work { Cut }

pub fn steps_for(piece: Part, pairing: Pairing) -> List<Text> {
  (pose, work) = (pairing.at.pose, pairing.work)
  var steps = List<Text>()
  if work.is_needed() or pose != Pose {} { steps.push(laying_step(pose)) }
  steps.append(cutting_steps(pose.lay(piece.panel), work.cuts))
  for edge in work.to_finish { steps.push("Finish the {edge.place} ({edge.label}).") }
  steps.append(drilling_steps(work.to_drill))
  for edge in work.still_finished {
    if not pairing.part.panel.finished.has(edge) {
      steps.push("Leave the old finish on the {edge.place} ({edge.label}), though it isn't needed.")
    }
  }

  if piece.code != pairing.part.code { steps.push("Relabel it {pairing.part.title()}.") }
  steps
}

fn laying_step(pose: Pose) -> Text {
  nearest =
    Edge.all.first_where(edge => pose.move_edge(edge) == :l1) else panic("one edge is nearest")
  face = if pose.is_flipped { "B" } else { "A" }
  if pose == Pose {} { return "Lay it with face A up and edge L1 nearest you." }
  "Lay it as drawn, with its old face {face} up and its old edge {nearest.label} nearest you. "
    + "They're now face A and edge L1."
}

// Each says what's left, since that's what the fence is set to.
fn cutting_steps(laid: Panel, cuts: [Cut]) -> List<Text> {
  var steps = List<Text>(), length = laid.length, width = laid.width
  for cut in cuts {
    edit left = if cut.edge is :w1 | :w2 { length } else { width }
    left -= cut.amount
    steps.push(
      "Cut {mm_text(cut.amount)} mm off the {cut.edge.place} ({cut.edge.label}), leaving {mm_text(left)}."
    )
  }

  steps
}

// There's one step for each setting of the drill.
fn drilling_steps(holes: [Hole]) -> List<Text> {
  var places = Map<Text, List<Text>>()
  for hole in holes {
    setting = "Ø{mm_text(hole.diameter)} {bore_text(hole.bore)}"
    places.get_or_insert(setting, []).push("({mm_text(hole.x)}, {mm_text(hole.y)})")
  }

  places.map((setting, spots) => "Drill {setting} at {spots.join(", ")}.")
}

fn bore_text(bore: Bore) -> Text {
  match bore {
    :through => "right through"
    :face_a(depth) => "× {mm_text(depth)} deep in face A (on top)"
    :face_b(depth) => "× {mm_text(depth)} deep in face B (underneath)"
    :edge(edge, depth) => "× {mm_text(depth)} deep in edge {edge.label}"
  }
}

// The same work in a few words, such as "Rework: 1 cut, 2 holes".
pub fn brief_work(pairing: Pairing) -> Text {
  work = pairing.work
  if not work.is_needed() { return "Use as is" }
  var jobs = List<Text>()
  if pairing.at.pose.is_flipped { jobs.push("flip") }
  if not work.cuts.is_empty() { jobs.push(work.cuts.size.with_noun("cut", "cuts")) }
  if not work.to_finish.is_empty() { jobs.push(work.to_finish.size.with_noun("edge", "edges")) }
  if not work.to_drill.is_empty() { jobs.push(work.to_drill.size.with_noun("hole", "holes")) }
  "Rework: {jobs.join(", ")}"
}
