// A joiner who knows only what a ticket's sentences say, and does just that to a piece. It uses
// none of the page's geometry, so it checks all that lies between the proofs and the paper.
import random
import ../rules/fit { Shop }
import ../rules/outcome { Pairing }
import ../rules/panel { Bore, Edge, Grain, Hole, Mm, Panel }
import ../rules/part { Part }
import ../rules/pose { Pose }
import ../rules/search { best_fit }
import ../testing/jobs { stacks_in }
import ../testing/panels { mm }
import ../testing/random_jobs { crowded_job, drilling_job }
import ./instructions { stack_steps, steps_for }

fn roll_over(edit panel: Panel) {
  goes_to = [Edge.l2, :l1, :w1, :w2]
  panel.finished = panel.finished.map(edge => goes_to[Int(edge)])
  for edit hole in panel.holes {
    hole.y = panel.width - hole.y
    hole.bore = match hole.bore {
      :through => :through
      :face_a(depth) => :face_b(depth)
      :face_b(depth) => :face_a(depth)
      :edge(edge, depth) => :edge(goes_to[Int(edge)], depth)
    }
  }
}

// Brings the right end nearest.
fn turn_clockwise(edit panel: Panel) {
  goes_to = [Edge.w1, :w2, :l2, :l1]
  panel.finished = panel.finished.map(edge => goes_to[Int(edge)])
  for edit hole in panel.holes {
    hole = Hole { ..hole, x: hole.y, y: panel.length - hole.x }
    if hole.bore is :edge(edge, depth) { hole.bore = :edge(goes_to[Int(edge)], depth) }
  }

  grain = [Grain.crosswise, :lengthwise, :any][Int(panel.grain)]
  panel = Panel { ..panel, length: panel.width, width: panel.length, grain }
}

fn turns_to_bring_near(edge: Edge) -> Int { [0, 2, 3, 1][Int(edge)] }

// Returns false if the blade ran through a hole, other than one that's drilled in that edge.
fn saw(edit panel: Panel, edge: Edge, amount: Mm) -> Bool {
  for _ in 0..turns_to_bring_near(edge) { turn_clockwise(edit panel) }

  panel.holes.retain(hole => reach(hole).1 > amount)
  for edit hole in panel.holes {
    if hole.bore is :edge(:l1, depth) {
      hole = Hole { ..hole, y: amount, bore: :edge(:l1, depth - amount) }
    }
  }

  is_clean = panel.holes.all(hole => reach(hole).0 >= amount)
  for edit hole in panel.holes { hole.y -= amount }

  panel.width -= amount
  panel.finished.retain(other => other != :l1)
  for _ in turns_to_bring_near(edge)..4 { turn_clockwise(edit panel) }

  is_clean
}

// How far from the near edge a hole begins and ends.
fn reach(hole: Hole) -> (Mm, Mm) {
  radius = Mm.units(hole.diameter.units / 2)
  match hole.bore {
    :edge(:l1, depth) => (hole.y, hole.y + depth)
    :edge(:l2, depth) => (hole.y - depth, hole.y)
    else => (hole.y - radius, hole.y + radius)
  }
}

fn after(word: Str, words: [Str]) -> [Str] {
  words[(words.find(word) else panic("a word is missing")) + 1..]
}

fn size_in(word: Str) -> Mm {
  Mm.read(word.strip_suffix(".") else word) else panic("not a size")
}

fn edge_in(word: Str) -> Edge { Edge.from_name(word.lower_ascii()) else panic("not an edge") }

fn lay(edit panel: Panel, face: Str, nearest: Edge) {
  for _ in 0..turns_to_bring_near(nearest) { turn_clockwise(edit panel) }

  if face == "B" {
    roll_over(edit panel)
    for _ in 0..2 { turn_clockwise(edit panel) }
  }
}

// Reads a diameter and a bore, and puts such a hole at a place.
fn hole_in(words: [Str], place: [Str]) -> Hole {
  bore: Bore = match words[1..] {
    ["right", "through", ..] => :through
    ["×", depth, "deep", "in", "face", "A", "on", "top", ..] => :face_a(size_in(depth))
    ["×", depth, "deep", "in", "face", "B", "underneath", ..] => :face_b(size_in(depth))
    ["×", depth, "deep", "in", "edge", edge, ..] => :edge(edge_in(edge), size_in(depth))
    else => panic("not a way to drill")
  }

  diameter = size_in(words[0].replace("Ø", ""))
  Hole { x: size_in(place[0]), y: size_in(place[1]), diameter, bore }
}

fn drill(edit panel: Panel, words: [Str]) {
  for place in after("at", words).chunks(2) { panel.holes.push(hole_in(words[1..], place)) }
}

fn depth_of(hole: Hole, panel: Panel) -> Mm {
  match hole.bore {
    :through => panel.thickness
    :face_a(depth) | :face_b(depth) | :edge(_, depth) => depth
  }
}

// The old hole has to be there, just as the step says, and a drill can only make it larger.
fn drill_out(edit panel: Panel, words: [Str]) {
  (old_size, new_size) = (after("from", words), after("to", words))
  for place in after("at", words).chunks(2) {
    was = hole_in(old_size, place)
    now = hole_in(
      if new_size[1] == "right" { new_size } else { new_size[..4] + old_size[4..] },
      place,
    )
    expect now != was and now.diameter >= was.diameter
    expect depth_of(now, panel) >= depth_of(was, panel)
    panel.holes[panel.holes.find(was) else panic("there's no such hole")] = now
  }
}

fn follow(edit panel: Panel, step: Str) {
  plain = step.replace(").", "").replace("(", "").replace(")", "").replace(",", "")
  words = plain.words().list()
  match words {
    ["Lay", ..] => lay(edit panel, after("face", words)[0], edge_in(after("edge", words)[0]))
    ["Cut", amount, "mm", "off", "the", _, _, edge, "leaving", left] => {
      // The blade may cross a hole in a corner that a later cut removes. Until then it stays
      // listed.
      _ = saw(edit panel, edge_in(edge), size_in(amount))
      expect size_in(left) == if edge.starts_with("W") { panel.length } else { panel.width }
    }
    ["Finish", "the", _, _, edge] => {
      expect not panel.finished.has(edge_in(edge))
      panel.finished.push(edge_in(edge))
    }
    ["Drill", "out", ..] => drill_out(edit panel, words)
    ["Drill", ..] => drill(edit panel, words)
    // A finish that the ticket owns up to isn't held against the part.
    ["Leave", "the", "old", "finish", "on", "the", _, _, edge, ..] => {
      expect panel.finished.has(edge_in(edge))
      panel.finished.retain(other => other != edge_in(edge))
    }
    else => panic("the joiner can't follow: {step}")
  }
}

fn drill_and_finish_at_random(edit panel: Panel, edit rng: random.Rng) {
  panel.finished = Edge.all.filter(_ => rng.below(2) == 0)
  for _ in 0..rng.below(5) {
    (x, y) = (Mm.units(rng.below(panel.length.units)), Mm.units(rng.below(panel.width.units)))
    depth = mm(5 + rng.below(10))
    kinds: List<(Mm, Mm, Bore)> = [
      (x, y, :through),
      (x, y, :face_a(depth)),
      (x, y, :face_b(depth)),
      (x, 0, :edge(:l1, depth)),
      (x, panel.width, :edge(:l2, depth)),
      (0, y, :edge(:w1, depth)),
      (panel.length, y, :edge(:w2, depth)),
    ]

    kind = kinds[rng.below(kinds.size)]
    panel.holes.push(Hole { x: kind.0, y: kind.1, diameter: mm(3 + rng.below(6)), bore: kind.2 })
  }
}

fn enlarge_at_random(edit hole: Hole, edit rng: random.Rng) {
  (more, is_through) = (mm(rng.below(3)), rng.below(4) == 0)
  hole.diameter += mm(rng.below(2))
  hole.bore = match hole.bore {
    :face_a(depth) if not is_through => :face_a(depth + more)
    :face_b(depth) if not is_through => :face_b(depth + more)
    :edge(edge, depth) => :edge(edge, depth + more)
    else => :through
  }
}

// Makes a part from the piece, so that there's known to be a way. It's none if the saw met a hole.
fn random_part_from(take panel: Panel, edit rng: random.Rng) -> Panel? {
  lay(edit panel, ["A", "B"][rng.below(2)], Edge.all[rng.below(4)])
  for edge in Edge.all {
    // A thin trim often leaves some of a hole in that edge.
    amount = Mm.units(1 + rng.below([10_000, 1000][rng.below(2)]))
    if rng.below(2) == 0 and not saw(edit panel, edge, amount) { return none }
  }

  for edit hole in panel.holes {
    if rng.below(2) == 0 { enlarge_at_random(edit hole, edit rng) }
  }

  drill_and_finish_at_random(edit panel, edit rng)
  panel
}

fn tidied(panel: Panel) -> Panel {
  Panel {
    ..panel,
    finished: panel.finished.sorted_by(edge => Int(edge)),
    holes: panel.holes.sorted_by(hole => (hole.x, hole.y)),
  }
}

test "a part that can be made is found, and following its ticket makes exactly that part" {
  set_time_limit(120s)
  var rng = random.new(6), poses = Set<Pose>(), made = 0, drilled_out = 0
  for _ in 0..1000 {
    var panel = Panel {
      length: mm(300 + rng.below(500)),
      width: mm(300 + rng.below(500)),
      thickness: 18,
      grain: Grain.all[rng.below(3)],
    }

    drill_and_finish_at_random(edit panel, edit rng)
    piece = Part { code: "P", name: "", quantity: 1, panel }
    part = Part { ..piece, panel: random_part_from(panel, edit rng) else continue }
    :possible(at, _) = best_fit(piece.panel, part.panel, Shop { clearance: 0 })
      else panic("the search missed a part that can be made")
    for step in steps_for(piece, Pairing(piece, part, at)) {
      follow(edit panel, step)
      if step.starts_with("Drill out") { drilled_out += 1 }
    }

    expect tidied(panel) == tidied(part.panel)
    _ = poses.add(at.pose)
    made += 1
  }

  expect made > 500 and poses.size == 8 and drilled_out > 300
}

// Cuts a bit in two, with the fence at `size` from one of its edges. The far side is none if the
// blade takes all of it.
fn divide(bit: Panel, fence: Edge, size: Mm, kerf: Mm) -> (Panel, Panel?) {
  depth = if fence is :l1 | :l2 { bit.width } else { bit.length }
  expect 0 < size < depth
  var kept = copy bit, rest = copy bit
  _ = saw(edit kept, [Edge.l2, :l1, :w2, :w1][Int(fence)], depth - size)
  if size + kerf >= depth { return (kept, none) }
  _ = saw(edit rest, fence, size + kerf)
  (kept, rest)
}

fn has_size(panel: Panel, name: Str) -> Bool {
  sizes = (name.cut('(').1 else panic("a bit has a size")).replace(")", "").split_text(" × ").list()
  [panel.length, panel.width] == sizes.map(size => size_in(size))
}

// The bits are kept by the names that the steps give them.
fn follow_cut(edit bench: Map<Text, Panel>, step: Str, kerf: Mm) {
  (name, some(how)) = step["Cut ".size..step.size - 1].cut_text(" at ") else panic("no place")
  (place, some(left)) = how.cut_text(", leaving ") else panic("nothing is left")
  bit = bench.swap_remove(if name.starts_with("the piece") { "the piece" } else { name })
    else panic("there's no such bit")
  words = place.replace("(", "").replace(")", "").words().map(word => Text(word))
  (kept, rest) = divide(bit, edge_in(words[6]), size_in(words[0]), kerf)
  (first, second) = left.cut_text(" and ")
  expect has_size(bit, name) and has_size(kept, first) and not bench.has(first)
  bench[first] = kept
  expect (rest is none) == (second is none)
  if rest is some(other) and second is some(its_name) {
    expect has_size(other, its_name)
    bench[its_name] = other
  }
}

// Reads numbers such as "1–4, 6".
fn numbers_in(text: Str) -> List<Int> {
  text.split_text(", ").list().flat_map(run => {
    (from, to) = run.cut_text("–")
    (first, last) = (from.to_int() else 0, (to else from).to_int() else 0)
    List.filled_by(last - first + 1, i => first + i)
  })
}

// Returns each part that comes off the bench, with its label.
fn follow_ticket(piece: Panel, steps: [Text], kerf: Mm) -> List<(Text, Panel)> {
  var bench = Map<Text, Panel>(), made = List<(Text, Panel)>()
  expect steps[0].starts_with("Lay it with face A up and edge L1 nearest you.")
  bench["the piece"] = piece
  for step in steps[1..] {
    if step.starts_with("Cut ") {
      follow_cut(edit bench, step, kerf)
      continue
    }

    (which, some(task)) = step.cut_text(": ") else panic("it names no part")
    for number in numbers_in(which.replace("Each of parts ", "").replace("Part ", "")) {
      name = bench.keys().first_where(it => it.starts_with("part {number} ("))
        else panic("it hasn't been sawn out")
      if task.strip_prefix("Label it ") is some(label) {
        made.push((label, bench.swap_remove(name) else panic("it's there")))
      } else if edit bench.get(name) is some(panel) {
        follow(edit panel, task.replace("Turn it", "Lay it").replace("edge that faced", "edge"))
      }
    }
  }

  expect bench.all((name, _) => name.starts_with("an offcut"))
  made
}

test "following the ticket of a stack with several parts makes exactly those parts" {
  set_time_limit(120s)
  is_drilling = each(false, true)
  var rng = random.new(14), poses = Set<Pose>(), tickets = 0, drilled_out = 0
  for _ in 0..if is_drilling { 400 } else { 120 } {
    job = if is_drilling { drilling_job(edit rng) } else { crowded_job(edit rng) }
    for stack in stacks_in(job) {
      if stack.pairings.size < 2 { continue }
      made = follow_ticket(stack.piece.panel, stack_steps(stack, job.shop.kerf), job.shop.kerf)
      expect made.map(it => it.0).sorted() == stack.codes().map(code => "{code}.")
      for (label, panel) in made {
        part = job.new_parts.first_where(it => "{it.code}." == label) else panic("it's listed")
        grain = if part.panel.grain == :any { Grain.any } else { panel.grain }
        expect tidied(Panel { ..panel, grain }) == tidied(part.panel)
      }

      for pairing in stack.pairings { _ = poses.add(pairing.at.pose) }

      tickets += 1
      drilled_out += stack.pairings.sum(pairing => pairing.work.drill_outs.size)
    }
  }

  expect tickets > 150 and poses.size == 8 and (drilled_out > 20 or not is_drilling)
}
