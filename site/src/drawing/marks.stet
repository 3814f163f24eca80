// The marks that the drawings are made of.
import ../rules/panel { Grain, Hole, Mm }
import ./sheet { Area, Line, Sheet }

pub type Mark = kept | added | enlarged | removed

pub view Board(area: Area, grain: Grain) {
  <rect class="board" x={area.x} y={area.y} width={area.width} height={area.height}/>
  if grain != :any {
    <path class="grain" data-grain={grain} d={grain_path(area, grain)}/>
  }
}

// Wavy lines, which are staggered so that they look like wood and not like a ruled page.
fn grain_path(area: Area, grain: Grain) -> Text {
  is_lengthwise = grain == :lengthwise
  (along, across) = if is_lengthwise {
    (area.width, area.height)
  } else {
    (area.height, area.width)
  }

  count = (across / 11.0).to_int_clamped(1, 80)
  gap = across / F64(count)
  var path = ""
  for i in 0..count {
    start = along * (0.02 + 0.04 * F64(i * 7 % 5))
    end = along * (0.98 - 0.05 * F64(i * 3 % 4))
    sway = gap * 0.3 * F64(i % 3 + 1)
    for step, bend in [0.0, sway, -sway, 0.0] {
      (a, b) = (start + (end - start) * F64(step) / 3.0, gap * (F64(i) + 0.5) + bend)
      (x, y) = if is_lengthwise { (a, b) } else { (b, a) }
      path.add("{["M", "C", " ", " "][step]}{(area.x + x).to_fixed(1)} {(area.y + y).to_fixed(1)}")
    }
  }

  path
}

pub view OldOutline(area: Area) {
  <rect class="old-piece" x={area.x} y={area.y} width={area.width} height={area.height}/>
}

pub view FinishedEdge(line: Line, mark: Mark) {
  <line class="edge" data-mark={mark} x1={line.x1} y1={line.y1} x2={line.x2} y2={line.y2}/>
}

pub view SawLine(line: Line) {
  <line class="saw" x1={line.x1} y1={line.y1} x2={line.x2} y2={line.y2}/>
}

// A hole's mark, and the room that it takes up, apart from any ring.
pub data Sign { hole: Hole, mark: Mark, area: Area }

// A hole is drawn at least `least` wide, since a shelf pin's would vanish at true scale.
pub fn Sign.new(hole: Hole, mark: Mark, sheet: Sheet, least: F64) -> Sign {
  area = sheet.area(hole.bounds())
  (width, height) = (max(area.width, least), max(area.height, least))
  (x, y) = (area.center_x() - width / 2.0, area.center_y() - height / 2.0)
  Sign { hole, mark, area: Area { x, y, width, height } }
}

fn ring_gap(least: F64) -> F64 { least / 2.0 }

// What a sign covers if it lies on another, with the bare board that sets it off.
fn Sign.clearing(self, least: F64) -> Area {
  @area.grown(least / 4.0 + if @mark == :enlarged { ring_gap(least) } else { 0.0 })
}

// Piles up the signs that share a center, if there's work there. The smallest hole is on top, and
// each one under it is grown until it sticks out. Each pile is listed from the top.
fn piles_of(signs: [Sign], least: F64) -> List<List<Sign>> {
  var by_center = Map<(Mm, Mm), List<Sign>>()
  for sign in signs {
    by_center.get_or_insert((sign.hole.x, sign.hole.y), []).push(sign)
  }

  var piles = List<List<Sign>>()
  for _, edit pile in by_center {
    if pile.all(sign => sign.mark == :kept) {
      piles.extend(pile.map(sign => [sign]))
      continue
    }

    pile.sort_by(sign => sign.rank())
    var covered = pile[0].clearing(least)
    for edit sign in pile[1..] {
      sign.area = sign.area.grown(max(0.0, 0.4 * least - sign.area.reach_beyond(covered)))
      covered = covered.joined_with(sign.clearing(least))
    }

    piles.push(pile)
  }

  piles
}

// Of two holes of one size, work goes on top, and then what's underneath, where they look just as
// they do in the key.
fn Sign.rank(self) -> (Int, Bool, Bool, Int) {
  bounds = @hole.bounds()
  size = bounds.length().units * bounds.width().units
  (size, @mark == :kept, @hole.bore is not :face_b(_), Int(@mark))
}

// The piles are drawn a level at a time, so that in a close row of them, no top sign is covered.
pub view HoleMarks(signs: [Sign], least: F64) {
  piles = piles_of(signs, least)
  levels = piles.map(pile => pile.size).max() else 0

  for level in reverse 0..levels {
    for i, pile in piles if level + 1 < pile.size key i {
      <Clearing sign={pile[level]} least={least}/>
    }
    for i, pile in piles if level < pile.size key i {
      <HoleMark sign={pile[level]} least={least}/>
    }
  }
}

view Clearing(sign: Sign, least: F64) {
  area = sign.clearing(least)

  <rect
    class="clearing"
    x={area.x}
    y={area.y}
    width={area.width}
    height={area.height}
    rx={if sign.hole.bore is :edge(_, _) { least / 4.0 } else { area.width / 2.0 }}
  />
}

pub view HoleMark(sign: Sign, least: F64) {
  (area, is_in_edge) = (sign.area, sign.hole.bore is :edge(_, _))

  if sign.mark == :enlarged {
    ring = area.grown(ring_gap(least))
    <rect
      class="ring"
      data-mark={sign.mark}
      x={ring.x}
      y={ring.y}
      width={ring.width}
      height={ring.height}
      rx={if is_in_edge { ring_gap(least) } else { ring.width / 2.0 }}
    />
  }
  <rect
    class="hole"
    class.underneath={sign.hole.bore is :face_b(_)}
    data-mark={sign.mark}
    x={area.x}
    y={area.y}
    width={area.width}
    height={area.height}
    rx={if is_in_edge { 1.0 } else { area.width / 2.0 }}
  />
}

pub view Legend() {
  line = Line { x1: 0.0, y1: 7.0, x2: 22.0, y2: 7.0 }
  area = Area { x: 1.0, y: 1.0, width: 20.0, height: 12.0 }

  <ul class="legend" aria-label="Key to the drawing">
    <Key label="New part"><Board area={area} grain={:lengthwise}/></Key>
    <Key label="Offcut"><OldOutline area={area}/></Key>
    <Key label="Saw cut"><SawLine line={line}/></Key>
    <Key label="Finished edge"><FinishedEdge line={line} mark={:kept}/></Key>
    <Key label="Edge to finish"><FinishedEdge line={line} mark={:added}/></Key>
    <Key label="Hole kept"><Dot mark={:kept}/></Key>
    <Key label="To drill"><Dot mark={:added}/></Key>
    <Key label="To drill out"><Dot mark={:enlarged}/></Key>
    <Key label="Cut away"><Dot mark={:removed}/></Key>
    <Key label="Underneath"><Dot mark={:kept} is_underneath={true}/></Key>
  </ul>
}

view Key(label: Str, children: view()) {
  <li><svg width="22" height="14" aria-hidden="true">children()</svg>{label}</li>
}

view Dot(mark: Mark, is_underneath: Bool = false) {
  radius = if mark == :enlarged { 2.5 } else { 4.0 }

  if mark == :enlarged {
    <circle class="ring" data-mark={mark} cx="15" cy="7" r="6"/>
  }
  <circle class="hole" class.underneath={is_underneath} data-mark={mark} cx="15" cy="7" r={radius}/>
}
