// The marks that the drawings are made of.
import ../rules/panel { Grain, Hole }
import ./sheet { Area, Line, Sheet }

pub type Mark = kept | added | enlarged | removed

pub view Board(area: Area, grain: Grain) {
  <rect class="board" x={area.x} y={area.y} width={area.width} height={area.height}/>
  if grain != :any {
    <path class="grain" data-grain={grain} d={grain_path(area, grain)}/>
  }
}

// Wavy lines, which are staggered so that they look like wood and not like a ruled page.
fn grain_path(area: Area, grain: Grain) -> Text {
  is_lengthwise = grain == :lengthwise
  (along, across) = if is_lengthwise {
    (area.width, area.height)
  } else {
    (area.height, area.width)
  }

  count = (across / 11.0).to_int_clamped(1, 80)
  gap = across / F64(count)
  var path = ""
  for i in 0..count {
    start = along * (0.02 + 0.04 * F64(i * 7 % 5))
    end = along * (0.98 - 0.05 * F64(i * 3 % 4))
    sway = gap * 0.3 * F64(i % 3 + 1)
    for step, bend in [0.0, sway, -sway, 0.0] {
      (a, b) = (start + (end - start) * F64(step) / 3.0, gap * (F64(i) + 0.5) + bend)
      (x, y) = if is_lengthwise { (a, b) } else { (b, a) }
      path.add("{["M", "C", " ", " "][step]}{(area.x + x).to_fixed(1)} {(area.y + y).to_fixed(1)}")
    }
  }

  path
}

pub view OldOutline(area: Area) {
  <rect class="old-piece" x={area.x} y={area.y} width={area.width} height={area.height}/>
}

pub view FinishedEdge(line: Line, mark: Mark) {
  <line class="edge" data-mark={mark} x1={line.x1} y1={line.y1} x2={line.x2} y2={line.y2}/>
}

pub view SawLine(line: Line) {
  <line class="saw" x1={line.x1} y1={line.y1} x2={line.x2} y2={line.y2}/>
}

// A hole is drawn at least `least` wide, since a shelf pin's would vanish at true scale.
pub view HoleMark(hole: Hole, sheet: Sheet, mark: Mark, least: F64 = 7.0) {
  area = sheet.area(hole.bounds())
  (width, height) = (max(area.width, least), max(area.height, least))

  if mark == :enlarged {
    gap = least / 2.0
    <rect
      class="ring"
      data-mark={mark}
      x={area.center_x() - width / 2.0 - gap}
      y={area.center_y() - height / 2.0 - gap}
      width={width + 2.0 * gap}
      height={height + 2.0 * gap}
      rx={if hole.bore is :edge(_, _) { gap } else { width / 2.0 + gap }}
    />
  }
  <rect
    class="hole"
    class.underneath={hole.bore is :face_b(_)}
    data-mark={mark}
    x={area.center_x() - width / 2.0}
    y={area.center_y() - height / 2.0}
    width={width}
    height={height}
    rx={if hole.bore is :edge(_, _) { 1.0 } else { width / 2.0 }}
  />
}

pub view Legend() {
  line = Line { x1: 0.0, y1: 7.0, x2: 22.0, y2: 7.0 }
  area = Area { x: 1.0, y: 1.0, width: 20.0, height: 12.0 }

  <ul class="legend" aria-label="Key to the drawing">
    <Key label="New part"><Board area={area} grain={:lengthwise}/></Key>
    <Key label="Offcut"><OldOutline area={area}/></Key>
    <Key label="Saw cut"><SawLine line={line}/></Key>
    <Key label="Finished edge"><FinishedEdge line={line} mark={:kept}/></Key>
    <Key label="Edge to finish"><FinishedEdge line={line} mark={:added}/></Key>
    <Key label="Hole kept"><Dot mark={:kept}/></Key>
    <Key label="To drill"><Dot mark={:added}/></Key>
    <Key label="To drill out"><Dot mark={:enlarged}/></Key>
    <Key label="Cut away"><Dot mark={:removed}/></Key>
    <Key label="Underneath"><Dot mark={:kept} is_underneath={true}/></Key>
  </ul>
}

view Key(label: Str, children: view()) {
  <li><svg width="22" height="14" aria-hidden="true">children()</svg>{label}</li>
}

view Dot(mark: Mark, is_underneath: Bool = false) {
  radius = if mark == :enlarged { 2.5 } else { 4.0 }

  if mark == :enlarged {
    <circle class="ring" data-mark={mark} cx="15" cy="7" r="6"/>
  }
  <circle class="hole" class.underneath={is_underneath} data-mark={mark} cx="15" cy="7" r={radius}/>
}
