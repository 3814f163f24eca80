// Draws new parts over the old piece that they're taken from, to scale.
import ../rules/fit { Placement, is_wanted }
import ../rules/layout { footprint }
import ../rules/outcome { Pairing }
import ../rules/panel { Edge, Hole, Panel, mm_text }
import ../rules/part { Part }
import ../rules/pose { Pose }
import ../rules/sawing { SawCut }
import ../rules/work { Work, work_for }
import ./marks { Board, FinishedEdge, HoleMark, HoleMarks, Mark, OldOutline, SawLine, Sign }
import ./sheet { Area, Sheet }

// The room that a full drawing leaves round the panel, for its labels.
const side_margin = 80.0
const top_margin = 52.0

const least_full_hole = 7.0

// With no pairings, the panel is drawn by itself. `cuts` are those that free several parts.
pub view Overlay(piece: Panel, pairings: [Pairing] = [], cuts: [SawCut] = [], label: Str) {
  laid = as_laid(piece, pairings)
  frame = frame_for(laid)
  sheet = Sheet(laid, frame)
  drawn = as_drawn(piece, pairings)

  <svg
    class="overlay"
    role="img"
    aria-label={label}
    viewBox="0 0 {frame.right() + side_margin} {frame.bottom() + top_margin}"
  >
    <Panels laid={laid} pairings={drawn} sheet={sheet} least_hole={least_full_hole}/>
    if pairings.size > 1 {
      for i, cut in cuts key i {
        <SawLine line={sheet.area(cut.kept()).side(cut.fence.opposite())}/>
      }
      for i, pairing in drawn key i {
        <Number
          number={i + 1}
          pairing={pairing}
          sheet={sheet.from_corner(pairing.at.x, pairing.at.y)}
        />
      }
      <Labels laid={laid} pairing={none} sheet={sheet}/>
    } else {
      <Labels laid={laid} pairing={copy pairings.first()} sheet={sheet}/>
    }
  </svg>
}

pub view Thumbnail(piece: Panel, pairings: [Pairing] = []) {
  laid = as_laid(piece, pairings)
  sheet = Sheet(laid, Area { x: 5.0, y: 5.0, width: 110.0, height: 46.0 })

  <svg class="thumbnail" viewBox="0 0 120 56" aria-hidden="true">
    <Panels laid={laid} pairings={as_drawn(piece, pairings)} sheet={sheet} least_hole={2.0}/>
  </svg>
}

// A piece that makes one part is drawn in that part's pose.
fn as_laid(piece: Panel, pairings: [Pairing]) -> Panel {
  if pairings is [only] { only.at.pose.lay(piece) } else { piece }
}

// A piece that makes several lies as it's listed, so each part is turned back to match it.
fn as_drawn(piece: Panel, pairings: [Pairing]) -> List<Pairing> {
  if pairings.size <= 1 { return pairings }
  pairings.map(pairing => {
    place = footprint(piece, pairing.part.panel, pairing.at)
    part = Part { ..pairing.part, panel: pairing.at.pose.undone().lay(pairing.part.panel) }
    at = Placement { pose: Pose {}, x: place.left, y: place.near }
    Pairing { part, at, work: Work { ..work_for(piece, part.panel, at), cuts: [] } }
  })
}

// The number shrinks to fit a small part, so as not to cover its neighbors'.
view Number(number: Int, pairing: Pairing, sheet: Sheet) {
  area = sheet.outline(pairing.part.panel)
  size = (0.9 * min(area.width, area.height)).clamp(7.0, 17.0)
  (x, y) =
    number_place(area, pairing.work.to_drill.map(hole => sheet.area(hole.bounds()).grown(size)))

  <text class="part-number" x={x} y={y + 0.35 * size} style.font-size="{size}px">"{number}"</text>
}

// The middle of the part, unless the number would cover work there and less of it further along.
fn number_place(part: Area, work: [Area]) -> (F64, F64) {
  (along, across) = if part.width >= part.height { (part.width, 0.0) } else { (0.0, part.height) }
  [0.0, -0.15, 0.15, -0.3, 0.3]
      .map(shift => (part.center_x() + shift * along, part.center_y() + shift * across))
      .min_by(((x, y)) => work.count(it => it.x < x < it.right() and it.y < y < it.bottom()))
    else panic("there are places to try")
}

// A narrow panel gets a lower frame, so that its drawing isn't mostly blank.
fn frame_for(panel: Panel) -> Area {
  largest = Area { x: side_margin, y: top_margin, width: 600.0, height: 250.0 }
  Area { ..largest, height: max(60.0, Sheet(panel, largest).span(panel.width)) }
}

view Panels(laid: Panel, pairings: [Pairing], sheet: Sheet, least_hole: F64) {
  outline = sheet.outline(laid)

  if not pairings.is_empty() {
    <OldOutline area={outline}/>
    for edge in laid.finished {
      <FinishedEdge line={outline.side(edge)} mark={:removed}/>
    }
    for i, pairing in pairings key i {
      <NewPart
        pairing={pairing}
        outline={outline}
        sheet={sheet.from_corner(pairing.at.x, pairing.at.y)}
        least_hole={least_hole}
      />
    }
    for i, hole in laid.holes key i {
      if not pairings.any(it => is_wanted(hole, laid, it.part.panel, it.at)) {
        <HoleMark sign={Sign(hole, :removed, sheet, least_hole)} least={least_hole}/>
      }
    }
  } else {
    <Board area={outline} grain={laid.grain}/>
    for edge in laid.finished { <FinishedEdge line={outline.side(edge)} mark={:kept}/> }
    for i, hole in laid.holes key i {
      <HoleMark sign={Sign(hole, :kept, sheet, least_hole)} least={least_hole}/>
    }
  }
}

view NewPart(pairing: Pairing, outline: Area, sheet: Sheet, least_hole: F64) {
  (panel, work) = (pairing.part.panel, pairing.work)
  area = sheet.outline(panel)

  <Board area={area} grain={panel.grain}/>
  for cut in work.cuts key cut.edge { <SawLine line={area.side_across(cut.edge, outline)}/> }
  for edge in work.still_finished { <FinishedEdge line={area.side(edge)} mark={:kept}/> }
  for edge in work.to_finish { <FinishedEdge line={area.side(edge)} mark={:added}/> }
  <HoleMarks
    signs={panel.holes.map(hole => Sign(hole, mark_of(hole, work), sheet, least_hole))}
    least={least_hole}
  />
}

fn mark_of(hole: Hole, work: Work) -> Mark {
  if not work.to_drill.has(hole) { return :kept }
  if work.drilled_out_to(hole).is_empty() { :added } else { :enlarged }
}

// Beside each edge is its name and finished length, and under that what's cut off there.
view Labels(laid: Panel, pairing: Pairing?, sheet: Sheet) {
  panel = pairing?.part.panel else laid
  area = sheet.from_corner(pairing?.at.x else 0, pairing?.at.y else 0).outline(panel)

  for edge in Edge.all {
    cut = pairing?.work.cuts.first_where(other => other.edge == edge)
    (x, y) = label_place(edge, area, sheet.outline(laid), if cut is none { 0.0 } else { 17.0 })
    <text class="size" x={x} y={y}>
      <tspan class="edge-name">"{edge.label} "</tspan>
      {mm_text(panel.edge_length(edge))}
    </text>
    if cut is some(made) {
      <text class="trim" x={x} y={y + 17.0}>"cut {mm_text(made.amount)}"</text>
    }
  }
}

// A label is level with the middle of the part, and outside the old piece. `extra` is the height of
// its second line.
fn label_place(edge: Edge, part: Area, piece: Area, extra: F64) -> (F64, F64) {
  level = part.center_y() + 5.0 - extra / 2.0
  match edge {
    :l1 => (part.center_x(), piece.bottom() + 22.0)
    :l2 => (part.center_x(), piece.y - 12.0 - extra)
    :w1 => (piece.x - side_margin / 2.0, level)
    :w2 => (piece.right() + side_margin / 2.0, level)
  }
}
