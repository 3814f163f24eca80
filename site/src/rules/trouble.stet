// Why a plan doesn't follow an override, as can happen once a part, a setting or a count changes.
import ./job { Job }
import ./locked_cuts { locked_spots }
import ./outcome { Stack, pieces_in, pieces_making }
import ./overrides { Override }
import ./part { Part, position_of }
import ./search { Obstacle }
import ./survey { Survey }

pub type Trouble =
  // It's a lock on several parts, and a piece may make only one.
  | one_part_only
  | struck(part: Part)
  | impossible(part: Part, obstacle: Obstacle)
  // Each of a lock's parts fits the piece, but no way was found to fit them all.
  | no_room
  // There are pieces enough, and parts needed enough, for only so many.
  | too_few(planned: Size)

// Returns none if the override is followed in full. `stacks` are those of the job's plan.
pub fn trouble_with(override: Override, job: Job, survey: Survey, stacks: [Stack]) -> Trouble? {
  (piece, codes) = (override.piece(), override.codes())
  planned = if override is :move(moved) {
    pieces_making(stacks, piece, moved.part)
  } else {
    pieces_in(stacks, piece, codes)
  }

  if planned >= override.piece_count() { return none }
  if codes.size > 1 and not job.shop.can_make_several { return :one_part_only }

  from = position_of(piece, job.stock) else return :too_few(planned)
  for to, part in job.new_parts {
    if not codes.has(part.code) { continue }
    if job.overrides.is_struck(piece, part.code) { return :struck(part) }
    if survey.fits[from][to] is :impossible(obstacle) { return :impossible(part, obstacle) }
  }

  if codes.size > 1 and not has_room_for(override, from, job, survey) { return :no_room }
  :too_few(planned)
}

// Whether the planner finds a way to get all of a lock's parts out of one piece, whatever the
// counts.
fn has_room_for(listed: Override, from: Size, job: Job, survey: Survey) -> Bool {
  in_force = job.overrides.in_force(can_make_several: true)
  some(:lock(lock)) = in_force.all.first_where(it => it.id() == listed.id())
    else panic("only a lock has several parts, and each is in force")
  wanted = lock.codes().size
  limits: List<Size> = job.new_parts.map(_ => wanted)
  piece = job.stock[from].part
  locked_spots(lock, limits, piece, job.new_parts, survey.blanks[from], job.shop).size == wanted
}
