// Makes a job from the rows of two lists, and plans and overrides it as the page does.
import ../lists/parts_csv { read_parts }
import ../rules/fit { Shop }
import ../rules/job { Job }
import ../rules/locking { lock }
import ../rules/moves { Move }
import ../rules/nonbinding { without_nonbinding_locks }
import ../rules/outcome { Stack, all_stacks }
import ../rules/part { Batch }
import ../rules/plan { Plan }
import ../rules/planner { Planned, final_plan, first_plan }
import ../rules/survey { Survey }
import ./rows { headings }

// `cut` pieces of each old part, for one wardrobe, with the settings of a browser with no saved
// job.
pub fn job_of(old_rows: Str, new_rows: Str, cut: Size = 1) -> Job {
  Job {
    stock: read_parts(headings + old_rows).map(part => Batch { part, count: cut }),
    new_parts: read_parts(headings + new_rows),
    shop: Shop { can_flip: false, can_make_several: true },
  }
}

pub fn plan_of(job: Job) -> Plan { planned_for(job).plan }

pub fn stacks_in(job: Job) -> List<Stack> { all_stacks(plan_of(job)) }

// Each stack, as in "3 S>A+B", and then each line of the cut list, as in "cut 2 C".
pub fn outline_of(job: Job) -> List<Text> {
  plan = plan_of(job)
  var lines = all_stacks(plan).map(it => "{it.count} {it.piece.code}>{it.codes().join("+")}")
  for to, count in plan.to_cut {
    if count > 0 { lines.push("cut {count} {plan.needs[to].part.code}") }
  }

  lines
}

pub fn survey_of(job: Job) -> Survey { Survey(job.old_parts(), job.new_parts, job.shop) }

pub fn planned_for(job: Job) -> Planned { planned_with(survey_of(job), job) }

pub fn planned_with(survey: Survey, job: Job) -> Planned {
  final_plan(first_plan(without_nonbinding_locks(job), survey), job, survey)
}

pub fn lock_stack(edit job: Job, stack: Stack) { lock(edit job, stack, planned_for(job)) }

// Returns how many pieces there was room for.
pub fn make_move(edit job: Job, move: Move) -> Size {
  planned = planned_for(job)
  count = move.room(job, planned.groups)
  move.apply(edit job, planned)
  count
}

// Has so many pieces make just this part, or be scrapped if it's none.
pub fn set_stack(edit job: Job, piece: Str, part: Text?, count: Size) {
  code = part else return job.overrides.set_scrap(piece, count)
  job.overrides.set_pairing(piece, code, count)
}
