// The job, which is saved in the browser, and the plan that follows from it.
import json { Json }
import storage
import extra/undo
import ./lists/sample { sample_job }
import ./rules/fit { Clearance, Kerf }
import ./rules/job { Design, Job }
import ./rules/locking
import ./rules/moves { Move }
import ./rules/nonbinding { without_nonbinding_locks }
import ./rules/outcome { Stack, all_stacks }
import ./rules/overrides { Override }
import ./rules/part { Count, Part, codes_differ, position_of }
import ./rules/planner { final_plan, first_plan }
import ./rules/search { Fit }
import ./rules/survey { Survey }
import ./rules/trouble { Trouble }

data Saved { job: Job }
Saved is Json

fn read_saved(text: Str) -> Saved? {
  claim if result is some(saved) {
    every design: Design {
      codes_differ(saved.job.parts(design))
        and every part in saved.job.parts(design) { part.is_well_formed() }
    }
  }

  saved = try json.try_decode<Saved>(text)
  if saved.job.is_well_formed() { saved } else { none }
}

var history = undo.History<Job>.new(max_steps: 100)

// Undo would erase what another tab has done, so a change from there clears the history.
live store = storage.slot(
  "salvage-job",
  Saved { job: sample_job },
  from_text: read_saved,
  on.outside_change: @history.clear(),
)

pub live can_undo = @history.can_undo()
pub live can_redo = @history.can_redo()

pub live job = @store.value.job
pub live is_unreadable = @store.is_unreadable
pub live is_sample = @job.has_lists_of(sample_job)

pub live has_own_work = @job != Job { ..sample_job, shop: @job.shop }
  and @job != Job { shop: @job.shop }

// These are kept apart from the job, so that a new count or override doesn't repeat the search.
live old_parts = @job.old_parts()
live new_parts = @job.new_parts
live shop = @job.shop
live survey = Survey(@old_parts, @new_parts, @shop)

// These are kept apart too, so that a lock doesn't have the job planned again.
live binding_job = without_nonbinding_locks(@job)
live first = first_plan(@binding_job, @survey)

pub live planned = final_plan(@first, @job, @survey)
pub live plan = @planned.plan
pub live stacks = all_stacks(@plan)

// Each new part, with how it fits the old part that has this code.
pub fn fits_of(piece: Str) -> List<(Part, Fit)> {
  from = position_of(piece, @job.stock) else return []
  List.filled_by(@new_parts.size, to => (@new_parts[to], @survey.fits[from][to]))
}

pub fn trouble_with(override: Override) -> Trouble? {
  trouble.trouble_with(override, @job, @survey, @stacks)
}

// Every change to the job goes through here, and is one step to undo.
fn change<R: Owned>(make_change: pure fn(edit Job) -> R) -> R {
  before = copy @job
  answer = @store.change(saved => make_change(edit saved.job))
  if @job != before { @history.record(before) }
  answer
}

pub fn undo_change() {
  var restored = @job
  if @history.undo(edit restored) { @store.set(Saved { job: restored }) }
}

pub fn redo_change() {
  var restored = @job
  if @history.redo(edit restored) { @store.set(Saved { job: restored }) }
}

pub fn make_move(move: Move) {
  shown = copy @planned
  change(it => move.apply(edit it, shown))
}

// Keeps a stack as it is, whatever else changes.
pub fn lock(stack: Stack) {
  shown = copy @planned
  change(it => locking.lock(edit it, stack, shown))
}

pub fn is_locked(stack: Stack) -> Bool { locking.is_locked(stack, @job) }

pub fn unlock(stack: Stack) { change(it => locking.unlock(edit it, stack)) }

pub fn strike(piece: Str, part: Text) { change(it => it.overrides.strike(piece, part)) }
pub fn release(override: Override) { change(it => it.overrides.release(override)) }

pub fn release_all() { change(it => it.overrides.all.clear()) }

pub fn set_title(title: Str) { change(it => it.title = title.trim()) }
pub fn set_wardrobes(count: Count) { change(it => it.wardrobes = count) }
pub fn set_can_flip(can_flip: Bool) { change(it => it.shop.can_flip = can_flip) }
pub fn set_clearance(clearance: Clearance) { change(it => it.shop.clearance = clearance) }
pub fn set_can_make_several(can: Bool) { change(it => it.shop.can_make_several = can) }
pub fn set_kerf(kerf: Kerf) { change(it => it.shop.kerf = kerf) }
pub fn set_pieces_cut(code: Str, count: Count) { change(it => it.set_pieces_cut(code, count)) }
pub fn fill_pieces_cut(wardrobes: Count) { change(it => it.fill_pieces_cut(wardrobes)) }

pub fn load_list(design: Design, parts: [Part]) {
  change(it => it.load_list(design, parts, sample_job))
}

pub fn start_new_job() { change(it => it = Job { shop: it.shop }) }
pub fn open_sample() { change(it => it = Job { ..sample_job, shop: it.shop }) }
pub fn remove_part(design: Design, code: Str) { change(it => it.remove_part(design, code)) }

// Returns false if another part of the design has this one's code, or `replacing` has changed.
pub fn put_part(design: Design, replacing: Part?, part: Part) -> Bool {
  change(it => it.put_part(design, replacing, part))
}
