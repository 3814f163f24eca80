// The job, which is saved in the browser, and the plan that follows from it.
import json { Json }
import storage
import ./lists/sample { sample_job }
import ./rules/job { Job }
import ./rules/moves { Move }
import ./rules/outcome { Stack, all_stacks }
import ./rules/part { Part }
import ./rules/planner { all_fits, position_of, propose }
import ./rules/search { Fit }

data Saved { job: Job }
Saved is Json

live store = storage.slot("salvage-job", Saved { job: sample_job })

pub live job = @store.value.job

// These are kept apart from the job, so that a new count or override doesn't repeat the search.
live old_parts = @job.old_parts()
live new_parts = @job.new_parts
live shop = @job.shop
live fits = all_fits(@old_parts, @new_parts, @shop)

pub live plan = propose(@job, @fits)
pub live stacks = all_stacks(@plan)

// Each new part, with how it fits the old part that has this code.
pub fn fits_of(piece: Str) -> List<(Part, Fit)> {
  from = position_of(piece, @job.stock) else return []
  List.filled_by(@new_parts.size, to => (@new_parts[to], @fits[from][to]))
}

fn change(make_change: pure fn(edit Job)) { @store.change(saved => make_change(edit saved.job)) }

pub fn make_move(move: Move) {
  shown = copy @stacks
  change(it => move.apply(edit it, shown))
}

// Keeps a stack as it is, whatever else changes.
pub fn lock(stack: Stack) {
  change(it => it.overrides.set(stack.piece.code, stack.new_code(), stack.count))
}

pub fn is_locked(stack: Stack) -> Bool {
  @job.overrides.count(stack.piece.code, stack.new_code()) is not none
}

pub fn release(piece: Str, part: Text?) { change(it => it.overrides.release(piece, part)) }

pub fn release_all() { change(it => it.overrides.all.clear()) }
