// The job, which is saved in the browser, and the plan that follows from it.
import json { Json }
import storage
import ./lists/sample { sample_job }
import ./rules/job { Job }
import ./rules/outcome { all_stacks }
import ./rules/planner { all_fits, propose }

data Saved { job: Job }
Saved is Json

live store = storage.slot("salvage-job", Saved { job: sample_job })

pub live job = @store.value.job

// These are kept apart from the job, so that a new count or override doesn't repeat the search.
live old_parts = @job.old_parts()
live new_parts = @job.new_parts
live shop = @job.shop
pub live fits = all_fits(@old_parts, @new_parts, @shop)

pub live plan = propose(@job, @fits)
pub live stacks = all_stacks(@plan)
