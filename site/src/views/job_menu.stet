// The ways to put another job in this one's place.
import icons { Icon }
import widgets/dialog
import widgets/menus
import ../screens
import ../state

pub view JobMenu() {
  <menus.Menu class="ghost icon" aria-label="Job menu">
    view label() { <Icon name={icons.ellipsis_vertical}/> }
    <menus.MenuItem on.click={start_new_job()}>"New job"</menus.MenuItem>
    <menus.MenuItem on.click={open_sample()}>"Open the sample"</menus.MenuItem>
  </menus.Menu>
}

pub view SampleNotice() {
  if not state.is_sample { return }
  <p class="sample-notice">
    if state.is_unreadable {
      "The saved job couldn't be read, so this is the sample. "
    } else {
      "This is a sample to try things on. "
    }
    <button class="link" on.click={start_new_job()}>"Start your own job"</button>
  </p>
}

action start_new_job() {
  skip if running

  if not await may_replace_job() { return }
  state.start_new_job()
  screens.show(:parts)
}

action open_sample() {
  skip if running

  if not await may_replace_job() { return }
  state.open_sample()
  screens.show(:plan)
}

fn may_replace_job() -> Bool {
  if not state.has_own_work { return true }
  await dialog.confirm(
    "Replace this job?",
    detail: "Its lists, counts and overrides will be cleared.",
    accept: "Replace",
    is_destructive: true,
  )
}
