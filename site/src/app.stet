// Plans what to do with the pieces that were cut before a wardrobe's design changed.
import icons { Icon }
import site
import widgets/dialog
import widgets/shortcuts
import widgets/tabs
import widgets/toasts
import widgets/tooltips
import ./screens { Screen }
import ./state
import ./views/cut_screen { CutScreen }
import ./views/job_menu { JobMenu, SampleNotice }
import ./views/parts_screen { PartsScreen }
import ./views/plan_mark { MarginMark }
import ./views/plan_screen { PlanScreen }
import ./views/tickets_screen { TicketsScreen }

const config = site.Config { base: "./" }

type Shortcut = undo | redo

const commands = [
  shortcuts.Command { id: Shortcut.undo, label: "Undo", keys: "mod+z" },
  shortcuts.Command { id: Shortcut.redo, label: "Redo", keys: "mod+shift+z" },
]

fn run(shortcut: Shortcut) {
  match shortcut {
    :undo => state.undo_change()
    :redo => state.redo_change()
  }
}

view Page() {
  var listener = shortcuts.Listener()

  <div class="app" on.keydown={if @listener.press(event, commands) is some(id) { run(id) }}>
    <header class="top-bar dark">
      <strong class="product"><Icon name={icons.crop}/>"Parts Salvage"</strong>
      <span class="job-title">{state.job.title}</span>
      <button
        class="ghost icon"
        aria-label="Undo"
        data-tip="Undo"
        disabled={not state.can_undo}
        on.click={run(:undo)}
      >
        <Icon name={icons.undo_2}/>
      </button>
      <button
        class="ghost icon"
        aria-label="Redo"
        data-tip="Redo"
        disabled={not state.can_redo}
        on.click={run(:redo)}
      >
        <Icon name={icons.redo_2}/>
      </button>
      <JobMenu/>
    </header>
    <nav>
      <tabs.Tabs
        id="screens"
        aria-label="Screens"
        items={Screen.all}
        selected={screens.current}
        on.select={screens.show(value)}
      >
        view label(screen) { {screen.label} }
      </tabs.Tabs>
      <SampleNotice/>
    </nav>
    <main>
      <tabs.Panel id="screens">
        match screens.current {
          :parts => <PartsScreen/>
          :plan => <PlanScreen/>
          :tickets => <TicketsScreen/>
          :cut_list => <CutScreen/>
        }
      </tabs.Panel>
    </main>
    // The mark needs the plan, which is too slow to work out at each edit of a long list.
    if screens.current != :parts { <MarginMark/> }
    <dialog.ConfirmDialog/>
    <toasts.ToastList/>
    <tooltips.Tooltips/>
  </div>
}
