// A dialog that someone types in. Undo can't bring back what was never saved, so while there's any
// typing, it asks before Escape, a click outside or a reload takes it away.
import router
import widgets/dialog

const question = "Discard what you've entered?"

pub view EntryDialog(has_typing: Bool, on.close, children: view(), ...dialog) {
  task ask_before_reload {
    run while has_typing

    await router.ask_before_leaving(question)
  }

  action dismiss() {
    skip if running

    if not has_typing
        or await dialog.confirm(
          question,
          accept: "Discard",
          decline: "Keep editing",
          is_destructive: true,
        ) {
      await on.close()
    }
  }

  <dialog.Dialog on.close={dismiss()} ...>children()</dialog.Dialog>
}
