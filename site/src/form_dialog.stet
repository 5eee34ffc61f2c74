// Dialogs that hold a form. Escape or a click outside is easy to do by accident, so these ask
// before they close on unsaved typing. `form_id` is the id of the form inside.
import form_state
import widgets/dialog

pub fn may_leave(form_id: Str) -> Bool {
  if not form_state.is_dirty(form_id) { return true }
  await dialog.confirm(
    "Discard what you've typed?",
    accept: "Discard",
    decline: "Keep editing",
    is_destructive: true,
  )
}

pub view FormDialog(label: Str, form_id: Str, on.close, children: view()) {
  <dialog.Dialog aria-label={label} on.close={if await may_leave(form_id) { await on.close() }}>
    children()
  </dialog.Dialog>
}

pub view FormSheet(form_id: Str, on.close, children: view(), ...dialog) {
  <dialog.Sheet side={:right} on.close={if await may_leave(form_id) { await on.close() }} ...>
    children()
  </dialog.Sheet>
}
