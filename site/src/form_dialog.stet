// The frame and the buttons that every dialog with a form has.
import calls { CallError }
import widgets/dialog

pub view FormDialog(title: Str, on.close, children: view()) {
  <dialog.AlertDialog aria-label={title} class="form-dialog" on.close={on.close()}>
    <h2>{title}</h2>
    children()
  </dialog.AlertDialog>
}

pub view FormButtons(submit: Str, on.cancel) {
  <footer>
    <button class="primary">{submit}</button>
    <button type="button" on.click={on.cancel()}>"Cancel"</button>
  </footer>
}

// A decision's dialog closes once it's saved, and also if it fails in this way. Otherwise a press
// that was meant as another try could be carried out as a second decision. Its `on.close` is
// awaited, so that it's heard even if the dialog has been closed and opened again meanwhile.
pub fn may_be_saved(problem: CallError) -> Bool { problem.kind is :uncertain }
