// How a dialog saves a decision about a booking or a request, so that it's carried out only once.
import calls { CallError }

// The dialog closes once the decision is saved, and also if the page can't tell whether it was.
// Otherwise a press that was meant as another try could be carried out as a second decision. A
// refusal leaves it open, with what was typed. `close` has to await the dialog's `on.close`, so
// that it's heard even if the dialog has been closed and opened again meanwhile.
pub fn decide_once(save: fn() fails CallError, close: fn() fails CallError) {
  await save() catch problem {
    if problem.kind is :uncertain { await close() }
    fail problem
  }

  await close()
}
