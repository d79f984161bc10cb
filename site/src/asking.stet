// Asking before something is thrown away.
import widgets/dialog

// Returns false if the answer is no. `cost` says what would be lost, and should another tab change
// that while the question is open, it's asked again.
pub fn ask(question: Str, accept: Str, cost: fn() -> Text) -> Bool {
  loop {
    told = cost()
    if not await dialog.confirm(question, detail: told, accept: accept, is_destructive: true) {
      return false
    }

    if cost() == told { return true }
  }
}
