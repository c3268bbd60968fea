// Clears the stall. It asks first, unless the morning's vases are safe in the book.
import widgets/dialog
import ./book/ledger
import ./rules/morning { Morning }
import ./saved_morning
import ./visit

pub action ask() {
  skip if running

  asked_about = saved_morning.today
  detail = "The vases that you've made this morning will be lost."
  if (asked_about is some(morning) and is_kept_in_book(morning))
      or await dialog.confirm(
        "Clear the stall?",
        detail: detail,
        accept: "Clear it",
        is_destructive: true,
      ) {
    visit.start()
    saved_morning.replace(asked_about, none)
  }
}

// If the morning was signed with another ending, these vases aren't the ones that are kept.
fn is_kept_in_book(morning: Morning) -> Bool {
  if not morning.is_over() { return false }

  ledger.read_again()
  ledger.book.entry_for(morning)?.morning == morning
}
