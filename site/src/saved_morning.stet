// The morning that's being played, as it's saved in the browser. It follows other tabs, and the
// book.
import json { Json }
import storage
import ./book/ledger
import ./game
import ./rules/morning { Morning }

// Pages from before visits had checksums didn't write `is_older_save`, so it reads as true.
data Saved { morning: Morning? = none, is_older_save: Bool = true }
Saved is Json

live saved = storage.slot("morning", Saved {}, on.outside_change: game.follow_outside_change())

pub live today = @saved.value.morning
pub live is_from_before_checksums = @saved.value.is_older_save

pub fn read_again() { @saved.read_again() }

// Returns false if `seen` is no longer the saved morning. This tab then catches up with the one
// that changed it, and overwrites nothing.
pub fn replace(seen: Morning?, next: Morning?) -> ignorable Bool {
  @saved.change(it => {
    if it.morning != seen { return false }
    it = Saved { morning: next, is_older_save: false }
    true
  })
}

live signed_ending = if @today is some(morning) {
  ledger.book.entry_for(morning)?.morning
} else {
  none
}

// A morning that's in the book is over, and ended as it did there. Its own save may be behind, if
// storage was full, so this saves it again.
task follow_book {
  restart on @today, @signed_ending

  if @signed_ending is none or (@signed_ending == @today and not @saved.has_failed) { return }

  ledger.read_again()
  signed = @signed_ending else return
  if signed != @today { game.follow_outside_change() }
  replace(@today, signed)
}
