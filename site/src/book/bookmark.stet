// Whether this tab has the book open, and where. It has no address, so no link gives the ending
// away.
import tab
import widgets/dialog
import ../game
import ../rules/book { Entry }
import ../saved_morning
import ./ledger

var was_opened = false
var potter_name: Text? = none
var entry_id: Text? = none

pub live is_open = @was_opened and not game.is_under_way
pub live potter = if @potter_name is some(name) { ledger.book.potter(name) } else { none }
pub live entry = if @entry_id is some(id) { ledger.book.entry(id) } else { none }

pub fn open_front() { turn_to(none, none) }
pub fn open_potter(name: Str) { turn_to(name, none) }
pub fn open_noon(chosen: Entry) { turn_to(chosen.name, chosen.id) }

fn turn_to(take name: Text?, take id: Text?) {
  read_morning_and_book_again()
  @was_opened = not game.is_under_way
  @potter_name = name
  @entry_id = id
  Window.scroll("html", 0, 0)
}

pub fn close() { @was_opened = false }

pub action ask_to_open() {
  skip if running

  detail = "It gives away the ending. If you haven't played yet, see a morning through first."
  if await dialog.confirm("Open the book?", detail: detail, accept: "Open it") { open_front() }
}

fn read_morning_and_book_again() {
  saved_morning.read_again()
  ledger.read_again()
}

task wake_up {
  run while @is_open
  restart on tab.visible

  read_morning_and_book_again()
}

// A page that has gone doesn't come back by itself if it's signed again.
task forget_potter {
  run while @potter_name is not none and @potter is none

  @potter_name = none
}

task forget_entry {
  run while @entry_id is not none and @entry is none

  @entry_id = none
}

// The book stays shut afterward, since it may be someone else who's playing.
task make_way_for_play {
  run while game.is_under_way

  ask_to_open.stop()
  close()
}
