// Whether this tab has the book open, and where. It has no address, so no link gives the ending
// away.
import tab
import widgets/dialog
import ../game
import ./ledger

var was_opened = false
var potter_name: Text? = none

pub live is_open = @was_opened and not game.is_under_way
pub live potter = if @potter_name is some(name) { ledger.book.potter(name) } else { none }

pub fn open_front() { turn_to(none) }
pub fn open_potter(name: Str) { turn_to(name) }

fn turn_to(take name: Text?) {
  catch_up()
  @was_opened = not game.is_under_way
  @potter_name = name
  Window.scroll("html", 0, 0)
}

pub fn close() { @was_opened = false }

pub action ask_to_open() {
  skip if running

  detail = "It gives away the ending. If you haven't played yet, see a morning through first."
  if await dialog.confirm("Open the book?", detail: detail, accept: "Open it") { open_front() }
}

fn catch_up() {
  game.read_again()
  ledger.read_again()
}

task wake_up {
  run while @is_open
  restart on tab.visible

  catch_up()
}

// A page that has gone doesn't come back by itself if its name is signed again.
task forget_potter {
  run while @potter_name is not none and @potter is none

  @potter_name = none
}

// The book stays shut afterward, since it may be someone else who's playing.
task make_way_for_play {
  run while game.is_under_way

  ask_to_open.stop()
  close()
}
