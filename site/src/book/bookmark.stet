// Whether this tab has the book open, and where. It has no address, so no link gives the ending
// away.
import tab
import widgets/dialog
import ../game
import ./ledger

var was_opened = false

pub live is_open = @was_opened and not game.is_under_way

pub fn open_front() {
  catch_up()
  @was_opened = not game.is_under_way
}

pub fn close() { @was_opened = false }

pub action ask_to_open() {
  skip if running

  detail = "It gives away the ending. If you haven't played yet, see a morning through first."
  if await dialog.confirm("Open the book?", detail: detail, accept: "Open it") { open_front() }
}

fn catch_up() {
  game.read_again()
  ledger.read_again()
}

task wake_up {
  run while @is_open
  restart on tab.visible

  catch_up()
}

// The book stays shut afterward, since it may be someone else who's playing.
task make_way_for_play {
  run while game.is_under_way

  ask_to_open.stop()
  close()
}
