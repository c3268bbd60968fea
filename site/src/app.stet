import widgets/dialog
import widgets/shortcuts { Command }
import ./book/bookmark
import ./book/ledger
import ./book/pages { Pages }
import ./game
import ./market/shaping
import ./market/stall { Stall }
import ./market/welcome { Welcome }
import ./market/wheel
import ./noon/noon { Noon }
import ./saved_morning
import ./saved_visit
import ./visit

// Only these may write to storage. They save the morning, its clay, its look and the book.
claim never uses Storage.set except [
  saved_morning.replace,
  saved_visit.keep_clay,
  saved_visit.keep_look,
  ledger.sign,
  ledger.withdraw_if_second,
  ledger.move,
  ledger.remove,
]

// A morning leaves the book only when the player has confirmed it.
claim before ledger.remove(_) { dialog.confirm returned true }

type Shortcut = undo | redo

const wheel_shortcuts: List<Command<Shortcut>> = [
  Command { id: :undo, label: "Undo", keys: "mod+z" },
  Command { id: :redo, label: "Redo", keys: "mod+shift+z" },
]

var listener = shortcuts.Listener()

fn press_key(event: KeyEvent) {
  if visit.phase != :shaping { return }

  wheel.press_key(event)
  match @listener.press(event, wheel_shortcuts) else return {
    :undo => shaping.step_back()
    :redo => shaping.step_forward()
  }
}

view Page() {
  <div class="light" on.keydown={press_key(event)}>
    match saved_morning.today {
      _ if bookmark.is_open => <Pages/>
      none => <Welcome/>
      some(morning) if game.is_under_way => <Stall morning={morning}/>
      some(morning) => <Noon key={morning.seed} morning={morning}/>
    }
    <dialog.ConfirmDialog/>
  </div>
}
