// The morning that's being played, and how far the present customer's visit has got.
import tab
import widgets/dialog
import ./book/ledger
import ./market/shaping
import ./rules/clay { lump }
import ./rules/morning { Morning }
import ./rules/queue { Length }
import ./saved_morning
import ./saved_visit

pub const glimpse = 3s
const farewell = 1.6s

pub type Phase =
  | asking
  | paused(left: Duration)
  | showing(until: MonotonicTime)
  | shaping
  | thanking

pub var phase = Phase.asking

// Whether the customer has said that they can't come back.
pub var has_declined = false

// A copy is saved as soon as it's handed over, while its customer is still saying thanks.
pub live turn =
  max((saved_morning.today?.turn() else 0) - (if @phase == :thanking { 1 } else { 0 }), 0)

pub live is_under_way = saved_morning.today is some(morning) and @turn < morning.customers()

pub fn open_stall(length: Length) {
  start_visit()
  saved_morning.replace(none, ledger.book.deal_another(length, u32.wrap(Random.below(1 << 32))))
}

pub action ask_to_start_over() {
  skip if running

  asked_about = saved_morning.today
  is_in_book = asked_about is some(morning) and is_kept_in_book(morning)
  detail = "The vases that you've made this morning will be lost."
  if is_in_book
      or await dialog.confirm(
        "Clear the stall?",
        detail: detail,
        accept: "Clear it",
        is_destructive: true,
      ) {
    start_visit()
    saved_morning.replace(asked_about, none)
  }
}

fn is_kept_in_book(morning: Morning) -> Bool {
  if not morning.is_over() { return false }

  ledger.read_again()
  ledger.book.entry_for(morning)?.morning == morning
}

// Another tab, or the book, has changed the morning.
pub fn follow_outside_change() {
  ask_to_start_over.stop()
  start_visit()
}

fn start_visit() {
  hand_over.stop()
  @phase = :asking
  @has_declined = false
}

pub fn ask_to_look() { @phase = :paused(glimpse) }

pub fn look_left() -> Duration {
  match @phase {
    :asking => glimpse
    :paused(left) => left
    :showing(until) => max(until - Clock.monotonic(), 0s)
    :shaping | :thanking => 0s
  }
}

// The question about starting over is the only dialog during a morning.
live can_see_stand = tab.visible and not ask_to_start_over.running

// The vase is uncovered, and its time runs, only while the player can see it.
task time_look {
  restart on @phase, @can_see_stand

  match @phase {
    :paused(left) if @can_see_stand => {
      if is_look_still_due() { @phase = :showing(Clock.monotonic() + left) }
    }
    :showing(_) => {
      while @can_see_stand and look_left() > 0s { await sleep(look_left()) }

      left = look_left()
      if left > 0s { @phase = :paused(left) } else { end_look() }
    }
    else => {}
  }
}

fn is_look_still_due() -> Bool {
  saved_visit.read_again_with_morning() and saved_visit.clay is none
}

fn end_look() {
  // A look saves no clay and no copies, so it can't replace another tab's.
  claim never uses Storage.set except [saved_visit.keep_look]

  if is_look_still_due() { saved_visit.keep_look() }
}

live has_own_clay = @phase == :shaping and shaping.has_been_worked

// This is the only way to the wheel, whichever tab gave the look. The wheel then follows the saved
// clay until it's touched here.
task bring_clay {
  run while @phase != :thanking and not @has_own_clay
  restart on @phase, saved_visit.clay

  shaping.take_up(saved_visit.clay else return)
  @phase = :shaping
}

task keep_draft {
  run while @has_own_clay
  restart on shaping.settled

  saved_visit.keep_clay(shaping.settled)
}

pub action hand_over() {
  skip if running

  var morning = saved_morning.today else return
  if morning.hand_over(@turn, shaping.shape)
      and saved_morning.replace(saved_morning.today, morning) {
    @phase = :thanking
    await sleep(farewell)
  }

  @phase = :asking
  @has_declined = false
}

pub fn send_away() {
  seen = saved_morning.today else return
  if not saved_visit.read_again_with_morning() { return }

  // If a tab that's ahead has saved over this visit's look, there's only the clay that's here.
  clay = if @has_own_clay { shaping.shape } else { saved_visit.clay else shaping.shape }
  if clay != lump { return }

  var morning = seen
  if morning.send_away() {
    start_visit()
    saved_morning.replace(seen, morning)
  } else {
    @has_declined = true
  }
}
