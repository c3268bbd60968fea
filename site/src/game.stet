// The morning that's being played, and how far the present customer's visit has got.
import json { Json }
import storage
import tab
import widgets/dialog
import ./book/ledger
import ./draft
import ./last_look
import ./market/potter
import ./rules/clay { lump }
import ./rules/morning { Morning }
import ./rules/queue { Length }
import ./rules/vase { Vase }

pub const glimpse = 3s
const farewell = 1.6s

pub type Phase =
  | asking
  | paused(left: Duration)
  | showing(until: MonotonicTime)
  | shaping
  | thanking

// Older pages, whose looks and clay have no id, save just the morning.
data Saved { morning: Morning? = none, is_older_save: Bool = true }
Saved is Json

live saved = storage.slot("morning", Saved {}, on.outside_change: follow_other_tab())

pub var phase = Phase.asking

// Whether the customer has said that they can't come back.
pub var has_declined = false

pub live today = @saved.value.morning

// A copy is saved as soon as it's handed over, while its customer is still saying thanks.
pub live turn = max((@today?.turn() else 0) - (if @phase == :thanking { 1 } else { 0 }), 0)

pub live is_under_way = @today is some(morning) and @turn < morning.customers()

pub fn read_again() { @saved.read_again() }

// Returns false if `seen` is no longer the saved morning. This tab then catches up with the one
// that changed it, and overwrites nothing.
fn replace_morning(seen: Morning?, next: Morning?) -> ignorable Bool {
  @saved.change(it => {
    if it.morning != seen { return false }
    it = Saved { morning: next, is_older_save: false }
    true
  })
}

pub fn open_stall(length: Length) {
  start_visit()
  replace_morning(none, ledger.book.deal_another(length, u32.wrap(Random.below(1 << 32))))
}

live signed_ending = if @today is some(morning) {
  ledger.book.entry_for(morning)?.morning
} else {
  none
}

// A morning that's in the book is over, and ended as it did there. Its own save may be behind, if
// storage was full, so this saves it again.
task follow_book {
  restart on @today, @signed_ending

  if @signed_ending is none or (@signed_ending == @today and not @saved.has_failed) { return }

  ledger.read_again()
  signed = @signed_ending else return
  if signed != @today { follow_other_tab() }
  replace_morning(@today, signed)
}

pub action ask_to_start_over() {
  skip if running

  asked_about = @today
  is_in_book = asked_about is some(morning) and is_kept_in_book(morning)
  detail = "The vases that you've made this morning will be lost."
  if is_in_book
      or await dialog.confirm(
        "Clear the stall?",
        detail: detail,
        accept: "Clear it",
        is_destructive: true,
      ) {
    start_visit()
    replace_morning(asked_about, none)
  }
}

fn is_kept_in_book(morning: Morning) -> Bool {
  if not morning.is_over() { return false }

  ledger.read_again()
  ledger.book.entry_for(morning)?.morning == morning
}

fn follow_other_tab() {
  ask_to_start_over.stop()
  start_visit()
}

fn start_visit() {
  hand_over.stop()
  @phase = :asking
  @has_declined = false
}

pub fn ask_to_look() { @phase = :paused(glimpse) }

pub fn look_left() -> Duration {
  match @phase {
    :asking => glimpse
    :paused(left) => left
    :showing(until) => max(until - Clock.monotonic(), 0s)
    :shaping | :thanking => 0s
  }
}

// The question about starting over is the only dialog during a morning.
live can_see_stand = tab.visible and not ask_to_start_over.running

// The vase is uncovered, and its time runs, only while the player can see it.
task time_look {
  restart on @phase, @can_see_stand

  match @phase {
    :paused(left) if @can_see_stand => {
      if is_look_still_due() { @phase = :showing(Clock.monotonic() + left) }
    }
    :showing(_) => {
      while @can_see_stand and look_left() > 0s { await sleep(look_left()) }

      left = look_left()
      if left > 0s { @phase = :paused(left) } else { end_look() }
    }
    else => {}
  }
}

// A tab that has been asleep may not have heard of another's customer, look or clay.
fn catch_up() {
  @saved.read_again()
  draft.read_again()
  last_look.read_again()
}

fn is_look_still_due() -> Bool {
  known = @today
  catch_up()
  @today == known and @saved_clay is none
}

fn end_look() {
  // A look saves no clay and no copies, so it can't replace another tab's.
  claim never uses Storage.set except [last_look.keep]

  if is_look_still_due() {
    last_look.keep(@today else panic("a look is only given during a morning"))
  }
}

// There's no clay until the look is over. An older page saved its clay, but not its look.
fn clay_for(morning: Morning) -> Vase? {
  is_older_save = @saved.value.is_older_save
  if draft.left_in(morning, is_older_save) is some(left) { return left }
  if last_look.was_given_in(morning, is_older_save) { lump } else { none }
}

live saved_clay = if @today is some(morning) { clay_for(morning) } else { none }
live has_own_clay = @phase == :shaping and potter.has_been_worked

// This is the only way to the wheel, whichever tab gave the look. The wheel then follows the saved
// clay until it's touched here.
task bring_clay {
  run while @phase != :thanking and not @has_own_clay
  restart on @phase, @saved_clay

  potter.take_up(@saved_clay else return)
  @phase = :shaping
}

task keep_draft {
  run while @has_own_clay
  restart on potter.settled

  draft.keep(@today else panic("clay is only shaped during a morning"), potter.settled)
}

pub action hand_over() {
  skip if running

  var morning = @today else return
  if morning.hand_over(@turn, potter.shape) and replace_morning(@today, morning) {
    @phase = :thanking
    await sleep(farewell)
  }

  @phase = :asking
  @has_declined = false
}

pub fn send_away() {
  seen = @today else return
  catch_up()

  // If a tab that's ahead has saved over this visit's look, there's only the clay that's here.
  clay = if @has_own_clay { potter.shape } else { @saved_clay else potter.shape }
  if @today != seen or clay != lump { return }

  var morning = seen
  if morning.send_away() {
    start_visit()
    replace_morning(seen, morning)
  } else {
    @has_declined = true
  }
}
