// How far the present customer's visit has got. It goes through these phases, in order:
//
//   asking            until Show me calls `ask_to_look`
//   showing, paused   until `time_look` has counted three seconds, and saves that it has
//   shaping           from when `bring_clay` finds that save, which any tab may have made
//   thanking          from when the copy is handed over, until `say_farewell` starts the next visit
import tab
import ./market/shaping
import ./rules/clay { lump }
import ./saved_visit
import ./start_over

pub const glimpse = 3s
const farewell = 1.6s

pub type Phase =
  | asking
  | paused(left: Duration)
  | showing(until: MonotonicTime)
  | shaping
  | thanking

pub var phase = Phase.asking

// Whether the customer has said that they can't come back.
pub var has_declined = false

pub fn start() {
  @phase = :asking
  @has_declined = false
}

pub fn ask_to_look() { @phase = :paused(glimpse) }
pub fn decline() { @has_declined = true }
pub fn thank() { @phase = :thanking }

pub fn look_left() -> Duration {
  match @phase {
    :asking => glimpse
    :paused(left) => left
    :showing(until) => max(until - Clock.monotonic(), 0s)
    :shaping | :thanking => 0s
  }
}

// The question about starting over is the only dialog during a morning.
live can_see_stand = tab.visible and not start_over.ask.running

// The vase is uncovered, and its time runs, only while the player can see it.
task time_look {
  restart on @phase, @can_see_stand

  // A look saves no clay and no copies, so it can't replace another tab's.
  claim never uses Storage.set except [saved_visit.keep_look]

  match @phase {
    :paused(left) if @can_see_stand => {
      if saved_visit.is_look_still_due() { @phase = :showing(Clock.monotonic() + left) }
    }
    :showing(_) => {
      while @can_see_stand and look_left() > 0s { await sleep(look_left()) }

      left = look_left()
      if left > 0s {
        @phase = :paused(left)
      } else if saved_visit.is_look_still_due() {
        saved_visit.keep_look()
      }
    }
    else => {}
  }
}

live has_own_clay = @phase == :shaping and shaping.has_been_worked

// This is the only way to the wheel. The wheel then follows the saved clay until it's touched here.
task bring_clay {
  run while @phase != :thanking and not @has_own_clay
  restart on @phase, saved_visit.clay

  shaping.take_up(saved_visit.clay else return)
  @phase = :shaping
}

task keep_clay {
  run while @has_own_clay
  restart on shaping.settled

  saved_visit.keep_clay(shaping.settled)
}

// Whether the clay is still the lump, going by what another tab has saved until it's touched here.
// If a tab that's ahead has saved over this visit's look, there's only the clay that's here.
pub fn is_clay_untouched() -> Bool {
  clay = if @has_own_clay { shaping.shape } else { saved_visit.clay else shaping.shape }
  clay == lump
}

task say_farewell {
  run while @phase == :thanking

  await sleep(farewell)
  start()
}
