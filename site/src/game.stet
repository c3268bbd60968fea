// The morning that's being played, and how far the present customer's visit has got.
import json { Json }
import storage
import widgets/dialog
import ./market/potter
import ./rules/morning { Morning }
import ./rules/queue { Length }

pub const glimpse = 3s
const farewell = 1.6s

pub type Phase = asking | showing | shaping | thanking

data Saved { morning: Morning? = none }
Saved is Json

live saved = storage.slot("morning", Saved {}, on.outside_change: start_visit())

pub var phase = Phase.asking

pub live today = @saved.value.morning

// A copy is saved as soon as it's handed over, while its customer is still saying thanks.
pub live turn = max((@today?.turn() else 0) - (if @phase == :thanking { 1 } else { 0 }), 0)

pub fn open_stall(length: Length) {
  start_visit()
  @saved.set(Saved { morning: Morning.deal(length, u32.wrap(Random.below(1 << 32))) })
}

pub action ask_to_start_over() {
  skip if running

  detail = "The vases that you've made this morning will be lost."
  if await dialog.confirm(
    "Clear the stall?",
    detail: detail,
    accept: "Clear it",
    is_destructive: true,
  ) {
    start_visit()
    @saved.set(Saved {})
  }
}

fn start_visit() {
  look.stop()
  hand_over.stop()
  @phase = :asking
}

pub action look() {
  skip if running

  potter.take_fresh_clay()
  @phase = :showing
  await sleep(glimpse)
  @phase = :shaping
}

pub action hand_over() {
  skip if running

  // Another tab may have begun a new morning, and the copy only belongs to the one that was seen.
  (seen, served, made) = (@today, @turn, potter.shape)
  is_taken = @saved.change(it => {
    it.morning == seen and edit it.morning is some(morning) and morning.hand_over(served, made)
  })

  if is_taken {
    @phase = :thanking
    await sleep(farewell)
  }

  @phase = :asking
}
