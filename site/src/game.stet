// The player's moves, each of which changes the saved morning and ends a visit.
import ./book/ledger
import ./market/shaping
import ./rules/queue { Length }
import ./saved_morning
import ./saved_visit
import ./start_over
import ./visit

// A copy is saved as soon as it's handed over, while its customer is still saying thanks.
pub live turn = max((saved_morning.today?.turn() else 0) - Int(visit.phase == :thanking), 0)

pub live is_under_way = saved_morning.today is some(morning) and @turn < morning.customers()

pub fn open_stall(length: Length) {
  visit.start()
  saved_morning.replace(none, ledger.book.deal_another(length, u32.wrap(Random.below(1 << 32))))
}

pub fn hand_over() {
  // A second press mustn't cut the thanks short.
  if visit.phase == :thanking { return }

  seen = saved_morning.today else return
  var morning = seen
  if morning.hand_over(@turn, shaping.shape) and saved_morning.replace(seen, morning) {
    visit.thank()
  } else {
    visit.start()
  }
}

pub fn send_away() {
  seen = saved_morning.today else return
  if not saved_visit.read_again_with_morning() or not visit.is_clay_untouched() { return }

  var morning = seen
  if morning.send_away() {
    visit.start()
    saved_morning.replace(seen, morning)
  } else {
    visit.decline()
  }
}

// Another tab, or the book, has changed the morning, so whatever was going on here is out of date.
pub fn follow_outside_change() {
  start_over.ask.stop()
  visit.start()
}
