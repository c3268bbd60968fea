// What's saved of the visit that's under way: that its look has run out, and its half-made copy.
// Each has a slot of its own, so that saving a look can't replace another tab's clay or copies, and
// saving clay doesn't end the visit in other tabs, as a change to the saved morning does.
import format
import json { Json }
import storage
import ./rules/checksum { checksum_of }
import ./rules/clay { lump }
import ./rules/morning { Morning }
import ./rules/vase { Vase }
import ./saved_morning

// Says which visit a look or clay belongs to. Its number isn't enough, since a morning that goes
// back to an earlier save can reach that number with another customer or vase.
data Visit { seed: u32, number: Int, checksum: Text? = none }

Visit is Json {
  number as "turn"
  checksum as "morning_id"
}

data SavedLook { visit: Visit? = none }
SavedLook is Json

data Draft { visit: format.Flat<Visit>, clay: Vase }
Draft is Json

data SavedDraft { draft: Draft? = none }
SavedDraft is Json

// The morning's own save tells the player if there's no room, so these needn't.
live saved_look = storage.slot("last_look", SavedLook {}, shows_notice: false)
live saved_draft = storage.slot("draft", SavedDraft {}, shows_notice: false)

live present = saved_morning.today.map(morning => visit_in(morning))

fn visit_in(morning: Morning) -> Visit {
  Visit { seed: morning.seed, number: morning.visit(), checksum: checksum_of(morning) }
}

// Pages from before visits had checksums saved none. Their visits count only while the morning is
// as one of those pages saved it.
fn is_present(visit: Visit) -> Bool {
  now = @present else return false
  visit == now
    or (saved_morning.is_from_before_checksums and visit == Visit { ..now, checksum: none })
}

// The clay for the customer who's at the stall. There's none until their look has run out.
pub live clay = find_clay()

fn find_clay() -> Vase? {
  // A draft counts by itself, since pages from before looks were saved kept only that.
  if @saved_draft.value.draft is some(draft) and is_present(draft.visit.value) { return draft.clay }
  if @saved_look.value.visit is some(visit) and is_present(visit) { lump } else { none }
}

pub fn keep_look() {
  @saved_look.set(SavedLook { visit: @present else panic("a look is only given during a morning") })
}

pub fn keep_clay(shaped: Vase) {
  visit = @present else panic("clay is only shaped during a morning")
  @saved_draft.set(SavedDraft { draft: Draft { visit: format.Flat(visit), clay: shaped } })
}

// A tab that has been asleep may not have heard of another's customer, look or clay. Returns false
// if the morning has moved on.
pub fn read_again_with_morning() -> Bool {
  known = saved_morning.today
  saved_morning.read_again()
  @saved_draft.read_again()
  @saved_look.read_again()
  saved_morning.today == known
}

// Whether no tab has given this visit's look, or moved on from it, going by the latest saves.
pub fn is_look_still_due() -> Bool { read_again_with_morning() and @clay is none }
