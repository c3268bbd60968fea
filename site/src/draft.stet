// The copy that's half made, which is saved so that it outlasts its tab. It has a slot of its own,
// since a change to the saved morning ends the visit in every other tab.
import json { Json }
import storage
import ./rules/morning { Morning }
import ./rules/vase { Vase }
import ./rules/visit { Visit, visit_in }

data Draft { seed: u32, visit: Int, morning_id: Text? = none, clay: Vase }
Draft is Json { visit as "turn" }

data Saved { draft: Draft? = none }
Saved is Json

// The morning's own save tells the player if there's no room, so each stroke needn't.
live saved = storage.slot("draft", Saved {}, shows_notice: false)

pub fn keep(morning: Morning, clay: Vase) {
  Visit { seed, number, morning_id } = visit_in(morning)
  @saved.set(Saved { draft: Draft { seed, visit: number, morning_id, clay } })
}

// The clay that was being shaped for the customer who's now at the stall.
pub fn left_in(morning: Morning, is_older_save: Bool) -> Vase? {
  draft = try @saved.value.draft
  visit = Visit { seed: draft.seed, number: draft.visit, morning_id: draft.morning_id }
  if visit.is_at_stall(morning, is_older_save) { draft.clay } else { none }
}

pub fn read_again() { @saved.read_again() }
