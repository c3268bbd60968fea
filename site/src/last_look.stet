// The latest visit whose look ran its full time. It has a slot of its own, so that saving it can't
// replace another tab's clay or copies.
import json { Json }
import storage
import ./rules/morning { Morning }
import ./rules/visit { Visit, visit_in }

data Saved { visit: Visit? = none }
Saved is Json

// The morning's own save tells the player if there's no room.
live saved = storage.slot("last_look", Saved {}, shows_notice: false)

pub fn keep(morning: Morning) { @saved.set(Saved { visit: visit_in(morning) }) }

// Whether the customer who's now at the stall has given their look.
pub fn was_given_in(morning: Morning, is_older_save: Bool) -> Bool {
  @saved.value.visit is some(visit) and visit.is_at_stall(morning, is_older_save)
}

pub fn read_again() { @saved.read_again() }
