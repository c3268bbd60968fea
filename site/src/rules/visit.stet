// Says which customer's visit a saved look or clay belongs to. Its number isn't enough, since a
// morning that goes back to an earlier save can reach that number with another customer or vase.
// The id covers all that has happened in the morning. Older pages saved none, and read none.
import json { Json }
import ./checksum { checksum_of }
import ./morning { Morning }

pub data Visit { seed: u32, number: Int, morning_id: Text? = none }
pub Visit is Json { number as "turn" }

pub fn visit_in(morning: Morning) -> Visit {
  Visit { seed: morning.seed, number: morning.visit(), morning_id: checksum_of(morning) }
}

// A visit with no id counts only while the morning is as an older page saved it.
pub fn Visit.is_at_stall(self, morning: Morning, is_older_save: Bool) -> Bool {
  present = visit_in(morning)
  self == present or (is_older_save and self == Visit { ..present, morning_id: none })
}
