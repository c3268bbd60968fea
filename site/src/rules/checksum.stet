import fnv
import ./morning { Morning }

// Identifies all that has happened in a morning: one ending of it, or how it has gone so far. It
// changes with each copy, so to tell which morning it is, use `Morning.is_same_morning`.
//
// It also shows up a saved vase that has been damaged into another valid one. Saved entries, looks
// and clay depend on it, so it mustn't change.
pub fn checksum_of(morning: Morning) -> Text {
  var bytes = List<u8>()
  for antique in morning.lineages { bytes.extend(antique.name) }
  for made in morning.copies {
    bytes.put_le16(u16(made.height))
    for radius in made.radii { bytes.put_le16(u16(radius)) }
  }

  // A miss decides the glazes and the customers. Without one, the checksum is what pages from
  // before I missed it gave.
  if morning.miss is some(miss) { bytes.extend("{miss.left_at}-{miss.back_at}") }

  "{morning.seed}-{fnv.hash_32(bytes)}"
}
