// The stall's book: finished mornings, and the potters who signed them.
import json { Json }
import ./checksum { checksum_of }
import ./habits { Way }
import ./ideal { ideal_of }
import ./lasting { Finding, findings_of, going, is_due }
import ./measures { Measure }
import ./morning { Family, Morning }
import ./names { Name, is_same_potter, potter_key }
import ./queue { Length }
import ./refusal { Refusal }
import ./vase { Vase }

const capacity = 100

// One ending of a morning, as it was signed.
pub data Entry { key id: Text, name: Name, signed_at: Moment, morning: Morning }
  where morning.is_over() and id == checksum_of(morning)

pub Entry is Json { is_saved = true }

pub type Book { pub readonly entries: List<Entry> }
  // No ending is in the book twice. Pages from before second endings were refused could sign
  // several of one morning, and those stay.
  claim every later in 0..@entries.size {
    every earlier in 0..later { @entries[earlier].morning != @entries[later].morning }
  }
  claim every one in @entries {
    every other in @entries { one.id != other.id or one == other }
  }

pub fn Book.new() -> Book { Book { entries: [] } }

pub fn Book.entry(self, id: Str) -> Entry? { @entries.first_where(entry => entry.id == id) }

// The entry that a morning is signed in, however it ended there, or none if it's unsigned. If there
// are several, the one with its own ending comes first.
pub fn Book.entry_for(self, morning: Morning) -> Entry? {
  claim match result {
    some(signed) => signed.morning.is_same_morning(morning) and @entries.has(signed)
    none => every entry in @entries { not entry.morning.is_same_morning(morning) }
  }

  claim every entry in @entries {
    if entry.morning == morning { result == entry }
  }

  if @entries.first_where(entry => entry.morning == morning) is some(own) { return own }
  @entries.first_where(entry => entry.morning.is_same_morning(morning))
}

// Deals a morning that can't be taken for one that's in the book.
pub fn Book.deal_another(self, length: Length, seed: u32) -> Morning {
  claim @entry_for(result) is none

  var morning = Morning.deal(length, seed)
  while @entry_for(morning) is not none { morning = Morning.deal(length, morning.seed +% 1) }
  morning
}

// Whether another ending of this entry's morning was signed before it. Ids settle a tie.
pub fn Book.was_signed_second(self, id: Str) -> Bool {
  // Taking such an entry out leaves its morning in the book.
  claim if result {
    @entry(id) is some(second)
      and @entries.any(other => other.id != id and other.morning.is_same_morning(second.morning))
  }

  own = @entry(id) else return false
  @entries.any(other => {
    other.morning.is_same_morning(own.morning)
      and (other.signed_at.ms(), other.id[..]) < (own.signed_at.ms(), own.id[..])
  })
}

// Takes in an entry that has been saved, unless it's already here.
pub fn Book.include(edit self, entry: Entry) {
  claim @entries == if old @entry(entry.id) is none { old @entries + [entry] } else { old @entries }

  if @entry(entry.id) is none { @entries.push(entry) }
}

// A potter who's in the book has the spelling of their earliest morning.
pub fn Book.spelling_of(self, name: Name) -> Name {
  spec theirs = @entries.filter(entry => is_same_potter(entry.name, name))

  claim if theirs.is_empty() {
    result == name
  } else {
    any first in theirs {
      first.name == result
        and every other in theirs { first.signed_at.ms() <= other.signed_at.ms() }
    }
  }

  @potter(name)?.name else name
}

// The entry to save, for a morning that's being signed.
pub fn Book.signed(self, morning: Morning, name: Name, now: Moment) -> Entry {
  require morning.is_over()

  claim succeeds
    == (@entry_for(morning) is none
      and @entry(checksum_of(morning)) is none
      and @entries.size < 100)
  claim if succeeds {
    result.morning == morning and result.signed_at == now and result.name == @spelling_of(name)
  }

  // Saving it can't replace another entry, or repeat its morning with any ending.
  claim if succeeds {
    every other in @entries {
      other.id != result.id and not other.morning.is_same_morning(morning)
    }
  }

  id = checksum_of(morning)
  if @entry_for(morning) is not none or @entry(id) is not none { fail Refusal.already_signed }
  if @entries.size >= capacity { fail Refusal.full }
  Entry { id, name: @spelling_of(name), signed_at: now, morning }
}

// The entry to save, for a morning that's moving to another name. Nothing else about it changes.
pub fn Book.moved(self, id: Str, name: Name) -> Entry? {
  claim (result is none) == @entries.all(entry => entry.id != id)
  claim if result is some(moved) {
    moved.id == id and moved.name == @spelling_of(name) and any entry in @entries {
      entry.id == id and entry.morning == moved.morning and entry.signed_at == moved.signed_at
    }
  }

  Entry { ..try @entry(id), name: @spelling_of(name) }
}

// A potter's entries are newest first.
pub data Potter { key name: Name, entries: List<Entry> }

pub fn Book.potter(self, name: Str) -> Potter? {
  spec theirs = @entries.filter(entry => is_same_potter(entry.name, name))

  // A potter has each of their own mornings once, and nobody else's.
  claim (result is none) == theirs.is_empty()
  claim if result is some(potter) { is_permutation(potter.entries, theirs) }

  wanted = potter_key(name)
  entries = @entries
    .filter(entry => potter_key(entry.name) == wanted)
    .sorted_by(entry => -entry.signed_at.ms())
  Potter { name: (try entries.last()).name, entries }
}

// Each potter once, in no particular order.
pub fn Book.potters(self) -> List<Potter> {
  var potters = List<Potter>(), listed = Set<Text>()
  for entry in @entries {
    if not listed.add(potter_key(entry.name)) { continue }
    potters.push(@potter(entry.name) else panic("whoever signed an entry is a potter"))
  }

  potters
}

// The same antique in two mornings makes two families.
pub fn Potter.families(self) -> List<Family> {
  @entries.flat_map(entry => entry.morning.families())
}

pub fn Potter.findings(self) -> List<Finding> { findings_of(@families()) }

pub fn Potter.vase(self) -> Vase { ideal_of(@families()) else panic("a potter has families") }

pub fn Entry.vase(self) -> Vase {
  ideal_of(@morning.families()) else panic("a finished morning has families")
}

spec fn families_in(entries: [Entry]) -> List<Family> {
  entries.flat_map(entry => entry.morning.families())
}

// A potter's verdicts follow from the mornings under their name, and nobody else's affect them.
pub proof fn judged_on_own_mornings(book: Book, name: Str, potter: Potter, finding: Finding) {
  require book.potter(name) == potter and potter.findings().has(finding)

  claim is_due(
    finding.verdict,
    finding.drift.measure,
    families_in(book.entries.filter(entry => is_same_potter(entry.name, name))),
  )

  theirs = book.entries.filter(entry => is_same_potter(entry.name, name))
  order_keeps_counts(potter.entries, theirs, finding.drift.measure, :up)
  order_keeps_counts(potter.entries, theirs, finding.drift.measure, :down)
}

proof fn order_keeps_counts(one: [Entry], other: [Entry], measure: Measure, way: Way) {
  require is_permutation(one, other)

  claim families_in(one).size == families_in(other).size
  claim going(families_in(one), measure, way) == going(families_in(other), measure, way)

  counts_add_up(one, measure, way)
  counts_add_up(other, measure, way)
}

proof fn counts_add_up(entries: [Entry], measure: Measure, way: Way) {
  claim families_in(entries).size == entries.sum(entry => entry.morning.families().size)
  claim going(families_in(entries), measure, way)
    == entries.sum(entry => going(entry.morning.families(), measure, way))

  if entries.size > 0 { counts_add_up(entries[..entries.size - 1], measure, way) }
}
