// The book as it's saved in the browser. Each morning has a key of its own, so no tab's save can
// undo another morning's, and damage to one leaves the rest. Slots and records go on showing a
// change that couldn't be saved, so this uses Storage itself, and shows only what it reads back.
import json
import locale
import storage
import ../rules/book { Book, Entry, Potter, id_of }
import ../rules/morning { Morning }
import ../rules/names { read_name }
import ../rules/refusal { Refusal }

const prefix = "book/"

data Reading { book: Book, damaged: Int }

var reading = read_saved()
live other_tabs = storage.watch(prefix, on.outside_change: read_again())

pub live book = @reading.book
pub live damaged = @reading.damaged
pub live potters = alphabetical(@book.potters())

// A book whose mornings are all damaged still opens, to say so.
pub live is_empty = @book.entries.is_empty() and @damaged == 0

fn alphabetical(take listed: List<Potter>) -> List<Potter> {
  locale.sort_by(edit listed, potter => potter.name)
  listed
}

fn read_saved() -> Reading {
  var found = Reading { book: Book(), damaged: 0 }
  for key in Storage.keys(:local) {
    id = key.strip_prefix(prefix) else continue
    match json.try_decode<Entry>(Storage.get(:local, key) else continue) {
      some(entry) if entry.id == id => found.book.include(entry)
      else => found.damaged += 1
    }
  }

  found
}

// A tab that has been asleep may not have heard of a change, so whatever it does begins with this.
pub fn read_again() { @reading = read_saved() }

pub fn is_signed(morning: Morning) -> Bool {
  read_again()
  @book.entry(id_of(morning))?.morning == morning
}

pub fn sign(morning: Morning, typed: Str) {
  read_again()
  keep(@book.signed(morning, read_name(typed), Clock.now()))
}

// A morning that another tab has removed stays removed.
pub fn move(id: Str, typed: Str) {
  read_again()
  keep(@book.moved(id, read_name(typed)) else return)
}

pub fn remove(id: Str) {
  if not Storage.set(:local, prefix + id, none) { fail Refusal.unsaved }
  read_again()
}

fn keep(entry: Entry) {
  if not Storage.set(:local, prefix + entry.id, json.encode(entry)) { fail Refusal.unsaved }
  read_again()
}
