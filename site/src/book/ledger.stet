// The book as it's saved in the browser. Each morning has a key of its own, so no tab's save can
// undo another morning's, and damage to one leaves the rest. Slots and records go on showing a
// change that couldn't be saved, so this uses Storage itself, and shows only what it reads back.
import json
import locale
import storage
import ../rules/book { Book, Entry, Potter }
import ../rules/morning { Morning }
import ../rules/names { read_name }
import ../rules/refusal { Refusal }

const prefix = "book/"

data Saved { id: Text, text: Text }

var saved = read_saved()
var last_signed_here: Text? = none
live other_tabs = storage.watch(prefix, on.outside_change: read_again())

pub live book = book_from(@saved)
pub live damaged = @saved.size - @book.entries.size
pub live potters = alphabetical(@book.potters())

// A book whose mornings are all damaged still opens, to say so.
pub live is_empty = @book.entries.is_empty() and @damaged == 0

fn alphabetical(take listed: List<Potter>) -> List<Potter> {
  locale.sort_by(edit listed, potter => potter.name)
  listed
}

fn read_saved() -> List<Saved> {
  Storage.keys(:local).filter_map(key => {
    Saved { id: try key.strip_prefix(prefix), text: try Storage.get(:local, key) }
  })
}

fn book_from(texts: [Saved]) -> Book {
  var found = Book()
  for one in texts {
    if json.try_decode<Entry>(one.text) is some(entry) and entry.id == one.id {
      found.include(entry)
    }
  }

  found
}

// A tab that has been asleep may not have heard of a change, so whatever it does begins with this.
pub fn read_again() {
  latest = read_saved()
  if latest != @saved { @saved = latest }
}

pub fn sign(morning: Morning, typed: Str) {
  // What's saved is this very morning.
  claim before keep(entry) { entry.morning == morning }

  read_again()
  signed = @book.signed(morning, read_name(typed), Clock.now())
  keep(signed)
  @last_signed_here = signed.id
}

// Tabs have no lock, so two can each sign an ending of one morning before they hear of the other's.
// The one that came second then takes its own back.
task give_way {
  restart on @book

  withdraw_if_second()
}

fn withdraw_if_second() {
  if @last_signed_here is some(id) and @book.was_signed_second(id) {
    _ = Storage.set(:local, prefix + id, none)
    read_again()
  }
}

// A morning that another tab has removed stays removed.
pub fn move(id: Str, typed: Str) {
  read_again()
  keep(@book.moved(id, read_name(typed)) else return)
}

pub fn remove(id: Str) {
  if not Storage.set(:local, prefix + id, none) { fail Refusal.unsaved }
  read_again()
}

fn keep(entry: Entry) {
  if not Storage.set(:local, prefix + entry.id, json.encode(entry)) { fail Refusal.unsaved }
  read_again()
}
