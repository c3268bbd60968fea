import json
import ./samples { entry_of, full_morning, short_morning, shorter, steady, taller }

fn book_of(entries: [Entry]) -> Book {
  var book = Book()
  for entry in entries { book.include(entry) }
  book
}

fn potter_in(book: Book, name: Str) -> Potter { book.potter(name) else panic("no such potter") }

test "a morning is signed once, in the spelling of its potter's earliest morning" {
  first = entry_of("Kiln", 1, short_morning(1, taller))
  book = book_of([first, first])
  expect book.entries == [first]
  expect book.signed(first.morning, "ash", first.signed_at) fails Refusal.already_signed
  expect book.signed(short_morning(2, taller), "KILN", first.signed_at).name == "Kiln"
  expect book.signed(short_morning(1, steady), "ASH", first.signed_at) fails Refusal.already_signed
  expect book.signed(full_morning(1, steady), "ASH", first.signed_at).name == "ASH"
}

test "a new morning passes over the seeds that are in the book" {
  book = book_of([1, 2].map(day => entry_of("Kiln", day, short_morning(u32(day), taller))))
  expect book.deal_another(:short, each(1, 2, 3)) == Morning.deal(:short, 3)
  expect book.deal_another(:full, 1) == Morning.deal(:full, 1)
}

test "the hundredth morning is the last" {
  entries = List.filled_by(101, day => entry_of("Kiln", day, short_morning(u32(day), taller)))
  last = entries[100]
  expect book_of(entries[..99]).signed(last.morning, "Kiln", last.signed_at) == last
  expect book_of(entries[..100]).signed(last.morning, "Kiln", last.signed_at) fails Refusal.full
}

test "a potter's vase and habits count each of their own families equally, and nobody else's" {
  book = book_of([
    entry_of("Kiln", 1, short_morning(1, taller)),
    entry_of("ash", 2, full_morning(2, shorter)),
    entry_of("KILN", 3, full_morning(3, taller)),
  ])

  expect book.potters().map(potter => Text(potter.name)) == ["Kiln", "ash"]
  kiln = potter_in(book, "kiln")
  expect kiln.entries.map(entry => Int(entry.vase().height)) == [3160, 2833]
  expect kiln.vase().height == 3037
  expect kiln.findings()[2].verdict == :lasting(:up)
  expect potter_in(book, "ash").findings()[2].verdict == :too_soon
  expect book.potter("Gres") is none
}

test "an entry reads back exactly, and with a damaged byte it's refused or has the same vases" (
  seed: u32,
  made: [Vase; 12],
  at: u16,
  digit: u8,
) {
  var morning = Morning.deal(:short, seed)
  for turn, vase in made { _ = morning.hand_over(turn, vase) }
  entry = entry_of("Kiln", 1, morning)
  expect json.try_decode<Entry>(json.encode(entry)) == entry

  var saved = json.encode(entry).into_bytes()
  saved[Int(at) % saved.size] = '0' + digit % 10
  damaged = json.try_decode<Entry>(saved.utf8_lossy()) else return
  expect damaged.morning == morning
}

test "an entry for an unfinished morning isn't read" {
  morning = Morning.deal(:short, 1)
  saved = json.fill(
    `{"id": ?, "name": "Kiln", "signed_at": "2027-01-01T00:00:00Z", "morning": ?}`,
    checksum_of(morning),
    morning,
  )

  expect json.try_decode<Entry>(saved) is none
}

test "a morning is damaged if it no longer says who was sent away" {
  var morning = Morning(1, short_morning(1, steady).lineages)
  expect morning.send_away()
  for turn in 0..12 { _ = morning.hand_over(turn, morning.shown_at(turn)) }
  entry = entry_of("Kiln", 1, morning)
  whole = json.encode(entry)
  expect json.try_decode<Entry>(whole) == entry
  expect json.try_decode<Entry>(whole.replace(`"left_at":0`, `"left_at":1`)) is none
  expect json.try_decode<Entry>(whole.replace(`"miss"`, `"mass"`)) is none
}
