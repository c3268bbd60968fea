import ./samples { copy_for, morning_after }

test "a customer shows the antique, or else the latest copy, even after a save" (
  length: Length,
  seed: u32,
  made: [Vase; 24],
) {
  var morning = Morning.deal(length, seed)
  var latest = Map.of(Antique.all, antique => (antique, antique.vase()))
  for turn in 0..length.customers() {
    lineage = morning.lineages[turn]
    expect morning.shown_at(turn) == latest.get(lineage)
    expect morning.hand_over(turn, made[turn])
    latest[lineage] = made[turn]
    if turn == 5 { morning = json.decode<Morning>(json.encode(morning)) }
  }

  expect morning.is_over()
}

test "a customer is served once, in turn, and nobody after noon" {
  var morning = Morning(0, [:moon, :pear, :drum, :moon, :pear])
  expect not morning.hand_over(1, copy_for(7))
  expect morning.hand_over(0, copy_for(0))
  expect not morning.hand_over(0, copy_for(8))
  for turn in 1..5 { expect morning.hand_over(turn, copy_for(turn)) }
  expect not morning.hand_over(5, copy_for(9))
  expect morning.copies == List.filled_by(5, copy_for)
}

test "copies are sorted into families and strays" {
  morning = morning_after(7, Morning(0, [:pear, :drum, :moon, :pear, :plum, :moon, :pear]))
  [pears, moons] = morning.families() else panic("there are two families")
  expect pears.vases() == [Antique.pear.vase(), copy_for(0), copy_for(3), copy_for(6)]
  expect moons.vases() == [Antique.moon.vase(), copy_for(2), copy_for(5)]
  expect pears.last_copy() == copy_for(6)
  expect morning.strays().map(((antique, link)) => (antique, link.turn)) == [(:drum, 1), (:plum, 4)]
}

test "a vase that has yet to come back is listed once" {
  var morning = Morning(0, [:moon, :pear, :drum, :moon, :pear])
  _ = morning.hand_over(0, copy_for(0))
  expect morning.strays().map(stray => stray.0) == [:moon]
  expect morning.families().is_empty()
}

fn is_read(lineages: List<Antique>, copy_count: Size) -> Bool {
  copies = json.encode(List.filled_by(copy_count, copy_for))
  saved = "\{\"seed\":1,\"lineages\":{json.encode(lineages)},\"copies\":{copies}}"
  json.try_decode<Morning>(saved) is not none
}

test "a saved morning that repeats a lineage isn't read" {
  expect is_read([:moon, :pear, :drum, :moon, :pear, :drum], 0)
  expect not is_read([:moon, :pear, :drum, :moon, :pear, :pear], 0)
  expect not is_read([:moon, :pear, :drum, :moon, :pear, :moon], 0)
  expect not is_read([:moon, :moon], 0)
}

test "a saved morning with fewer than two families isn't read, finished or not" {
  expect not is_read([:pear, :moon, :drum, :pear], each(0, 4))
  expect not is_read([:pear, :moon, :drum, :pear, :plum, :gourd, :pear], each(0, 7))
  expect not is_read([:moon, :pear], each(0, 2))
  expect not is_read([], 0)
}

test "a saved morning with more copies than customers isn't read" {
  expect is_read([:moon, :pear, :drum, :moon, :pear], 5)
  expect not is_read([:moon, :pear, :drum, :moon, :pear], 6)
}

test "whoever is sent away comes back with the same vase, and everyone is served once" (
  length: Length,
  seed: u32,
  pick: u8,
) {
  missed = Int(pick) % (length.customers() - 1)
  var morning = Morning.deal(length, seed)
  for turn in 0..missed { expect morning.hand_over(turn, copy_for(turn)) }
  vase = morning.shown_at(missed)
  expect morning.send_away()
  morning = json.decode<Morning>(json.encode(morning))
  for turn in missed..length.customers() {
    expect not morning.send_away()
    expect (morning.shown_at(turn) == vase) == (morning.arrival_at(turn) == missed)
    expect morning.hand_over(turn, copy_for(turn))
  }

  served = List.filled_by(length.customers(), turn => morning.arrival_at(turn))
  expect morning.is_over() and served[missed] != missed
  expect served.sorted() == List.filled_by(length.customers(), arrival => arrival)
}

test "a customer who can't be fitted in stays, and nobody is sent away after noon" {
  var morning = Morning(0, [:moon, :pear, :drum, :moon, :pear])
  for turn in 0..each(3, 4, 5) { _ = morning.hand_over(turn, copy_for(turn)) }
  before = copy morning
  expect not morning.send_away()
  expect morning == before
}

fn is_read_with_miss(left_at: Int, back_at: Int) -> Bool {
  begun = `{"seed":1,"lineages":["moon","pear","drum","moon","pear"],"copies":[],"miss":`
  json.try_decode<Morning>("{begun}\{\"left_at\":{left_at},\"back_at\":{back_at}}}") is not none
}

test is_read_with_miss {
  0, 1 => true
  0, 2 => true
  0, 0 => false
  0, 3 => false
  0, 5 => false
  1, 2 => false
}
