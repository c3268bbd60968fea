expect is_well_spaced([])
expect is_well_spaced([:moon, :pear, :plum, :moon])
expect not is_well_spaced([:plum, :moon, :pear, :moon])
expect not is_well_spaced([:moon, :moon])

fn visits_by_lineage(lineages: [Antique]) -> List<Int> {
  Antique.all.map(antique => lineages.count(other => other == antique)).filter(n => n > 0).sorted()
}

test "a short morning has three families of three, mixed with three other vases" (seed: Int) {
  expect visits_by_lineage(deal(:short, seed)) == [1, 1, 1, 3, 3, 3]
  expect Length.short.customers() == 12
}

test "a full morning has five families of four, mixed with four other vases" (seed: Int) {
  expect visits_by_lineage(deal(:full, seed)) == [1, 1, 1, 1, 4, 4, 4, 4, 4]
  expect Length.full.customers() == 24
}

test "mornings differ" {
  expect Set.of(List.filled_by(20, seed => deal(:short, seed))).size == 20
}

test postponed {
  [:plum, :pear, :moon, :drum, :pear], 0 => [:pear, :moon, :plum, :drum, :pear]
  [:pear, :moon, :drum, :pear, :plum], 0 => [:moon, :pear, :drum, :plum, :pear]
  [:pear, :moon, :drum, :pear, :plum], 1 => [:pear, :drum, :plum, :moon, :pear]
  [:pear, :moon, :drum, :pear, :plum], 3 => [:pear, :moon, :drum, :plum, :pear]
  [:pear, :moon, :drum, :pear, :plum], 4 => none
  [:pear, :moon, :drum, :pear, :moon], 3 => none
  [:plum, :pear, :moon, :drum, :pear], 1 => none
}

fn orders_of(lineages: [Antique]) -> List<List<Antique>> {
  first = lineages.first() else return [[]]
  orders_of(lineages[1..])
    .flat_map(order => List.filled_by(order.size + 1, at => order[..at] + [first] + order[at..]))
}

// Every well spaced queue of this size, apart from which antique is which.
fn queues_of(size: Int) -> List<List<Antique>> {
  if size == 0 { return [[]] }
  queues_of(size - 1)
    .flat_map(begun => Antique.all[..Set.of(begun).size + 1].map(next => begun + [next]))
    .filter(lineages => is_well_spaced(lineages))
}

test "a visit is put off whenever some order allows it, and by two whenever one allows that" {
  set_time_limit(120s)
  turn = each(0..7)
  for lineages in queues_of(7) {
    away = lineages[turn]
    allowed = orders_of(lineages[turn..])
      .map(rest => lineages[..turn] + rest)
      .filter(order => is_well_spaced(order) and order[turn] != away)

    match postponed(lineages, turn) {
      none => expect allowed.is_empty()
      some(chosen) => {
        expect allowed.has(chosen)
        expect (chosen[turn + 1] != away) == allowed.any(order => order[turn + 1] != away)
      }
    }
  }
}

test "in a morning that was dealt, any visit but the last can be put off" (
  length: Length,
  seed: Int,
) {
  lineages = deal(length, seed)
  for turn in 0..lineages.size {
    expect (postponed(lineages, turn) is none) == (turn == lineages.size - 1)
  }
}
