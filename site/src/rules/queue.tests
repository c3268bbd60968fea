expect is_well_spaced([])
expect is_well_spaced([:moon, :pear, :plum, :moon])
expect not is_well_spaced([:plum, :moon, :pear, :moon])
expect not is_well_spaced([:moon, :moon])

fn visits_by_lineage(lineages: [Antique]) -> List<Int> {
  Antique.all.map(antique => lineages.count(other => other == antique)).filter(n => n > 0).sorted()
}

test "a short morning has three families of three, mixed with three other vases" (seed: Int) {
  expect visits_by_lineage(deal(:short, seed)) == [1, 1, 1, 3, 3, 3]
  expect Length.short.customers() == 12
}

test "a full morning has five families of four, mixed with four other vases" (seed: Int) {
  expect visits_by_lineage(deal(:full, seed)) == [1, 1, 1, 1, 4, 4, 4, 4, 4]
  expect Length.full.customers() == 24
}

test "mornings differ" {
  expect Set.of(List.filled_by(20, seed => deal(:short, seed))).size == 20
}
