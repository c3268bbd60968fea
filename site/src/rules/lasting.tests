import ./samples { short_morning, shorter, steady, taller }

fn height_verdict(ups: Size, downs: Size, steadies: Size) -> Verdict {
  families = [(ups, taller), (downs, shorter), (steadies, steady)].flat_map(
    ((count, change)) => List.filled(count, short_morning(0, change).families()[0])
  )
  height = findings_of(families).first_where(finding => finding.drift.measure == :height)
  height?.verdict else panic("each measure has a finding")
}

test "a lasting habit takes six families, and two more for each that went the opposite way" {
  (enough, opposite) = each((6, 0), (8, 1), (10, 2), (26, 10))
  expect height_verdict(enough, opposite, 0) == :lasting(:up)
  expect height_verdict(opposite, enough, 0) == :lasting(:down)
  expect height_verdict(enough - 1, opposite, 1) == :too_soon
  expect height_verdict(opposite, enough - 1, 1) == :too_soon
}

test "steady families count against the majority" {
  expect height_verdict(6, 0, 5) == :lasting(:up)
  expect height_verdict(6, 0, 6) == :no_habit
  expect height_verdict(2, 0, 1) == :too_soon
  expect height_verdict(7, 7, 0) == :no_habit
  expect height_verdict(0, 0, each(0, 9)) == :no_habit
}
