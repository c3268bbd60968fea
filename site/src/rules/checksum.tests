import ./samples { short_morning, taller }

test "a morning in which nobody was sent away has the checksum that it had before I missed it" {
  seed = u32(each(1, 7))
  expect checksum_of(short_morning(seed, taller)) == "{seed}-2610846821"
}
