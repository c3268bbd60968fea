import test_tabs { css }
import ../helpers { sight_of }
import ../rules/samples { entry_of, short_morning, taller }
import ./steps { open_book, potters_in, remove_morning, turn_to }

with test_tabs

test "a potter has one glaze, whoever else comes or goes, and each morning has its color" {
  set_time_limit(120s)
  kilns = List.filled_by(6, i => entry_of("Kiln", i + 1, short_morning(u32(i), taller)))
  tab = open_book(kilns + [entry_of("ash", 7, short_morning(7, taller))])
  expect [1, 2].map(place => sight_of(tab, "li:nth-child({place})").glaze) == ["#9c2f35", "#84608f"]
  turn_to(tab, "Kiln")
  expect sight_of(tab, ".average").glaze == "#84608f"

  // The newest morning comes first.
  for i, color in ["#ffd977", "#7fcfd0", "#f2957f", "#c9abe0", "#aad58c", "#ffd977"] {
    card = ".mornings li:nth-child({6 - i})"
    expect sight_of(tab, card).glaze == "#84608f"
    expect tab.attribute(css("{card} .line"), "stroke") == color
    expect tab.attribute(css(".average .line:nth-child({6 - i})"), "stroke") == color
  }

  tab.click("All potters")
  turn_to(tab, "ash")
  remove_morning(tab, 1)
  expect potters_in(tab).size == 1 and sight_of(tab, ".potter").glaze == "#84608f"
}
