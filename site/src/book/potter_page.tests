import test_tabs { css }
import ../helpers { drawn_vase }
import ../rules/samples { full_morning, short_morning, taller }
import ./steps { open_kiln }

with test_tabs

test "each morning's average is outlined over the average of all the families" {
  tab = open_kiln([short_morning(1, taller), full_morning(2, taller)])
  expect tab.has_text(css(".summary"), "is 30.4 cm tall, and is the average of 8 families'")
  expect drawn_vase(tab, ".average .body").height == 3037
  lines = [1, 2].map(place => drawn_vase(tab, ".average .line:nth-child({place})"))
  expect lines.map(line => (Int(line.height), Int(line.radii[0]))) == [(3160, 600), (2833, 566)]
}
