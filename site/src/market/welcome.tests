import test_tabs { css, open_tab }
import ../helpers { drawn_vase }
import ../rules/antiques { Antique }
import ../rules/ideal { distance }
import ../rules/measures { neck_of }
import ../rules/vase { Vase, centimeter }

with test_tabs

test "the counter is stocked from side to side, on a laptop and on a phone" {
  (width, least_in_view) = each((1280, 9), (390, 3))
  tab = open_tab("/")
  tab.resize(width, 800)
  in_view = tab.bounding_boxes(css(".ware .body"))
    .count(pot => 0.0 <= pot.x and pot.x + pot.width <= F64(width))
  expect in_view >= least_in_view and not tab.overflows_horizontally(css("html"))
}

test "no pot on the counter has a neck, or the outline of an antique at any height" {
  tab = open_tab("/")
  tab.resize(each(1280, 390), 800)
  pots =
    List.filled_by(tab.count(css(".pot")), i => drawn_vase(tab, ".ware:nth-child({i + 1}) .body"))
  expect Set.of(pots).size == 9
  for pot in pots {
    expect neck_of(pot) is none
    for antique in Antique.all {
      expect distance(pot, Vase { ..antique.vase(), height: pot.height }) > centimeter
    }
  }
}
