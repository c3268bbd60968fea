import test_tabs { open_tab }
import ./helpers { drawn_vase }

test "a vase is drawn exactly through its rings" with test_tabs {
  tab = open_tab("/")
  for i, antique in Antique.all {
    expect drawn_vase(tab, ".antique-{i} .body") == antique.vase()
  }
}
