import test_tabs { becomes_true, css }
import ../rules/samples { entry_of, short_morning, taller }
import ./steps { open_book, open_kiln }

with test_tabs

test "every vase on a long front is drawn within a second" {
  tab = open_book(List.filled_by(20, i => entry_of("Potter {i}", i, short_morning(u32(i), taller))))
  expect tab.count(css(".potter")) == 20
  expect becomes_true(1s, () => tab.count(css(".potter .body")) == 20)
}

test "every vase and row on a potter's long page is drawn within a second, in order" {
  tab = open_kiln(List.filled_by(20, i => short_morning(u32(i), taller)))
  expect becomes_true(1s, () => tab.count(css(".mornings .body")) == 20)
  expect tab.texts(css(".by-morning li")) == List.filled_by(20, i => "Morning {20 - i} 3 taller")
}
