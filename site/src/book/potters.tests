// Which names are one potter, in signing, in moving and in a book that was saved earlier.
import test_tabs { BrowserTab, css }
import ../helpers { saved_text }
import ../rules/samples { entry_of, short_morning, taller }
import ./steps { open_noon, open_with, saved_names, sign_as, signer, turn_to }

with test_tabs

// Signs a short morning under each name in turn, and opens the book.
fn sign_each(names: [Str]) -> BrowserTab {
  tab = open_with([], none)
  for seed, name in names {
    tab.store(:local, "morning", saved_text(short_morning(u32(seed), taller)))
    sign_as(tab, name)
  }

  tab.click("Open the book")
  tab
}

// Each potter's name, and how many mornings they have.
fn tags_in(tab: BrowserTab) -> List<Text> {
  tab.texts(css(".potter")).map(tag => Text(tag.cut_text(" morning").0))
}

test "a Turkish name in another case is the same potter" {
  set_time_limit(120s)
  tab = sign_each(["Yıldız", "YILDIZ", "İpek", "ipek", "Straße", "STRASSE", "Grès", "Gres"])
  expect tags_in(tab) == ["Gres 1", "Grès 1", "İpek 2", "Straße 2", "Yıldız 2"]
}

test "potters who were saved apart are one, under the spelling of their earliest morning" {
  set_time_limit(120s)

  // The earliest morning isn't the first in storage.
  earlier = [
    entry_of("YILDIZ", 1, short_morning(2, taller)),
    entry_of("Yıldız", 2, short_morning(1, taller)),
  ]
  tab = open_with(earlier, earlier[1].morning)
  expect signer(tab) == "YILDIZ"
  tab.click("Open the book")
  turn_to(tab, "YILDIZ")
  open_noon(tab, 2)
  expect tab.texts(css("bdi")) == ["YILDIZ", "YILDIZ"]
  tab.click("Back to noon")
  tab.store(:local, "morning", saved_text(short_morning(3, taller)))
  sign_as(tab, "Yıldız")
  expect saved_names(tab) == ["Yıldız", "YILDIZ", "YILDIZ"]
}
