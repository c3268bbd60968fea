// The steps and readings that the book's tests share.
import json
import test_tabs { BrowserTab, css, open_blank_tab }
import ../helpers { saved_text, text_of }
import ../rules/book { Entry }
import ../rules/morning { Morning }
import ../rules/samples { entry_of }

pub const name_field = "Potter's name"

pub fn key_of(entry: Entry) -> Text { "book/{entry.id}" }

// Opens the page with these entries in its book, and with this as the current morning.
pub fn open_with(entries: [Entry], today: Morning?) -> BrowserTab {
  tab = open_blank_tab()
  for entry in entries { tab.store(:local, key_of(entry), json.encode(entry)) }
  if today is some(morning) { tab.store(:local, "morning", saved_text(morning)) }
  tab.visit("/")
  tab
}

// What can be read of the saved book, in the order of its mornings' seeds.
pub fn saved_entries(tab: BrowserTab) -> List<Entry> {
  tab.stored_keys(:local)
    .filter(key => key.starts_with("book/"))
    .filter_map(key => {
      entry = try json.try_decode<Entry>(try tab.stored(:local, key))
      if key_of(entry) == key { some(entry) } else { none }
    })
    .sorted_by(entry => entry.morning.seed)
}

pub fn saved_names(tab: BrowserTab) -> List<Text> {
  saved_entries(tab).map(entry => Text(entry.name))
}

pub fn sign_as(tab: BrowserTab, name: Str) {
  tab.click("Sign the book")
  tab.type(name_field, name)
  tab.click("Sign")
}

pub fn signer(tab: BrowserTab) -> Text? { tab.texts(css(".signature bdi")).first() }

// Opens a book of these entries from the first screen.
pub fn open_book(entries: [Entry]) -> BrowserTab {
  tab = open_with(entries, none)
  for button in ["Open the book", "Open it"] { tab.click(button) }
  tab
}

pub fn heading(tab: BrowserTab) -> Text { text_of(tab, "h1") }
pub fn potters_in(tab: BrowserTab) -> List<Text> { tab.texts(css(".potter")) }

// Each potter's name, and how many mornings they have.
pub fn tags_in(tab: BrowserTab) -> List<Text> {
  tab.texts(css(".potter")).map(tag => Text(tag.cut_text(" morning").0))
}

pub fn turn_to(tab: BrowserTab, name: Str) { tab.click(css(".potter", showing: name)) }

// Opens Kiln's page, where these mornings were signed on one day after another.
pub fn open_kiln(mornings: [Morning]) -> BrowserTab {
  tab = open_book(List.filled_by(mornings.size, i => entry_of("Kiln", i + 1, mornings[i])))
  turn_to(tab, "Kiln")
  tab
}

pub fn cards_in(tab: BrowserTab) -> List<Text> { tab.texts(css(".habit h3, .habit p")) }
pub fn open_noon(tab: BrowserTab, number: Int) { tab.click("Open its noon: morning {number}") }

pub fn move_morning(tab: BrowserTab, number: Int, name: Str) {
  tab.click("Move morning {number}")
  tab.type(name_field, name)
  tab.press("enter")
}

pub fn remove_morning(tab: BrowserTab, number: Int) {
  tab.click("Remove morning {number}")
  tab.click("Remove it")
}
