// Several tabs sign, move, remove and reload at random, and are compared with a plain list.
import json
import random
import test_tabs { BrowserTab, open_tab, wait }
import ../helpers { open_distant_tab, saved_text }
import ../rules/samples { short_morning, taller }
import ./steps { key_of, name_field, saved_entries, turn_to }

with test_tabs

type Change = sign | move | remove

// The model has a line for each morning, in the order that they were signed.
data Line { seed: u32, name: Text }

fn apply(edit lines: List<Line>, change: Change, seed: u32, typed: Str) {
  name =
    Text(lines.first_where(line => line.name.lower_ascii() == typed.lower_ascii())?.name else typed)
  match change {
    :sign => if not lines.any(line => line.seed == seed) { lines.push(Line { seed, name }) }
    :move => for edit line in lines {
      if line.seed == seed { line.name = name }
    }
    :remove => lines.retain(line => line.seed != seed)
  }
}

// Each tab has a browser of its own, so that none hears of a save that this passes on to it.
fn pass_book(from: BrowserTab, to: BrowserTab) {
  entries = saved_entries(from)
  for entry in saved_entries(to) { to.store(:local, key_of(entry), none, is_heard: false) }
  for entry in entries {
    to.store(:local, key_of(entry), json.encode(entry), is_heard: false)
  }
}

// Leaves the tab one press from making the change.
fn prepare(tab: BrowserTab, lines: [Line], change: Change, seed: u32, typed: Str) {
  tab.store(:local, "morning", saved_text(short_morning(seed, taller)), is_heard: false)
  tab.reload()
  if lines.first_where(it => it.seed == seed) is some(line) {
    number = 1 + (lines.filter(it => it.name == line.name).find(line) else panic("it's there"))
    tab.click("Open the book")
    turn_to(tab, line.name)
    tab.click("{if change == :move { "Move" } else { "Remove" }} morning {number}")
  } else {
    tab.click("Sign the book")
  }

  if change != :remove { tab.type(name_field, typed) }
}

test "when two tabs change the book at once, each signed morning is there once until it's removed" {
  set_time_limit(300s)
  var rng = random.new(each(1, 2))
  var lines = List<Line>()
  tabs = [open_tab("/"), open_distant_tab(none)]
  for _ in 0..8 {
    var plans = List<(Change, u32, Text)>()
    for tab in tabs {
      (seed, typed) = (u32(rng.below(3)), ["Kiln", "KILN", "ash"][rng.below(3)])
      is_signed = lines.any(line => line.seed == seed)
      change: Change = if not is_signed {
        :sign
      } else if rng.below(2) == 0 {
        :move
      } else {
        :remove
      }

      prepare(tab, lines, change, seed, typed)
      plans.push((change, seed, typed))
    }

    for i, tab in tabs {
      (change, seed, typed) = plans[i]
      wait(1s)
      if change == :remove { tab.click("Remove it") } else { tab.press("enter") }
      apply(edit lines, change, seed, typed)
      pass_book(tab, tabs[1 - i])
      expect saved_entries(tab)
          .sorted_by(entry => entry.signed_at)
          .map(entry => (Text(entry.name), entry.morning))
        == lines.map(line => (line.name, short_morning(line.seed, taller)))
    }
  }
}
