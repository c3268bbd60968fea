# The Vase You Remember

A memory game at a flea market. Each customer shows you a vase for three seconds and asks for one
just like it, and you pull the clay into the shape that you remember. **Play it before you read
past the next section,** since the rest gives the ending away.

It's written in Stet, whose pages are experimental. It has been tried only in Chromium.

    stet run --watch    # serves it, and needs Node 22.15 or later
    stet prove          # proves its claims
    stet test           # runs its tests, some of them in Chromium

## How to play

Choose a morning of 12 or 24 customers, and press **Show me** when you're ready for each one. The
three seconds count only while the page is showing and no dialog is open. Otherwise the vase is
covered, and the look goes on with the time that was left when you come back.

- Drag either wall in or out. **Palm** makes a broad curve, and **Fingertip** a small one.
- With **Trace**, draw down one side and the wall follows.
- Drag the knob above the clay to set its height.
- By keyboard, ↑ and ↓ move your hand, ← and → pull, Shift with ↑ or ↓ sets the height, and Ctrl+Z
  or ⌘Z undoes.

You get one look at each vase. Once it has run out, a reload or another tab opens on the wheel, with
the clay as you left it, but not the steps to undo. Untouched clay can't be handed over. The morning
is saved in your browser after each customer, and the clay after each step.

If you glanced away, press **I missed it** at the wheel, while the clay is untouched or all undone.
The customer leaves without a copy and another steps up, while the clock and the count stay as they
are. They come back later that morning, never as the very next customer, and give you a whole new
look at the same vase. You can do that once a morning. If the stall can't fit them in, as with the
last customer, they say so, and nothing changes.

## What happens at noon

You learn that many of the vases were your own copies, come back as originals. Shelves show each
family's descent by seven measures, cards name your habits, and the families' outlines are laid
over each other to show whether they drew together. The average of their last copies is the vase
that you remember, which you can save as a postcard. Noon has the morning in the order that it was
served, with each vase in the glaze that you saw. A missed look isn't shown or counted.

## The stall's book

**Sign the book** at noon, and this browser keeps the morning under your name. A name has 1 to 20
characters once its ends are trimmed. Names that differ only in case are one potter, whose first
spelling stays. A morning is signed once, and after that, starting another asks nothing.

The book opens from noon, and from the first screen after a warning. No tab shows it while a morning
is under way. Its front has each potter's vase, which is the average of all their families' last
copies. A potter's page has their lasting habits and their mornings. Each morning opens its whole
noon again, and can be moved to another name, keeping its date, or removed.

A drift is a **lasting habit** exactly when the potter's families that went that way are more than
half of them all, and number at least six, plus two for each that went the opposite way. With only
the majority, it's too soon to say. A signed noon keeps its own verdicts, and marks a card
**Lasting** while its potter has that lasting habit, in the same direction.

The book holds 100 mornings, and drops none to make room. If it's full, or the browser can't save,
signing says why and the morning stays unsigned. A damaged morning is left out, with a notice.

## Limits

- **A look that's cut short by a reload or a closed tab is given again in full,** since an accident
  shouldn't cost a vase. So a player who reloads just before the end can look as often as they like.
  A whole look can be had again too, if the browser had no room to save that it was given.
- **A neck's figure can jump** where the wall is very near three fifths as wide as the belly. Push
  the pagoda's top bump in by 1.2 mm, and its neck goes from 12.7 to 19.0 cm.
- **Chance alone names a habit in about four mornings out of five.** A habit takes only a majority
  of the families, and there are seven measures on which they can agree. A simulated player with no
  bias, off by up to 8 mm on the wall and 15 mm in height, was told of one in 805 of 1,000 short
  mornings, and 792 of 1,000 full ones.
- **Chance alone still names a lasting habit now and then.** Of 1,000 such players, 39 had one after
  three short mornings and 21 after ten. With full mornings, 79 had one after three and 9 after ten.
- **Saves may not outlast a killed browser,** which can lose its last minute of copies, clay,
  looks and changes to the book.
- **A tab that has been open since before I missed it was added needs a reload.** If it hands over
  a copy, the morning keeps its new order but forgets who was sent away.
- **Tabs have no lock on the book.** If two change the same morning within a few milliseconds, the
  later save wins. That can't put a morning in twice, or touch another one.

## Its rules

The proofs are about calls that return, and all but two are about the functions in rules/. Those two,
on signing and removing, rest on Stet's experimental model of a page. That the page otherwise passes
the rules the right values, draws and words their answers truly, and doesn't panic is only tested.

**Every returning vase is exactly your previous copy.**

- *Proved:* Handing over a copy records it unchanged, and none of a morning's methods changes a
  turn that has been played. A customer's vase is the latest copy in its lineage, or the antique if
  there's none.
- *Checked by the compiler:* Apart from signing, moving and removing in the book, only three
  functions save anything: one the morning, one the clay, and one that a look was given. The end of
  a look can save only by the last of those.
- *Only tested:* The clay on the wheel is what gets recorded, whether it was shaped by mouse, touch
  or keys, smoothed, undone or redone. It survives a reload, and is drawn faithfully and at the same
  scale. A tab that has fallen behind leaves the saved morning alone, whether it opens the stall,
  hands over a copy or starts over.

**Each visit gives one look, of three whole seconds.**

- *Only tested:* The clay comes after three seconds in which the vase could be seen, however they
  were interrupted, and the bar agrees with the time that's left. After that, no reload or other tab
  shows the vase during that visit, even a tab that slept through it. No tab's look changes
  another's saved clay or copies.

**The same lineage never appears twice in a row.**

- *Checked at run time:* The dealer shuffles until a queue is well spaced, and a saved one is
  checked as it's read.
- *Proved:* In any morning that passes that check, at least two other customers are served between a
  lineage's turns, and sending one away keeps that so. A missed look isn't a turn, but whoever steps
  up after it has another lineage.
- *Only tested:* The dealer finishes, with the right number of each vase.

**At most one customer is sent away, and by noon each has been served exactly once.**

- *Proved:* Each of a morning's customers has exactly one turn. No method adds or drops a vase, and
  the order changes only when a customer is sent away, which happens at most once. They come back
  after someone else and before noon, with the same shape, whatever is made meanwhile.
- *Proved:* Sending a customer away is refused exactly when the chance has been used, or no well
  spaced order of the vases still to come begins with another lineage. A refusal changes nothing.
- *Only tested:* In a morning that was dealt, only the last customer is refused. Two others come
  first whenever they can. The button needs untouched clay. Faces and glazes stay with their
  customers, at the stall, at noon and in the book. What reloads, other tabs and older saves do is
  only tested too.

**A drift is a habit only when it runs the same way in most lineages.**

- *Proved:* Each measure has one verdict. It's a habit exactly when more than half of the lineages
  that came back moved that way, from the antique to the latest copy, by at least the measure's
  threshold. There's none if they all ended as they began.
- *Proved:* Each lineage that came back is a family, once, and no other is. A family has all of its
  generations in order, from the antique to the latest copy, each copied from the one before. Each
  vase that was copied just once is listed apart.
- *Proved:* The belly is the widest of two kinds of place: the bumps that were found below the top
  eighth, and the lower half above the bottom eighth. The neck is the longest stretch that's at most
  three fifths as wide as the belly, and above the belly or a lobe. A lobe is a bump that was found,
  is wider than that, and is at least an eighth of the way up. So a waist counts, whichever lobe is
  wider. A stem with only the foot below it doesn't, unless the belly is in that foot.
- *Only tested:* The proof about habits takes the measures and their thresholds as given. Finding
  the bumps, working out each measure's figure, and each threshold's edge are tested. So is the
  wording of all fourteen habits, on the cards, the shelves and the postcard.

**A signed morning is in the book exactly once, as it was made, until you remove it.**

- *Proved:* The book that's read never has a morning twice. Its rules accept a signature exactly
  when it has fewer than 100 mornings and none with that morning's id, and what's then handed over
  to be saved is that very morning. A move changes only the name. Both take the spelling of a potter
  who's already there. The function that removes a morning is called only after a confirmation.
- *Only tested:* Saving and reading back, and what reloads, tabs that have fallen behind, full
  storage and damage do. Two tabs' clashing changes are compared with a plain list. That no tab
  shows the book during a morning is only tested too.

**A lasting habit runs the same way in most of that potter's families, and nobody else's count.**

- *Proved:* A potter has each of the mornings under their name once, and no other. Each measure has
  one verdict over those mornings' families: lasting exactly when both conditions hold, no habit
  exactly when neither way has a majority, and otherwise too soon to say.
- *Only tested:* Which names are allowed, and which are one potter, which the proof takes as given.
  So are the list of potters, their order and their mornings', the families that go into a potter's
  vase, and the Lasting marks.

**A morning has at least two families to compare.** That's checked at run time, as a morning is
dealt or read. That any two antiques start some way apart, which the comparison needs, is tested for
every pair.

**The rest.** It's proved that a pull puts the ring that's held where it's asked to go, within the
clay's limits, and leaves the height and the clay beyond the tool's reach alone. It's proved that
the ideal is the average of the families' last copies, rounded down, and that they count as having
drawn together or moved apart exactly when their gap changed by a tenth or more, with the right
percentage. The generations that are compared run from the originals to the last copies. Measuring
the gap, the order of the habits and the rest of the shaping are only tested.

## Where the brief was silent

- A short morning has three families, each copied three times, and a full one has five, each copied
  four times. The other vases come just once, and don't count as lineages.
- The first screen's counter has nine bowls, cups and lidded jars, which no customer brings.
- "Exactly" is about shape. A copy leaves as wet clay and returns glazed. The glaze and the customer
  go by the order in which the customers first came, so neither says anything about a lineage.
- A customer who's sent away comes back after at least two others, or after one if nothing else
  fits. Nobody brings that lineage meanwhile, so their vase is still its latest. The other vases
  keep their order as far as the spacing allows.
- A drift runs from a family's original to its last copy. A change below the threshold that the
  shelves state is steady, and a steady family counts against a habit.
- The families drew together, or moved apart, if the average gap between them changed by a tenth.
- Tabs share one morning. When one saves it, the others drop their clay and follow. When a look
  runs out in one, they all go to the wheel, where each shows the saved clay until it's touched in
  that tab. If two are shaping at once, the clay that was touched last is the one that's kept.
- A saved morning that's damaged, badly spaced or has fewer than two families leads to the first
  screen. The game never saves one like that.
- A character in a name is what you'd see as one, so an accented letter or an emoji counts once.
- A potter's mornings are numbered from the first that was signed, and dated in the reader's time
  zone. Moving one to its own potter in another case changes nothing.
- A morning counts as damaged if its vases, or its note of who was sent away, no longer match their
  checksum, even if it can be read. It stays in storage, keeps its notice, and isn't one of the 100.
  A book that has only damaged mornings still opens, to say so.
- The book has no address, so a reload shuts it. A tab that left it for the stall doesn't go back.
- It's a toy and not an experiment. Two families of three can agree by chance, and every copy starts
  from the same cylinder, so a hurried player will drift toward that.

## The code

In site/src, rules/ has the rules and their claims, with no state or views. game.stet has the saved
morning and times the look, and draft.stet and last_look.stet save the visit that's under way.
market/ has the stall and the wheel, noon/ the last screen, and drawing/ the pictures. book/ has the
book's pages, along with ledger.stet, which saves it, and bookmark.stet, which says where it's open.

It uses Stet's look, icons, dialog, tabs, combobox, shortcuts and extra/undo. It leaves out
extra/data_table, since the shelves, bars and mornings are pictures with nothing to sort or filter,
and extra/gestures, which pans and zooms where the wheel needs one pointer's whole path. The book
doesn't use storage.records, which shows a change before it's known to be saved.
