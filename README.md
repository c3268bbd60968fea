# The Vase You Remember

A memory game at a flea market. Each customer shows you a vase for three seconds and asks for one
just like it, and you pull the clay into the shape that you remember. **Play it before you read
past the next section,** since the rest gives the ending away.

It's written in Stet, whose pages are experimental. It has been tried only in Chromium.

    stet run --watch    # serves it, and needs Node 22.15 or later
    stet prove          # proves its claims
    stet test           # runs its tests, some of them in Chromium

## How to play

Choose a morning of 12 or 24 customers, and press **Show me** when you're ready for each one. The
three seconds count only while the page is showing and no dialog is open. Otherwise the vase is
covered, and the look goes on with the time that was left when you come back.

- Drag either wall in or out. **Palm** makes a broad curve, and **Fingertip** a small one.
- With **Trace**, draw down one side and the wall follows.
- Drag the knob above the clay to set its height.
- By keyboard, ↑ and ↓ move your hand, ← and → pull, Shift with ↑ or ↓ sets the height, and Ctrl+Z
  or ⌘Z undoes.

You get one look at each vase. Once it has run out, a reload or another tab opens on the wheel, with
the clay as you left it, but not the steps to undo. Untouched clay can't be handed over. The morning
is saved in your browser after each customer, and the clay after each step.

If you glanced away, press **I missed it** at the wheel, while the clay is untouched or all undone.
The customer leaves without a copy and another steps up, while the clock and the count stay as they
are. They come back later that morning, never as the very next customer, and give you a whole new
look at the same vase. You can do that once a morning. If the stall can't fit them in, as with the
last customer, they say so, and nothing changes.

The stall fits any window from 320 pixels wide, with scrolling up and down at most. A low window
scrolls to the vase when its cloth comes off.

## What happens at noon

You learn that many of the vases were your own copies, come back as originals. Shelves show each
family's descent by seven measures, cards name your habits, and the families' outlines are laid
over each other to show whether they drew together. The average of their last copies is the vase
that you remember, which you can save as a postcard. Noon has the morning in the order that it was
served, with each vase in the glaze that you saw. A missed look isn't shown or counted.

## The stall's book

**Sign the book** at noon, and this browser keeps the morning under your name. A name has 1 to 20
characters once its ends are trimmed, and is refused as blank if they're all spaces or zero-width.
Names that differ only in case are one potter, who goes under the spelling of their earliest morning.
In comparing names:

- I, i, İ and ı count as one letter. Other accents tell potters apart.
- Straight and curly apostrophes (' ‘ ’) are alike, and any run of spaces is one space.
- Zero-width spaces and joiners (U+200B to U+200D, U+2060 and U+FEFF) are ignored.

That holds for signing, for moving, and for mornings that are already in the book. One that an older
page signed with a blank name stays, under a blank tag, and can be moved.

A morning is signed once, and after that, starting another asks nothing. It then has the ending that
was signed: a reload or a tab that's behind goes to that noon, and can't add another.

The book opens from noon, and from the first screen after a warning. No tab shows it while a morning
is under way. Its front has each potter's vase, which is the average of all their families' last
copies. A potter's page has their lasting habits and their mornings. Each morning opens its whole
noon again, and can be moved to another name, keeping its date, or removed.

A drift is a **lasting habit** exactly when the potter's families that went that way are more than
half of them all, and number at least six, plus two for each that went the opposite way. With only
the majority, it's too soon to say. A signed noon keeps its own verdicts, and marks a card
**Lasting** while its potter has that lasting habit, in the same direction.

The book holds 100 mornings, and drops none to make room. If it's full, or the browser can't save,
signing says why and the morning stays unsigned. A damaged morning is left out, with a notice.

## Limits

- **A look that's cut short by a reload or a closed tab is given again in full,** since an accident
  shouldn't cost a vase. So a player who reloads just before the end can look as often as they like.
  A whole look can be had again too, if the browser had no room to save that it was given.
- **A neck's figure can jump** where the wall is very near three fifths as wide as the belly. Push
  the pagoda's top bump in by 1.2 mm, and its neck goes from 12.7 to 19.0 cm.
- **Chance alone names a habit in about four mornings out of five.** A habit takes only a majority
  of the families, and there are seven measures on which they can agree. A simulated player with no
  bias, off by up to 8 mm on the wall and 15 mm in height, was told of one in 805 of 1,000 short
  mornings, and 792 of 1,000 full ones.
- **Chance alone still names a lasting habit now and then.** Of 1,000 such players, 39 had one after
  three short mornings and 21 after ten. With full mornings, 79 had one after three and 9 after ten.
- **"Sıla" and "Sila" are one potter,** since the page can't know a name's language.
- **Other look-alikes stay apart,** such as a Latin O and a Cyrillic one, or a backtick and an
  apostrophe.
- **Saves may not outlast a killed browser,** which can lose its last minute of copies, clay,
  looks and changes to the book. So a morning that it said was signed can come back unsigned.
- **With storage full, a reload goes back to the last save.** The copies since then are lost, and a
  miss is forgotten, so a second customer can be sent away.
- **A tab that has been open since before I missed it was added needs a reload.** If it hands over
  a copy after a miss, the copy can go to the wrong family, and the miss is forgotten.
- **A look or clay that an older page saved is known only by its visit's number.** It counts until
  this page next saves the morning, and not after that, so a tab that's still on the older page
  needs a reload.
- **Tabs have no lock on the book.** If two change the same morning within a few milliseconds, the
  later save wins. If they sign different endings of it, the later tab takes its own back as soon as
  it hears of the other. Neither touches another morning.
- **A morning that an older page signed twice stays in the book twice,** until you remove one.
- **On a phone, the notice that a save failed covers Show me,** until it's dismissed.
- **With forced colors, the look has no bar** to show the time left. In a very low window, the bar
  is below what's in view.
- **A name has no limit on its accents,** and hundreds of them draw over other potters.

## Its rules

A *lineage* is an antique and the copies that descend from it. One that has come back is a *family*.

**The proofs cover the game's rules, and hardly any of the page around them.** It's only tested
that the page gives the rules the right values, draws and words their answers truly, and doesn't
crash or hang. So is all that saving, reloads and other tabs do, where Limits has the exceptions.
The two proofs about the page itself rest on Stet's experimental model of one, and are marked †.

**Every returning vase is exactly your previous copy.**

- *Proved:* A copy is recorded just as it's handed over, and later play never changes it. A
  customer's vase is the latest copy in its lineage, or the antique if there's none.
- *Checked by the compiler:* Besides the book, the page saves in just three places: the morning,
  the clay, and that a look was given. The end of a look saves only the last of those.
- *Only tested:* What's handed over is the clay on the wheel, however you shaped it. It's drawn
  faithfully, and at the same scale as the customer's vase. A tab that has fallen behind leaves the
  saved morning alone.

**Each visit gives one look, of three whole seconds.**

- *Only tested:* The clay comes after three seconds in which the vase could be seen, however they
  were interrupted, and the bar agrees with the time that's left. After that, no reload or other tab
  shows the vase during that visit. No tab's look changes another's saved clay or copies. A saved
  look or clay counts only for the customer and the vase that it was for, even if the morning has
  gone back to an earlier save. It's matched to them by a checksum of the morning so far.

**The same lineage never appears twice in a row.**

- *Checked as a morning is dealt or read:* It's *well spaced*, which means that at least two other
  customers are served between a lineage's turns.
- *Proved:* It stays well spaced, even when a customer is sent away. A missed look isn't a turn, but
  whoever steps up next has another lineage.
- *Only tested:* Dealing finishes, with the right number of each vase.

**At most one customer is sent away, and by noon each has been served exactly once.**

- *Proved:* Each customer has exactly one turn, and no vase joins or leaves the morning. The order
  changes only when a customer is sent away, and a morning that has recorded one miss allows no
  other. That customer comes back after someone else and before noon, with the same shape.
- *Proved:* A customer can't be sent away exactly when the chance has been used, or no well spaced
  order of the remaining vases lets another lineage go first. Then nothing changes.
- *Only tested:* In a morning that the game dealt, only the last customer can't come back. Two
  others come first whenever they can. The button needs untouched clay. Faces and glazes stay with
  their customers, at the stall, at noon and in the book.

**A drift is a habit only when it runs the same way in most lineages.**

- *Proved:* Each measure has one verdict. It's a habit exactly when more than half of the families
  moved that way by at least the measure's threshold, from the antique to the latest copy. There's
  no habit if they all ended as they began.
- *Proved:* The families are exactly the lineages that came back, each once. A family has all of its
  generations in order, each copied from the one before. Vases that came once are listed apart.
- *Proved:* The belly is at the widest bump below the top eighth, unless the lower half is wider
  somewhere above the bottom eighth. Then it's there.
- *Proved:* The neck is the longest narrow stretch above the belly or a lobe. Narrow means at most
  three fifths as wide as the belly. A lobe is a bump that's wider than that, and at least an eighth
  of the way up. So a waist counts, whichever lobe is wider. A stem with only the foot below it
  doesn't, unless the belly is in that foot.
- *Only tested:* Finding the bumps, working out each measure's figure, and the size of each
  threshold. The proofs take all of those as given.

**A signed morning is in the book exactly once, as it was made, until you remove it.**

- *Proved:* A morning is known by its seed and its length, which no way of playing it changes. A new
  deal is never one that the book has. The book accepts a signature exactly when it has fewer than
  100 mornings, and has neither this one, with any ending, nor its checksum. What's sent to be saved
  is that very morning.† A move changes only the name. Signing and moving both use the spelling of
  the potter's earliest morning. Remove acts only after a confirmation.†
- *Only tested:* A signed morning reads back as it was made, and stays until it's removed. Remove
  takes out the morning that you chose. A reload or another tab goes to the signed noon, and of two
  endings that are signed at once, one stays. Full storage and damage do what's said above, and no
  tab shows the book during a morning.

**A lasting habit runs the same way in most of that potter's families, and nobody else's count.**

- *Proved:* A potter has each of the mornings under their name once, and no other. Over those
  mornings' families, each measure gets the verdict that "The stall's book" gives above: lasting,
  too soon to say, or no habit if neither way has a majority.
- *Only tested:* Which names are allowed, and which are one potter. The proof takes that as given.
  The list of potters, the order of potters and mornings, the families that go into a potter's vase,
  and the Lasting marks are only tested too.

**A morning has at least two families to compare.**

- *Checked as a morning is dealt or read.* That their antiques start some way apart, which the
  comparison needs, is tested for every pair.

**The vase that you remember is the average of the families' last copies.**

- *Proved:* It's that average, rounded down. The generations that are compared run from the
  originals to the last copies. The families drew together, or moved apart, exactly when the gap
  between them changed by a tenth or more, and the percentage is that change, rounded down.
- *Only tested:* Measuring the gap, and the order in which habits are listed.

**The clay goes where you pull it.**

- *Proved:* A pull puts the point that you hold where it's asked to go, within the clay's limits. It
  leaves the height alone, and the clay beyond the tool's reach.
- *Only tested:* Turning a drag or a key into a pull, and the rest of the shaping.

**The stall fits any window from 320 pixels wide.**

- *Only tested,* in windows from 320 by 200 to 1280 by 800: Each control is inside its panel, the
  customer's words read as sentences, and the whole vase is in view for its look.

## Where the brief was silent

- A short morning has three families, each copied three times, and a full one has five, each copied
  four times. The other vases come just once, and don't count as lineages.
- The first screen's counter has nine bowls, cups and lidded jars, which no customer brings.
- "Exactly" is about shape. A copy leaves as wet clay and returns glazed. The glaze and the customer
  go by the order in which the customers first came, so neither says anything about a lineage.
- A customer who's sent away comes back after at least two others, or after one if nothing else
  fits. Nobody brings that lineage meanwhile, so their vase is still its latest. The other vases
  keep their order as far as the spacing allows.
- A drift runs from a family's original to its last copy. A change below the threshold that the
  shelves state is steady, and a steady family counts against a habit.
- The families drew together, or moved apart, if the average gap between them changed by a tenth.
- Tabs share one morning. When one saves it, the others drop their clay and follow. When a look
  runs out in one, they all go to the wheel, where each shows the saved clay until it's touched in
  that tab. If two are shaping at once, the clay that was touched last is the one that's kept.
- A saved morning that's damaged, badly spaced or has fewer than two families leads to the first
  screen. The game never saves one like that.
- If a morning has been played to two endings and one is signed, that one replaces the other at the
  stall. Once it has been removed from the book, the morning can be signed again.
- A character in a name is what you'd see as one, so an accented letter or an emoji counts once.
- A potter's mornings are numbered from the first that was signed, and dated in the reader's time
  zone. Moving one to its own potter in another case changes nothing.
- A morning counts as damaged if its vases, or its note of who was sent away, no longer match their
  checksum, even if it can be read. It stays in storage, keeps its notice, and isn't one of the 100.
  A book that has only damaged mornings still opens, to say so.
- The book has no address, so a reload shuts it. A tab that left it for the stall doesn't go back.
- It's a toy and not an experiment. Two families of three can agree by chance, and every copy starts
  from the same cylinder, so a hurried player will drift toward that.

## The code

In site/src, rules/ has the rules and their claims, with no state or views. game.stet has the saved
morning and times the look, and draft.stet and last_look.stet save the visit that's under way.
market/ has the stall and the wheel, noon/ the last screen, and drawing/ the pictures. book/ has the
book's pages, along with ledger.stet, which saves it, and bookmark.stet, which says where it's open.

It uses Stet's look, icons, dialog, tabs, combobox, shortcuts and extra/undo. It leaves out
extra/data_table, since the shelves, bars and mornings are pictures with nothing to sort or filter,
and extra/gestures, which pans and zooms where the wheel needs one pointer's whole path. The book
doesn't use storage.records, which shows a change before it's known to be saved.
