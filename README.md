# The Vase You Remember

This is a memory game at a flea market. Each customer shows you a vase for three seconds and asks
for one just like it, and you pull the clay into the shape that you remember. At noon, you find out
what your memory does to a shape.

It's a web page written in Stet, whose pages are experimental, and it has been tried only in
Chromium. Run these from the project's top:

    stet run --watch    # serves it at http://127.0.0.1:8080, and needs Node 22.15 or later
    stet prove          # proves its claims
    stet test           # runs its tests, some of them in Chromium

## Play a morning

Choose a morning of 12 or 24 customers, and press **Open the stall**. Press **Show me** when you're
ready to look. When the clay comes, shape it and press **Hand it over**. If you glanced away, press
**I missed it** instead, and the customer will come back later.

- Drag either wall in or out. **Palm** makes a broad curve, and **Fingertip** a small one.
- With **Trace**, draw down one side and the wall follows.
- Drag the knob above the clay to set its height.
- By keyboard, ↑ and ↓ move your hand, ← and → pull, Shift with ↑ or ↓ sets the height, and Ctrl+Z
  or ⌘Z undoes.

**Play a morning before you read on, since the rest gives the ending away.**

## The ending

At noon you learn that many of the vases were your own copies, come back as originals. An antique
and the copies that descend from it are a *lineage*, and one that has come back is a *family*.
Shelves show each family's descent by seven measures, and cards name your habits. The average of the
families' last copies is the vase that you remember, which you can save as a postcard.

For example, open the stall for a short morning. For each customer, press Show me, wait for the
wheel, press Shift+↑ eleven times, and hand it over. Noon says that 6 of the 12 vases were your own,
and "You build taller", in 3 of 3 families. The families drew 100% closer together. The vase that
you remember is 40.0 cm tall, and its nearest relative is the pagoda.

**Sign the book** at noon, and this browser keeps the morning under your name, as one of its
*potters*. The book's front has each potter's vase, and a potter's page has their lasting habits and
their mornings. Each morning opens its whole noon again, and can be moved to another name or
removed.

## The rules, and how each is checked

**Whatever is below is only tested, unless it says that it's proved or checked.** The proofs cover
the rules, and hardly any of the page around them. So it's only tested that the page gives the rules
the right values, shows their answers truly, saves them, and doesn't crash or hang. The two proofs
marked † rest on Stet's experimental model of a page. Each rule is followed by the names of its
.tests files, which are under site/src.

### At the stall

**Every returning vase has exactly the shape of your previous copy** (returning_copy). It's proved
that a copy is recorded as it's handed over and never changes, and that a customer's vase is the
latest copy in its lineage, or else the antique. What's handed over is the clay on the wheel, which
is drawn at the same scale as the customer's vase. Faces and glazes go by the order in which the
customers first came, so they say nothing about a lineage.

**The same lineage never appears twice in a row** (rules/queue, rules/morning). At least two other
customers are served between its turns, and a morning has at least two families. Both are checked as
a morning is dealt or read, and it's proved that play keeps them so. A short morning has three
families of three copies, and a full one has five of four. The other vases come just once, and noon
lists them apart. Nobody brings the nine bowls, cups and jars on the first screen.

**Each visit gives one look, of three whole seconds** (one_look). While the page is hidden or a
dialog is open, the vase is covered, and its time and its bar wait. Once a look has run out, every
tab goes to the wheel, and no reload shows the vase again during that visit.

**The clay goes where you pull it** (rules/clay, market/wheel). It's proved that a pull puts the
point that you hold where it's asked to go, within the clay's limits, and changes neither the height
nor the clay beyond the tool's reach. Untouched clay can't be handed over.

**At most one customer is sent away, and each is served exactly once** (sent_away). That is proved.
So is the rule that someone with another lineage steps up, and that the first customer comes back
before noon with the same vase, whose lineage nobody brings meanwhile. It's also proved that they
decline, and nothing changes, exactly when the chance has been used or no order keeps the lineages
apart. In a morning that the game dealt, only the last customer can't be fitted in.

The I missed it button needs clay that's untouched or all undone, and doesn't move the clock or the
count. The customer gives a whole new look after at least two others, or after one if nothing else
fits. The other vases keep their order as far as the spacing allows. Noon has the morning as it was
served, with the faces and glazes that you saw, and without the missed look.

**The morning is saved after each customer, and all tabs share it** (saved_morning). When one tab
saves it, the others drop their clay and follow, and a tab that's behind overwrites nothing. A saved
morning that's damaged, is badly spaced or has fewer than two families leads to the first screen.
Starting over asks first, unless the morning is signed (start_over).

**The clay is saved after each step, without the steps to undo** (saved_visit). Each tab shows the
saved clay until it's touched there, and the clay that was touched last is kept. A saved look or
clay counts only for the customer and the vase that it was for, by a checksum of the morning so far.
The compiler checks that only the morning, the clay, the look and the book are saved, and that a
look saves nothing but itself.

**The stall fits any window from 320 pixels wide,** with scrolling up and down at most
(market/layout). A low window scrolls to the vase when its cloth comes off. The tests use windows
from 320 by 200 up.

### At noon

**A drift is a habit exactly when more than half of the families moved that way** (rules/habits,
noon/findings). A drift runs from a family's antique to its latest copy. A change below the
threshold that the shelves state is steady, and counts against a habit. This is proved, and so is
that the families are exactly the lineages that came back, each with all its generations in order.
The proofs take each measure's figure and threshold as given.

**The belly and the neck are found by two proved rules** (rules/measures), which take the bumps as
given. The belly is at the widest bump below the top eighth, unless the lower half is wider
somewhere above the bottom eighth, and then it's there. The neck is the longest stretch, above the
belly or a lobe, that's at most three fifths as wide as the belly. A lobe is a bump that's wider
than that, and at least an eighth of the way up. So a waist is a neck, but a stem with only the foot
below it isn't, unless the belly is in that foot.

**The vase that you remember is the average of the families' last copies** (rules/ideal). The
families drew together, or moved apart, exactly when the average gap between their outlines changed
by a tenth or more from the originals to the last copies. Both rules are proved, with the vase and
the percentage rounded down. Measuring the gap is only tested.

### In the book

**A signed morning is in the book once, as it was made, until you remove it** (book/signed_once,
book/signature, book/corrections). A morning is known by its seed and its length. It's proved that
play changes neither, that a new deal is never one that the book has, and that the book accepts a
signature exactly when it has fewer than 100 mornings, and has neither this one, with any ending,
nor its checksum. It's also proved that this very morning is sent to be saved,† that a move changes
only the name, and that Remove acts only after a confirmation.†

A reload or a tab that's behind goes to the ending that was signed. A morning that has been removed
can be signed again. If the book is full or the browser can't save, signing says why, and the
morning stays unsigned.

**A damaged morning is left out, with a notice** (book/ledger). That includes one whose vases or
whose miss no longer match its checksum. It stays in storage, and isn't one of the 100. A book that
has only damaged mornings still opens, to say so.

**No tab shows the book during a morning** (book/front, book/mornings). It opens from noon, and from
the first screen after a warning. A reload shuts it, and a tab that left it for the stall doesn't go
back. A potter's vase is the average of all their families' last copies. Their mornings are numbered
from the first that was signed, and dated in the reader's time zone.

**Names that look the same are one potter** (rules/names, book/names). A name has 1 to 20 characters
once its ends are trimmed, where an accented letter or an emoji counts once. It's refused if they're
all spaces or zero-width. It's proved that signing and moving use the spelling of the potter's
earliest morning, but which names are one potter is only tested:

- Case is ignored, and I, i, İ and ı are one letter. Other accents tell potters apart.
- Straight and curly apostrophes (' ‘ ’) are alike, and any run of spaces is one space.
- Zero-width spaces and joiners (U+200B to U+200D, U+2060 and U+FEFF) are ignored.

**A lasting habit runs the same way in most of a potter's own families** (rules/lasting,
book/lasting_habits). Those that went that way have to be more than half of them all, and number at
least six, plus two for each that went the opposite way. With only the majority, it's too soon to
say. This is proved, and so is that each of the potter's mornings counts once, and nobody else's
does. A signed noon marks a habit's card **Lasting** while its potter has that lasting habit, in the
same direction.

## Limits

- **Chance alone names a habit in about four mornings out of five,** since a habit takes only a
  majority on one of seven measures. A simulated player with no bias, off by up to 8 mm on the wall
  and 15 mm in height, was told of one in 805 of 1,000 short mornings, and 792 of 1,000 full ones.
- **Chance names a lasting habit now and then.** Of 1,000 such players, 39 had one after three short
  mornings and 21 after ten. With full mornings, 79 had one after three and 9 after ten.
- **It's a toy and not an experiment.** Every copy starts from the same cylinder, so a hurried
  player will drift toward that.
- **A look that's cut short by a reload or a closed tab is given again in full,** since an accident
  shouldn't cost a vase. So a player who reloads just before the end can look as often as they like.
- **A neck's figure can jump** where the wall is very near three fifths as wide as the belly. Push
  the pagoda's top bump in by 1.2 mm, and its neck goes from 12.7 to 19.0 cm.
- **With forced colors, the look has no bar** to show the time left. In a very low window, the bar
  is below what's in view.
- **"Sıla" and "Sila" are one potter,** since the page can't know a name's language. Other
  look-alikes stay apart, such as a Latin O and a Cyrillic one, or a backtick and an apostrophe.
- **A name has no limit on its accents,** and hundreds of them draw over other potters.
- **With storage full, a reload goes back to the last save.** The copies since then are lost, a
  whole look can be had again, and a miss is forgotten, so a second customer can be sent away.
- **The notice that a save failed can cover any button at the bottom of the window,** until it's
  dismissed.
- **A killed browser can lose its last minute** of copies, clay, looks and changes to the book. So a
  morning that it said was signed can come back unsigned.
- **Tabs have no lock on the book.** If two change the same morning within a few milliseconds, the
  later save wins. If they sign different endings of it, the later tab takes its own back as soon as
  it hears of the other. Neither touches another morning.

### Older saves and tabs

What earlier versions of the page saved still opens (older_saves), and today's rules for names apply
to it. A tab that's still on an earlier version needs a reload.

- **A tab from before I missed it doesn't know of a miss.** If it hands over a copy after one, the
  copy can go to the wrong family, and the miss is forgotten.
- **A look or clay from before visits had checksums is known only by its visit's number.** It counts
  until this version next saves the morning, and not after that.
- **A morning that was signed twice, before second endings were refused, stays in the book twice**
  until you remove one.
- **A morning that was signed before unseen names were refused can have a blank tag.** It stays, and
  can be moved.

## The code

In site/src, rules/ has the rules and their claims, with no state or views. game.stet has the
player's moves, visit.stet takes a customer from the look to the thanks, and start_over.stet clears
the stall. saved_morning.stet and saved_visit.stet save the morning, the look and the clay. market/
has the stall and the wheel, noon/ the last screen, and drawing/ the pictures. book/ has the book's
pages, with ledger.stet, which saves it, and bookmark.stet, which says where it's open. The tests
share helpers.tests, book/steps.tests and rules/samples.tests.

It uses Stet's look, icons, dialog, tabs, combobox, shortcuts and extra/undo. It leaves out
extra/data_table, since the shelves, bars and mornings are pictures with nothing to sort or filter,
and extra/gestures, which pans and zooms where the wheel needs one pointer's whole path. The book
doesn't use storage.records, which shows a change before it's known to be saved.
