# The Vase You Remember

A memory game at a flea market. Each customer shows you a vase for three seconds and asks for one
just like it, and you pull the clay into the shape that you remember. **Play it before you read
past the next section,** since the rest gives the ending away.

It's written in Stet, whose pages are experimental. It has been tried only in Chromium.

    stet run --watch    # serves it, and needs Node 22.15 or later
    stet prove          # proves its claims
    stet test           # runs its tests, some of them in Chromium

## How to play

Choose a morning of 12 or 24 customers, and press **Show me** when you're ready for each one.

- Drag either wall in or out. **Palm** makes a broad curve, and **Fingertip** a small one.
- With **Trace**, draw down one side and the wall follows.
- Drag the knob above the clay to set its height.
- By keyboard, ↑ and ↓ move your hand, ← and → pull, Shift with ↑ or ↓ sets the height, and Ctrl+Z
  or ⌘Z undoes.

The morning is saved in your browser after each customer. A reload starts the present customer's
visit again, with fresh clay and another look. Untouched clay can't be handed over.

## What happens at noon

You learn that many of the vases were your own copies, come back as originals. Shelves show each
family's descent by seven measures, cards name your habits, and the families' outlines are laid
over each other to show whether they drew together. The average of their last copies is the vase
that you remember, which you can save as a postcard.

## Its rules

**Every returning vase is exactly your previous copy.** It's proved that handing over a copy records
it unchanged and leaves the earlier ones alone, that a customer's vase is the latest copy in its
lineage, or the antique if there's none, and that each generation of a family was copied from the
one before. That the wheel's clay is what gets recorded, that it survives a reload, and that it's
drawn faithfully at the same scale are only tested.

**The same lineage never appears twice in a row.** It's proved that in any morning at least two
other customers come between. The dealer shuffles until a queue passes that check, and a saved one
is checked as it's read. That the dealer finishes, with the right number of each vase, is only
tested.

**A drift is a habit only when it runs the same way in most lineages.** It's proved that a drift is
called a habit exactly when more than half of the families moved that way by at least the measure's
threshold, and never when they all ended as they began. Taking the measures, and finding every
family and all of its generations, are only tested.

It's also proved that a pull puts the ring that's held where it's asked to go, within the clay's
limits, and leaves the height and the clay beyond the tool's reach alone. The rest of the shaping,
the ideal, the gaps between outlines and all that the page shows are only tested.

## Where the brief was silent

- A short morning has three families, each copied three times, and a full one has five, each copied
  four times. The other vases come just once, and don't count as lineages.
- "Exactly" is about shape. A copy leaves as wet clay and returns glazed. The glaze and the customer
  go by the turn, so neither says anything about a lineage.
- A drift runs from a family's original to its last copy. A change below the threshold that the
  shelves state is steady, and a steady family counts against a habit.
- The families drew together, or moved apart, if the average gap between them changed by a tenth.
- It's a toy and not an experiment. Two families of three can agree by chance, and every copy starts
  from the same cylinder, so a hurried player will drift toward that.

## The code

In site/src, rules/ has the rules and their claims, with no state or views. game.stet has the saved
morning, market/ the stall and the wheel, noon/ the last screen, and drawing/ the pictures.

It uses Stet's look, icons, dialog, tabs, shortcuts and extra/undo. It leaves out extra/data_table,
since the shelves and bars are pictures with nothing to sort or filter, and extra/gestures, which
pans and zooms where the wheel needs one pointer's whole path.
