# Reviews

## 2027-01-08, of 4fd6917

I found two bugs. The first needs full storage, and the second a Turkish name.

### What I tried

I drove the built page in Chromium, on the real clock and with real storage. All of this was right:

- A full morning by mouse and keys, with reloads and a miss. Each returning vase was the last copy,
  and noon and the book had the vases and glazes that I saw.
- I missed it by a double click, by a held Enter, in two windows at once, and against Hand it over
  in another window. A frozen tab, and one that came back by Back. Keys behind a dialog, a drag
  that ends off the wheel, and the look in seven small windows.
- A book of 100 full mornings. Its verdicts on height, foot and mouth, with changes at each
  threshold's edge, matched my own sums. Its largest page opened in 0.3 s. A 101st morning was
  refused, and one that was cut short was left out, with its notice.
- In a test, a miss at every turn but the last of 6,000 dealt mornings. None was refused.

### Bugs

**1. With storage full, I missed it can skip the next customer's look, and offer another vase's
clay.**

- *Input:* A short morning dealt as pear, moon jar, krater, thistle, pear, krater, moon jar,
  decanter, pear, krater, moon jar and plum vase. Serve four customers. Fill the site's storage
  under another key, leaving 20 characters free. Serve the fifth, and the page says that it couldn't
  save. Look at the sixth's krater, and pull the clay. Reload, which goes back to the fifth
  customer. Take the look, and press I missed it.
- *Right answer:* Another customer is at "Ready to look?", and gives three seconds of their vase,
  which is now the moon jar. Then the clay is fresh. README.md says that the clay comes only after
  three seconds in which the vase could be seen.
- *What it did:* It went straight to "Now make it", with no look, and with the half-made krater on
  the wheel. I missed it was gone, and nothing said that the vase had changed. I made room and
  handed that clay over, and it was saved as the moon jar family's latest copy.

**2. A Turkish name in another case makes a second potter.**

- *Input:* Sign one morning as "Yıldız", and another as "YILDIZ". Or use "İpek" and "ipek".
- *Right answer:* One potter with two mornings, since README.md says that names that differ only in
  case are one potter. "Straße" and "STRASSE" are.
- *What it did:* The book had two potters with a morning each, so their families don't add up to a
  lasting habit. Moving one of the mornings is a way around it.

### For the owner to decide

These gaps are known, and I saw each of them.

- **A tab from before I missed it does more harm than README.md said.** Have an old tab and a new
  one at the wheel for the ticket's thistle, and press I missed it in the new one. The old tab stays
  at the wheel with the same customer, and its copy of the thistle is saved as the pear's, with no
  warning. The thistle then comes with someone else, and a second customer can be sent away.
- **With storage full, a reload forgets a miss,** along with the copies since the last save, so a
  second customer can be sent away. The ticket allows one, "whatever reloads and other tabs do". The
  page does say that it couldn't save.
- **A killed browser can lose a morning that it said was signed.** I signed, started another
  morning, and killed Chromium two seconds later. The book was empty, though that noon came back,
  unsigned.
- **Names that look alike are different potters,** as with "O'Neil" and "O’Neil", or "Jo Ann" with
  one space and with two. A zero-width space alone is taken as a name, and has a blank tag.

A reload late in a look gives it again, and the pagoda's neck jumps, as README.md says. The owner
has already accepted both, and the habits that chance names, which I didn't measure again.

## 2027-01-08, of 371841a

I found one more bug, which needs storage to have been full for a moment. The code hasn't changed
since the review above, so its two bugs stand. I didn't check README.md's account of what's proved.

### What I tried

I drove the built page in Chromium, where the review above hadn't. All of this was right:

- Noon for 120 saved mornings, some with zigzag or extreme vases. All seven measures on the shelves,
  the habit cards, the gaps, the trend and the nearest antique matched my own sums. Only two zigzags'
  necks differed. Each had several equally wide places, and README.md doesn't say which is the belly.
- Three windows acting at random for 15 mornings, on a fast clock, with reloads, misses and signing.
  Every look showed the right vase, and every copy was the clay on the wheel. None was lost.
- A whole morning by touch, with the site's storage blocked. Signing then said why it couldn't.
- Trace, a right click during a drag, a click between Undo and Redo, keys with nothing in focus, and
  Ctrl+Z with Caps Lock or a Russian or Greek layout.
- A double click or a quick double tap on Remove, with Remove it coming up under the pointer. Nothing
  was removed. Enter, held on Open the stall, didn't start the look.
- Names with markup, quotes, Arabic, Greek, Hangul and 20 flags, and names that begin with another's.
  The date of signing in four time zones, a downloaded postcard, and dark mode.
- The vase and the clay were at one scale in 22 windows, at three sizes of the browser's font.

### Bugs

**1. After storage has been full, one morning can be signed twice, and make lasting habits alone.**

- *Input:* The ticket's short morning, which ends with the plum vase, and an empty book. Make each
  copy by pressing Shift+↑ six times. After eleven customers, fill the site's storage under another
  key, leaving 20 characters free. Serve the twelfth, and the page says that it couldn't save. At
  noon, delete that key, and sign as Ann, which works. Reload. At the wheel, press →, hand it over,
  and sign as Ann again.
- *Right answer:* Ann has one morning and three families, and no lasting habit. README.md says that
  a morning is signed once, and is in the book exactly once. The reload should open on the signed
  noon, since there was room by then, and the book had all twelve copies.
- *What it did:* The reload went back to "Customer 12 of 12", with no way to the book, and the next
  noon was unsigned. Ann then had two mornings, which differed only in the plum vase. The same three
  families counted twice, and gave her three lasting habits, each "In 6 of 6 families". Making room
  by removing mornings from the book also ends with the morning in it twice.

### For the owner to decide

These are small, and neither SPEC.md nor README.md rules them out.

- **At 400% zoom, a laptop's window cuts off the right of the stall,** and can't scroll to it. At 320
  by 200, Start over and Redo are out of sight, as is nearly all of Trace and half of Hand it over.
  At 455 by 217, they all fit.
- **On a phone, the notice that a save failed covers Show me,** until it's dismissed.
- **With forced colors, as in Windows' high contrast, the look has no bar** to show the time left.
- **A name has no limit on its accents.** One letter with 300 of them is accepted, and draws a line
  up through other potters' vases and names on the book's front.
