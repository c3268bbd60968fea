# Reviews

## 2027-01-08, of 4fd6917

I found two bugs. The first needs full storage, and the second a Turkish name.

### What I tried

I drove the built page in Chromium, on the real clock and with real storage. All of this was right:

- A full morning by mouse and keys, with reloads and a miss. Each returning vase was the last copy,
  and noon and the book had the vases and glazes that I saw.
- I missed it by a double click, by a held Enter, in two windows at once, and against Hand it over
  in another window. A frozen tab, and one that came back by Back. Keys behind a dialog, a drag
  that ends off the wheel, and the look in seven small windows.
- A book of 100 full mornings. Its verdicts on height, foot and mouth, with changes at each
  threshold's edge, matched my own sums. Its largest page opened in 0.3 s. A 101st morning was
  refused, and one that was cut short was left out, with its notice.
- In a test, a miss at every turn but the last of 6,000 dealt mornings. None was refused.

### Bugs

**1. With storage full, I missed it can skip the next customer's look, and offer another vase's
clay.**

- *Input:* A short morning dealt as pear, moon jar, krater, thistle, pear, krater, moon jar,
  decanter, pear, krater, moon jar and plum vase. Serve four customers. Fill the site's storage
  under another key, leaving 20 characters free. Serve the fifth, and the page says that it couldn't
  save. Look at the sixth's krater, and pull the clay. Reload, which goes back to the fifth
  customer. Take the look, and press I missed it.
- *Right answer:* Another customer is at "Ready to look?", and gives three seconds of their vase,
  which is now the moon jar. Then the clay is fresh. README.md says that the clay comes only after
  three seconds in which the vase could be seen.
- *What it did:* It went straight to "Now make it", with no look, and with the half-made krater on
  the wheel. I missed it was gone, and nothing said that the vase had changed. I made room and
  handed that clay over, and it was saved as the moon jar family's latest copy.

**2. A Turkish name in another case makes a second potter.**

- *Input:* Sign one morning as "Yıldız", and another as "YILDIZ". Or use "İpek" and "ipek".
- *Right answer:* One potter with two mornings, since README.md says that names that differ only in
  case are one potter. "Straße" and "STRASSE" are.
- *What it did:* The book had two potters with a morning each, so their families don't add up to a
  lasting habit. Moving one of the mornings is a way around it.

### For the owner to decide

These gaps are known, and I saw each of them.

- **A tab from before I missed it does more harm than README.md said.** Have an old tab and a new
  one at the wheel for the ticket's thistle, and press I missed it in the new one. The old tab stays
  at the wheel with the same customer, and its copy of the thistle is saved as the pear's, with no
  warning. The thistle then comes with someone else, and a second customer can be sent away.
- **With storage full, a reload forgets a miss,** along with the copies since the last save, so a
  second customer can be sent away. The ticket allows one, "whatever reloads and other tabs do". The
  page does say that it couldn't save.
- **A killed browser can lose a morning that it said was signed.** I signed, started another
  morning, and killed Chromium two seconds later. The book was empty, though that noon came back,
  unsigned.
- **Names that look alike are different potters,** as with "O'Neil" and "O’Neil", or "Jo Ann" with
  one space and with two. A zero-width space alone is taken as a name, and has a blank tag.

A reload late in a look gives it again, and the pagoda's neck jumps, as README.md says. The owner
has already accepted both, and the habits that chance names, which I didn't measure again.
