# Reviews

## 2027-01-08, at 323b0f0

One small bug was found, in naming. None was found in the shadows, the scores or the links.

### The bug

**Removing a monster that another tab has named brings back its old name, which then goes to the friend.**

- Input: in one tab, finish an invention, name it "Al", and leave it on the wall. In a second tab, name
  it "Cy" from Your monsters. The first tab now says "It's the Cy!". There, remove it, answering yes to
  "Remove the Cy?". Then close Creatures and press Dare a friend.
- Right answer: it's still the Cy. That's the last name that its inventor gave, and a friend is to see
  the name as it was given. README.md says that a removed monster can still be sent while it's on the
  wall, and with just one tab it does keep its name.
- What it did: the child says "It's the Al!", the field holds "Al", and the link dares the friend to
  make the Al. If the first tab never named it, it goes back to its made-up name.

### For the owner to decide

Each of these was seen. Most are deliberate, or are gaps that were already known.

- **A crash can lose a new best score.** With Chromium killed 3 seconds after a dragon was finished, the
  dragon was "Not made yet". After 15 seconds the score was kept. A monster and its name outlasted the
  kill that lost a score.
- **Going back to the release before names loses the names.** Finishing one invention there saved the
  list without them. A tab that was just left open on that release harms no name, but says that it
  couldn't save its own new monster.
- **A damaged list hides every monster, with no warning.** With the last five bytes of the saved list cut
  off by hand, Your monsters was gone, and the next invention began a new list. The old text is set aside
  in the browser, but the page offers no way back to it.
- **With storage full, the warning covers Dare a friend,** at 1280 by 800, just when the link is the only
  way to keep the monster. Once it's dismissed, naming that monster gives no new warning, and it's listed
  under its name until a reload loses it.
- **Some damaged links open as another monster,** as README.md says. `785x12.1.2.3.4.5.6.7` is the
  Wobblesnatch, and with 21 for its 12 it's the Sockwump. The old Ladlesnatch link without its last digit
  is the Spoonsnatch.
- **Ctrl+Z can't undo an entry that was too long.** It brings back "Noodle Dog" after that's replaced by
  "Al", but not after it's replaced by 30 characters, and the cut text is saved already.
- **Spaces at the ends use up the 20.** Entering "Great Grumpy Gobbler" after two spaces gives "Great
  Grumpy Gobbl".
- **An unfinished word can cost the end of a name.** With an input method holding "konglong" in front of
  "Great Grumpy Gobbler", a reload leaves "konglongGreat Grumpy". Close and a click outside do no harm.
- **A name can be invisible,** such as one zero-width space. Its tile then shows no name.
- **The question before removing can show a right-to-left name differently.** The "!" of "وحش!" is on the
  left in its tile, and on the right in the question.

### What was tried

All of it was on the built page in Chromium, and none on a real phone.

- Proved rules: 12 sloppy games, two for each creature, were scored again from the drawn paths by a
  separate program, and 36 gains likewise, with moments one tick and half a turn from their place. All
  agreed, and each creature scored 100 in place.
- Links: cut, changed, in capitals, with other parameters, with bad escapes, and at and past the limits of
  the seed and the moments.
- Names: 23 odd ones sent to a friend, with control characters, marks, flags and several scripts. Also
  typing into the middle of a full field, Chinese and Korean input methods, and a megabyte of text.
- Play: held keys, keys behind each dialog, double clicks and taps on a monster, Unfreeze after a redo, and
  780 random steps. None played behind a dialog, lost a monster or lowered a best.
- Saving: two tabs, full and blocked storage, a list cut short, a killed browser, the last release, and
  20,000 monsters, where a key takes about 0.2 seconds.
- Layout: six wide or right-to-left names in 11 windows, from 320 by 320 up.
