# Reviews

## 2027-01-08, at 323b0f0

One small bug was found, in naming. None was found in the shadows, the scores or the links.

### The bug

**Removing a monster that another tab has named brings back its old name, which then goes to the friend.**

- Input: in one tab, finish an invention, name it "Al", and leave it on the wall. In a second tab, name
  it "Cy" from Your monsters. The first tab now says "It's the Cy!". There, remove it, answering yes to
  "Remove the Cy?". Then close Creatures and press Dare a friend.
- Right answer: it's still the Cy. That's the last name that its inventor gave, and a friend is to see
  the name as it was given. README.md says that a removed monster can still be sent while it's on the
  wall, and with just one tab it does keep its name.
- What it did: the child says "It's the Al!", the field holds "Al", and the link dares the friend to
  make the Al. If the first tab never named it, it goes back to its made-up name.

### For the owner to decide

Each of these was seen. Most are deliberate, or are gaps that were already known.

- **A crash can lose a new best score.** With Chromium killed 3 seconds after a dragon was finished, the
  dragon was "Not made yet". After 15 seconds the score was kept. A monster and its name outlasted the
  kill that lost a score.
- **Going back to the release before names loses the names.** Finishing one invention there saved the
  list without them. A tab that was just left open on that release harms no name, but says that it
  couldn't save its own new monster.
- **A damaged list hides every monster, with no warning.** With the last five bytes of the saved list cut
  off by hand, Your monsters was gone, and the next invention began a new list. The old text is set aside
  in the browser, but the page offers no way back to it.
- **With storage full, the warning covers Dare a friend,** at 1280 by 800, just when the link is the only
  way to keep the monster. Once it's dismissed, naming that monster gives no new warning, and it's listed
  under its name until a reload loses it.
- **Some damaged links open as another monster,** as README.md says. `785x12.1.2.3.4.5.6.7` is the
  Wobblesnatch, and with 21 for its 12 it's the Sockwump. The old Ladlesnatch link without its last digit
  is the Spoonsnatch.
- **Ctrl+Z can't undo an entry that was too long.** It brings back "Noodle Dog" after that's replaced by
  "Al", but not after it's replaced by 30 characters, and the cut text is saved already.
- **Spaces at the ends use up the 20.** Entering "Great Grumpy Gobbler" after two spaces gives "Great
  Grumpy Gobbl".
- **An unfinished word can cost the end of a name.** With an input method holding "konglong" in front of
  "Great Grumpy Gobbler", a reload leaves "konglongGreat Grumpy". Close and a click outside do no harm.
- **A name can be invisible,** such as one zero-width space. Its tile then shows no name.
- **The question before removing can show a right-to-left name differently.** The "!" of "وحش!" is on the
  left in its tile, and on the right in the question.

### What was tried

All of it was on the built page in Chromium, and none on a real phone.

- Proved rules: 12 sloppy games, two for each creature, were scored again from the drawn paths by a
  separate program, and 36 gains likewise, with moments one tick and half a turn from their place. All
  agreed, and each creature scored 100 in place.
- Links: cut, changed, in capitals, with other parameters, with bad escapes, and at and past the limits of
  the seed and the moments.
- Names: 23 odd ones sent to a friend, with control characters, marks, flags and several scripts. Also
  typing into the middle of a full field, Chinese and Korean input methods, and a megabyte of text.
- Play: held keys, keys behind each dialog, double clicks and taps on a monster, Unfreeze after a redo, and
  780 random steps. None played behind a dialog, lost a monster or lowered a best.
- Saving: two tabs, full and blocked storage, a list cut short, a killed browser, the last release, and
  20,000 monsters, where a key takes about 0.2 seconds.
- Layout: six wide or right-to-left names in 11 windows, from 320 by 320 up.

## 2027-01-08, a second review, at 3aeebbd

This one looked where the first didn't. It found one small bug, on slow touch screens. The first review's
bug is still there.

### The bug

**On a slow touch screen, a quick double tap freezes two things.**

- Input: open the dragon in Chromium at 390 by 800 with touch, and slow the processor eightfold with
  DevTools' `Emulation.setCPUThrottlingRate`, as a stand-in for a cheap tablet. Tap Freeze twice, 180 ms
  apart by the events' own times. A script has to send the second tap without waiting for the page to
  take the first, as a finger does.
- Right answer: one thing is frozen, and the next swings on. README.md says that a press within a quarter
  of a second of the last freeze is ignored.
- What it did: 6 of 10 double taps froze two things, so the second thing was spent before it could be
  aimed, and has to be unfrozen or redone. Slowed sixfold it was 2 of 10, and tenfold 7 of 10. It also
  happened on the picture, with Sound off, and with taps 120 ms apart. It didn't happen at full speed or
  slowed fourfold, nor with the mouse or Space slowed tenfold.

### For the owner to decide

Each of these was seen.

- **A slow double tap that closes a dialog can wipe the game.** At 390 by 800, freeze seven things, open
  Creatures, and tap twice below the dialog, where Start over is. With the taps 420 or 470 ms apart all
  seven are lost, and at 370 ms or less none is. The half second that README.md gives after a dialog
  closes doesn't hold for Start over, Unfreeze or the row of things.
- **Pinching the picture to zoom in freezes the swinging thing.**
- **An open share dialog doesn't follow another tab.** With "Al" in its field, name that monster "Cy" in a
  second tab. The first tab's heading and link still have Al, but its Try it myself gives the Cy.
- **Of two tabs that save at the same instant, one loses its change, with no warning.** A script named a
  different monster in each, and a name was lost 20 times in 20. With 5 ms or more between them both
  were kept, so one person is unlikely to meet this.
- **In a high-contrast theme, the largest gain doesn't stand out,** and the row barely shows which thing
  is being redone. The caption still names it. That's with Chromium's forced colors.
- **Large text runs off a phone.** At 390 by 800, with the browser's text at 24 pixels in place of 16, the
  page is 414 wide, which cuts off the child's line and Start over.
- **The built site has to be at the top of its host.** Served from /games/spoons/, the game doesn't start.
  Stet has a setting for that, but README.md says nothing of hosting.

### What was tried

All of it was on the built page in Chromium, and none on a real phone. The first review's rescoring wasn't
repeated.

- Touch: a broad finger on the edges of Freeze at the last thing, and double taps on Next, a thing, a
  tile and Remove, at full speed and slowed tenfold. None did harm.
- Keys: Space after a click on text or a disabled button, and keys behind Creatures after its last monster
  was removed.
- Names: 25 more odd ones, such as a byte order mark, half an emoji, JSON, Hindi conjuncts and 20 flags
  of Scotland. Each was the same in the heading, for the friend and after a reload. Also entering text
  over a selection in a full field, dragging a selection out of the dialog, and the real clipboard.
- Saving: the browser killed within a second or so of a removal, a renaming and emptying the list. Nothing
  came back or was lost. Back and Forward to a page that the browser had kept alive showed the newer list.
- Layout: every creature, a dare, an invention and a tangled link, at four points of a game in 25 windows,
  from 320 by 320 to 2560 by 1440. No outline, drawing, line, score or button left the window, and no
  button was covered.
- A long visit: 31 games in a row with sound grew the heap by under a megabyte.
