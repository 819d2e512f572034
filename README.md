# A Monster Made of Spoons

A child wants a dragon on the bedroom wall, and has only spoons, socks and a comb. Each thing swings
toward the lamp on a thread, turning as it goes. You freeze it when its shadow fits the outline, and
the next one starts. At the end the creature wakes up beside the mobile that casts it.

The game is a web page with no server. It's written in Stet, whose pages are experimental, and it has
been tried only in Chromium.

## Your first dragon

You need Stet, and Node 22.15 or later. Run this in the project's folder, and open
http://127.0.0.1:8080.

    stet run --watch

1. The child says "I want a dragon. An ENORMOUS one." A woolly sock is swinging, and a green mark in
   the outline shows where its shadow belongs.
2. After about five seconds the shadow fills the mark. Freeze it by pressing Space, pressing **Freeze**
   or tapping the picture. If you miss, wait for it to come around again. A perfect press shows
   "Filled +29" and "29 / 100", and the page says "Now the striped sock, 2 of 8."
3. Freeze the other seven things in the same way. **Unfreeze** takes back a bad press, and **Start over**
   clears the wall.
4. If you've earned a star, the dragon opens its eye and breathes fire. With all three, the child says
   "It's REAL! Don't let it burn the curtains." Press **Next: Snail** to go on.

**Creatures** has all six to make, and lets you invent a monster to send to a friend. To see what the
friend gets, open http://127.0.0.1:8080/?dare=1257x12.1.2.3.4.5.6.7n426f62, where the child says "I dare
you to make the Bob." **Hints** turns the green mark and the gains off, for a harder game, and **Sound**
turns off the noises.

## The rules, and how sure each is

A rule that's *proved* holds for every input. One that's *only tested* has been tried on examples. The
proofs cover the rules in site/src/rules and the checks that the page makes before it calls them. They
don't rule out a panic, and three gaps apply throughout:

- How a thing moves is only tested. The proofs start from the corners of a thing in a given pose, so
  they would pass one that never moved.
- What the page hands to the rules, and what it draws from their answers, is only tested.
- Saving is only tested. The proofs about best scores, monsters and names are about the lists, and not
  about the browser keeping them.

### Scoring

Area is counted in square centimeters of wall.

These rules are proved:

- A square is dark just when its middle is in the shadow of some frozen thing, in the pose for the moment
  when it was stopped. Overlapping shadow counts once.
- Each 1% of the outline that's dark earns a point, rounded down. The same area outside it costs half a
  point, rounded up, so any spill costs at least a point. A score never goes below 0.
- Filling more or spilling less never lowers the score, and only an exact fit gets 100.

These are only tested:

- Stars come at 50, 75 and 90, and a creature needs one to wake. The first is that low so that a small
  child can earn it.
- The figures on the page match the areas that it draws.
- The outline shows, and spill is red, until the end. test/colors.py looks at that in screenshots.

### Shadows and outlines

Shadows follow the true positions of the lamp and the things. Each thing is made of convex solids in
three dimensions. One pose gives both its shadow, cast from the lamp, and its picture, cast from the eye.

These rules are proved:

- A corner is rounded to the nearest tenth of a millimeter, and its shadow is on the line from the lamp
  through that point, to a tenth of a millimeter. Moving the point out from the wall never pulls its
  shadow in toward the middle.
- A solid's shadow is exactly the smallest convex shape around its corners' shadows, and likewise for
  its picture.
- An outline is the shadow of one pose from each thing's own swing, and freezing them all there fills it
  with no spill. No step of the animation jumps over that pose, however long the step is, even in a redo.

These are only tested:

- A thing turns steadily, swings twice in each turn, and never stretches. Each creature keeps its own
  pace, which is tried at four frame rates.
- The mobile on the page casts the shadow on the page. That's checked from the paths that are drawn, all
  through one sloppy game, on a wide screen and an upright one.
- Each creature can score 100, and a player who watches the page can do so for the dragon and for one link.
- No shadow leaves the picture. That's tried at sampled moments, for the creatures and for random mobiles.
- Nothing reaches the lamp or the wall. Each of the million seeds that a link can hold is checked against
  a formula for how far its things can swing, which has to leave 50 mm to the wall and 150 to the lamp.
  That formula and the six creatures are tried at sampled moments. Casting a point also checks on every
  call that it hasn't reached the lamp, and panics if it has.

### The child's drawings

The eyes and the flame at the end aren't shadow, so they change no score. Their rules are only tested:

- Each drawing is pinned to a point of one thing. It follows that point's shadow, shrinks with it, and
  faces the way that the thing does. Speed lines and bubbles stay put. That's tried in a perfect game, and
  with the drawing's thing early and late.
- The middle of every eye is on the player's own shadow. For the creatures, that's tried at all 9,000
  moments of the swing.
- An invention's or a dare's eyes keep their size, on each side of the shadow of its body's knot. That's
  tried at sampled seeds and moments.

### Freezing and redoing

You can redo any frozen thing by choosing it in the row of things, during a round or after it.

These rules are proved:

- A round starts with nothing frozen. **Freeze** stops the swinging thing in its present pose, for better
  or worse, and leaves the others alone.
- **Unfreeze** lets the last frozen thing in the row go on from where it was stopped, so it doesn't undo a
  redo of an earlier one.
- In a redo only the chosen thing swings, and the figures count only the things that are still frozen.
  **Put back** returns it to the pose that it had, and so does choosing another thing.
- A thing that the redo interrupted swings on from where it was after Put back, and starts from the
  beginning after Freeze.
- A gain, such as "+15 early", is exactly how much the score would rise if that thing alone were in place.
  A thing has one just when that's above zero. Early or late goes by the shorter way around the swing,
  and just half a turn is late. The first of the largest gains stands out.

These are only tested, in part by comparing the page with a plain model through 240 random steps:

- Backspace unfreezes. In a redo it puts back, as does Escape. A key that's held down is one press.
- A redo swings at half the game's pace. It begins two seconds before the thing is in place, or in an
  invention from where it was stopped, and choosing it again begins that again. The pose that's in place
  gets a frame of its own, even at one frame a second.
- A finished creature sleeps during a redo. Once all are frozen again, the round ends as any other does.
  Start over or another game drops the redo.
- Gains show when a game with an outline is finished and Hints is on. A screen reader is given them too.

### Best scores

Creatures keeps your best shadow of each creature in this browser.

These rules are proved:

- Recording a try never lowers a best score. Nor does merging the bests with their backup, where each
  score keeps its own shadow.
- The page records a try or keeps a monster only as part of a freeze.

These are only tested:

- The page records the whole shadow at the end of a round, and a try that ties leaves the earlier one.
  It records and keeps nothing on Put back, Start over or Touch up.
- **Touch up** opens a best shadow as a finished game, ready for redoing.
- A best outlasts a reload, a second tab and a crash. test/crashes.py kills the browser a second after a
  game, and finds the new best, its shadow and the bests that an earlier release saved.

### Your monsters

**Invent your own monster**, under Creatures, has no outline. A monster is a seed, which chooses its
things, and the seven moments at which you froze them. So one that a redo has changed is a new monster,
with a made-up name.

These rules are proved:

- Keeping a monster adds it to **Your monsters** if it's new, and loses no other. One that's there already
  isn't listed twice, and keeps its name.
- **Remove** takes just the monster with that seed and those moments, and the rest keep their order. The
  page removes one only after you've answered yes to a question.

These are only tested:

- Each invention that you finish is kept in this browser, through a reload and with a second tab open.
- The page removes the monster that it asked about, and a link to it opens even then.

### Links

What you invent becomes the outline of a dare, in a link that you can send. A link's code, such as
`1598x42.0.8999.1200.3000.4500.77.6000`, has a seal, the seed and the moments. The seal is the sum of the
bytes after the x. If the inventor gave a name, the code ends in an n and that name's UTF-8 in hex, as
Bob's does above. Old codes, such as `42-0-8999-1200-3000-4500-77-6000`, have no seal.

These rules are proved:

- A seed, seven moments and any name that are written as a code read back the same, and so does an old code.
- A new code that's cut short anywhere, or has one byte changed, is refused.
- The outline has that seed's things in their poses at those moments, and the moments don't change how
  they move.

These are only tested:

- A link has the seed and the moments that its inventor played, and its code goes into an address and
  comes out again.
- A change to a character of several bytes is refused. So is a link, made by hand, whose name is too long
  or has a line break. The child then says that the link got tangled, and asks for a dragon.
- An old link means what it did in the first release. That's checked against the recorded names and
  outlines of 101 links.

Some damage isn't caught. **An old code that loses its last digits or has a digit changed can open as
another monster,** and so can a new one with two changes that cancel out, as when two digits are swapped.

### Names

You can name a monster in the dialog that shares it. A name is any text of up to 20 characters, without
spaces at its ends. A character is what a reader would count as one, so a letter with its marks is one,
and so is a flag. Two monsters may share a name.

These rules are proved:

- A monster that's given a name goes by that very text. One that's given none, or is given its made-up
  name, goes by the made-up one and has no name to put in its link.
- Renaming changes the name of the kept monster with that seed and those moments, and nothing else. No
  monster comes, goes, moves in the list or changes its shape.
- When a tab takes names from a list, each of its monsters that's in the list gets its name from there,
  and one that isn't keeps the name that it had.

These are only tested:

- The field holds 20 characters, spaces included, and leaves out whatever part of a key or a paste doesn't
  fit. A blank field gives no name. An input method may hold more until it has finished a word, which
  test/composing.py tries.
- A friend sees the name exactly as it was given, and only ever as plain text. That's tried with markup,
  runs of spaces, emoji and several scripts.
- The page renames the monster whose dialog is open, and leaves the game and the best scores alone. The
  name is saved at each key, so it outlasts each way of leaving the dialog, a reload and a second tab.
- A link keeps the name that it was sent with, also in the inventor's browser, and opening it renames
  nothing. A game that began with **Try it myself** follows a later change of name, unless that very link
  was open already.
- A monster never goes back to an earlier name by itself. One that's been removed keeps the last name that
  it had in Your monsters, whichever tab named it or removed it. Two tabs name and remove at random to
  check that, and test/sleeping.py tries a tab that's asleep meanwhile.
- A removed monster can still be named and sent while it's on the wall or its dialog is open. That doesn't
  put it back in Your monsters, so only its link outlasts a reload.

### Double taps

One press freezes one thing, and a double tap does one thing. So a press that acts begins a pause, and
some presses are ignored if they start before it's over. A click counts as a tap, but a key doesn't.

| After | For | These are ignored |
|-|-|-|
| A freeze | ¼ second | Freezing, and the button that takes the place of Freeze |
| A tap on Unfreeze | ¼ second | Another tap on it |
| Starting a round, or choosing a thing | ½ second | Freezing |
| The Put back button | ½ second | The Unfreeze button, which it turns into |
| A finger opens Creatures or the share dialog | ½ second | A finger on the same spot that would start a game from that dialog |
| Either of those closes, in any way | ½ second | Freezing, and any tap that would unfreeze, redo, put back, start over or go to the next creature |
| The question before removing is asked | ½ second | A yes |
| That question closes | ½ second | Any tap that would start a game from a dialog |

These rules are proved:

- The page asks the pauses before it freezes, unfreezes, redoes, puts back, starts a game or removes a
  monster.
- A pause that has begun refuses what the table says, apart from the row about the same spot. Once the
  pauses are all over, they refuse nothing.

These are only tested:

- The row about the same spot holds, the page begins each pause, and the button that takes the place of
  Freeze asks the pauses. That button is also disabled for its first 1.2 seconds, so that the creature is
  seen.
- A pause goes by when the player pressed, however slow the device is. test/late_presses.py sends presses
  that reach the page late, and slow/double_taps.py slows the processor.

Opening a dialog again needn't wait. Nor do Hints and Sound, so a double tap turns one of those off and on
again.

### Windows and text sizes

The layout is made for browser text of up to 24 pixels, in a window at least 320 wide. site/layouts.css
lists the layouts. Their rules are only tested:

- With text of 16 pixels, the outline, the child's line, the score, Freeze and Creatures are in view
  together. So is each thing, and Put back, at 44 pixels or more each way. That's tried with a mouse and
  with touch, on each side of every size at which the layout changes, down to 320 by 320, and all through
  a game at 568 by 320. Limits, below, has the one exception.
- A short window leaves out the advice under the child's line, and has the things in three rows beside the
  picture. In a small window a line with a long name is in smaller type, which is tried with 20 Ws and
  20 emoji.
- With larger text, no words or buttons are cut off at the sides or overlap, though the page may scroll up
  and down. test/large_text.py measures the game and each dialog, in windows from 320 by 320 up.

## Limits

- If storage is full the page says so, and what's new is gone after a reload. A damaged list shows as
  empty, with no warning.
- An open share dialog keeps the name in its own field, even if another tab renames that monster.
- The link is longer than its field at any text size, and so is a very wide name.
- On a touch screen that's 320 high and about 360 wide or less, a line of the child's that wraps pushes
  the bottom 8 pixels of Freeze out of sight.
- A pinch on the picture freezes, as a tap does.
- The site has to be at the top of its host.

The game also takes some liberties, which are settled.

- A half-made game isn't kept, since a round is short.
- Threads and wires cast faint shadows that cost no points.
- Things swing more slowly than real ones, and may pass through each other. The swinging one is always
  drawn in front.
- On an upright screen the room is seen from above, so the mobile is under the creature.

## Working on the code

    stet prove
    stet test --scripts    # needs Chromium and Python 3
    stet build && SITE=site/tmp/site slow/double_taps.py    # takes two minutes

The page tests and the scripts keep Chromium's sandbox on, unless you pass `--no-browser-sandbox` or
set `STET_NO_BROWSER_SANDBOX=1`, as root has to.

| In site/src | What it has |
|-|-|
| rules/ | The geometry, the scoring, the creatures, the links and the pauses, with no vars or views. The lemmas about convex shapes are in rules/proofs |
| game.stet | The round in progress |
| presses.stet | How an event becomes a press, and is allowed or ignored |
| names.stet | What a monster is called right now |
| saved.stet | What the browser remembers |
| panels.stet, address.stet, focus.stet, sound.stet | The open dialog, the link that opened the page, the focus and the noises |
| app.stet, views/ | What's drawn |
| helpers.tests, monster_helpers.tests | What the page tests share, as the scripts share test/driver.py |

Changing the things' shapes, how they swing or how random mobiles are hung would change the monsters that
were already sent or saved. The recorded figures in link.tests and share.tests then fail. Don't record new
ones: give new links a format of their own.

The page uses Stet's look, icons and dialog. It leaves widgets/shortcuts, since there are just three
keys, and Space has to depend on what has the focus. It leaves tooltips, since the buttons show their
names on all but a narrow screen, and a finger couldn't see a gain in one. It leaves widgets/list_keys,
since the things are at most nine plain buttons, which Tab reaches.
