# A Monster Made of Spoons

A child wants a dragon on the bedroom wall, and has only spoons, socks and a comb. Each thing swings
toward the lamp on a thread, turning as it goes. Freeze it when its shadow fits the outline, and the
next one starts. At the end the creature wakes up beside the mobile that casts it.

- **Freeze** with Space, the button, or a tap on the picture. **Unfreeze** or Backspace lets the last
  frozen thing in the row swing again.
- **Redo** any frozen thing by choosing it in the row of things, during a round or after it.
- **Creatures** has six to make, and keeps your best shadow of each in this browser. **Touch up** opens
  that shadow as a finished game, ready for redoing.
- **Invent your own monster**, also under Creatures, has no outline. What you make becomes the
  outline in a link that you can send to a friend. Each one that you finish is kept in this browser,
  under **Your monsters**, until you **Remove** it there. A link to it opens even then.
- **Name** your monster in the dialog that shares it. Its link carries the name to your friend.
- **Hints** marks where the swinging thing belongs, and at the end says what to fix. Turn it off for a
  harder game.

It's written in Stet, whose pages are experimental, and it has been tried only in Chromium.

    stet run --watch       # serves the page, and needs Node 22.15 or later
    stet test --scripts    # needs Chromium and Python 3
    stet prove
    stet build && SITE=site/tmp/site slow/double_taps.py    # takes two minutes

The page tests and the scripts keep Chromium's sandbox on, unless you pass `--no-browser-sandbox` or
set `STET_NO_BROWSER_SANDBOX=1`, as root has to.

## Limits

- The layout is made for browser text of up to 24 pixels, in a window at least 320 wide. With large text
  the page may scroll up and down.
- On a touch screen that's 320 high and about 360 wide or less, a line of the child's that wraps pushes
  the bottom 8 pixels of Freeze out of sight.
- A pinch on the picture freezes, as a tap does.
- An open share dialog keeps the name in its own field, even if another tab renames that monster.
- The site has to be at the top of its host.

## Pauses

A press may be the rest of a double tap, so some are ignored. A pause goes by when the player pressed,
however slow the device is. It begins when a press acts, and covers any press that starts before it's over.

| After | For | These are ignored |
|-|-|-|
| A freeze | ¼ second | Freezing, and the button that takes the place of Freeze |
| A tap on Unfreeze | ¼ second | Another tap on it |
| Starting a round, or choosing a thing | ½ second | Freezing |
| The Put back button | ½ second | Unfreeze, which it turns into |
| Creatures or the share dialog closes, in any way | ½ second | Freezing, and any tap that would unfreeze, redo, put back, start over or go to the next creature |
| A finger opens either of those | ½ second | A finger on the same spot that would start a game |
| The question before removing is asked | ½ second | A yes |
| That question closes | ½ second | Any tap that would start a game |

A click counts as a tap, but a key doesn't. Opening a dialog again needn't wait, and nor do Hints and
Sound, so a double tap turns one of those off and on again.

## Scoring

Each 1% of the outline that's filled earns a point, rounded down. The same area outside costs half a
point, rounded up, and shows red until the end. A score never goes below 0. Stars come at 50, 75 and
90, and a creature needs one to wake. The first is that low so that a small child can earn it. Area is
counted in square centimeters of wall, each of which is dark if its middle is.

## Redoing

Only the chosen thing swings, at half the game's pace. It begins two seconds before it's in place, or in
an invention from where it was stopped, and choosing it again begins that again. Meanwhile the figures
count only the things that are still frozen, and a finished creature sleeps.

- **Freeze** stops it in its new pose, for better or worse. A thing that was interrupted then starts its
  swing from the beginning. If all are frozen, the round ends as any other does.
- **Put back**, Backspace or Escape returns it to the pose that it had, and records nothing. A thing that
  was interrupted swings on from where it was. Choosing another thing puts the first back, and Start
  over or another game drops the redo.
- **A gain**, such as "+15 early", is how much the score would rise if that thing alone were in place.
  Gains above zero show when a game with an outline is finished and Hints is on. Early or late goes by
  the shorter way around the swing, and just half a turn is late. The first of the largest stands out.

## Naming

A name is any text of up to 20 characters, without spaces at its ends. A character is what a reader
would count as one, so a letter with its marks is one, and so is a flag. The field holds 20, spaces
included, and leaves out whatever part of a key or a paste doesn't fit. An input method may hold more
until it has finished a word. A blank field brings back the made-up name, and so does typing that name.
The monster then has the link that it had at first.

- A name is saved at each key. The monster keeps its place in Your monsters, and two may share a name.
- A monster is its seed and its moments. So one that a redo has changed is new, and has a made-up name.
- A link keeps the name that it was sent with, also in the inventor's browser, and opening it renames
  nothing. A game that began with Try it myself follows a later change of name, unless that very link
  was open already.
- A monster that's been removed keeps the last name that it had in Your monsters, whichever tab named it
  or removed it. It can still be named and sent while it's on the wall or its dialog is open. That
  doesn't put it back in Your monsters, so only its link outlasts a reload.

## The rules that it keeps

The proofs cover the rules in site/src/rules, and don't rule out a panic. Three gaps apply throughout:

- How a thing moves is only tested. The proofs start from the corners of a thing in a given pose, so
  they would pass one that never moved.
- What the page hands to the rules, and what it draws from their answers, is only tested.
- Saving is only tested. The proofs about best scores, monsters and names are about the lists, and not
  about the browser keeping them. If storage is full the page says so, and what's new is gone after a
  reload. A damaged list shows as empty, with no warning.

**Shadows follow the true positions of the lamp and the things.** Each thing is made of convex solids
in three dimensions. One pose gives both its shadow, cast from the lamp, and its picture, cast from
the eye.

- Proved: a corner is rounded to the nearest tenth of a millimeter, and its shadow is on the line from
  the lamp through that point, to a tenth of a millimeter. Moving the point out from the wall never
  pulls its shadow in toward the middle. A solid's shadow is exactly the smallest convex shape around
  its corners' shadows, and likewise for its picture.
- Only tested: that a thing turns steadily, swings twice in each turn, and never stretches. That the
  mobile on the page casts the shadow on the page is tested from the paths that are drawn, all through
  one sloppy game, on a wide screen and an upright one. Each creature's pace is tested at four frame
  rates.

**Nothing reaches the lamp or the wall.**

- Only tested: each of the million seeds that a link can hold is checked against a formula for how
  far its things can swing, which has to leave 50 mm to the wall and 150 to the lamp. That formula is
  tested against real poses at sampled moments. The six creatures are tested at sampled moments.
- Checked on every call: casting a point that has reached the lamp panics.

**Overlapping shadow counts once, and shadow outside the outline costs points.**

- Proved: in any game, a square is dark just when its middle is in the shadow of some frozen thing, in
  the pose for the moment when it was stopped. A thing that's being redone isn't frozen. The figures
  count each such square once, as filled if it's in the outline and as spilled if it isn't. Filling
  and spilling are worth what's said above, and any spill costs at least a point, unless the score is
  0 already. Filling more or spilling less never lowers the score, and only an exact fit gets 100.
- Only tested: the stars, and that the figures on the page match the areas that it draws. That the
  outline shows and spill is red, until the end, is tested in screenshots by test/colors.py. That
  no shadow leaves the picture is tested at sampled moments, for the creatures and for random mobiles.

**Each outline is built from poses that those same things pass through.**

- Proved: the outline is the shadow of one pose from each thing's own swing, and freezing them all
  there fills it with no spill. No step of the animation jumps over that pose.
- Only tested: that each creature can score 100, and that a player who watches the page can do so for
  the dragon and for one link.

**Every eye is on the player's own shadow, and no drawing changes a score.** Each of the child's
drawings is pinned to a point of one thing. It follows that point's shadow, shrinks with it, and faces
the way that the thing does. Speed lines and bubbles stay put. An invention's or a dare's eyes keep
their size, on each side of the shadow of its body's knot.

- Only tested: that the middle of each creature's eye is on its thing's shadow, at all 9,000 moments of
  the swing. For inventions and dares, that's tested at sampled seeds and moments. Where the page
  puts each drawing is tested in a perfect game, and with its thing early and late. The score's proofs
  above count only the things' shadows.

**A link opens as the monster that was sent, and a damaged new one never opens as another.** A code
such as `1598x42.0.8999.1200.3000.4500.77.6000` has a seal, a seed and seven moments. The seal is the
sum of the bytes after the x. If the inventor gave a name, the code ends in an n and that name's UTF-8
in hex, as `1257x12.1.2.3.4.5.6.7n426f62` does for Bob. Old codes, such as
`42-0-8999-1200-3000-4500-77-6000`, still open. They have no seal, so **one that loses its last digits
or has a digit changed can open as another monster.**

- Proved: a seed, seven moments and any name that are written as a code read back the same, and so does
  an old code. A new code that's cut short anywhere, or has one byte changed, is refused. The outline
  has that seed's things in their poses at those moments, and the moments don't change how they move.
- Only tested: that a link has the seed and the moments that its inventor played, putting the code in an
  address and taking it out, and the child's warning. So is refusing a change to a character of several
  bytes. That an old link means what it did in the first release is tested against the recorded names
  and outlines of 101 links.
- Not caught: two changes that cancel out, as when two digits are swapped.

**A friend sees the name exactly as the inventor gave it, and only ever as plain text.**

- Proved: a monster that's given a name goes by that very text, and one that's given none goes by its
  made-up name. Its code reads back with the same name, as above.
- Only tested: getting the name from the field, with its limit and its trimming, and showing it. That's
  tried with markup, runs of spaces, emoji and several scripts, and with Chromium's input method by
  test/composing.py. So is refusing a link, made by hand, whose name is too long or has a line break.

**Naming a monster changes nothing but that monster's name, and the name outlasts a reload.**

- Proved: renaming gives the name to the kept monster that has that seed and those moments. No monster
  comes, goes, moves in the list or changes its shape, and no other's name changes. Keeping a monster
  that's there already changes nothing, so it isn't listed twice and keeps its name.
- Only tested: that the page renames the monster whose dialog is open, and leaves the game and the best
  scores alone. So is that the name outlasts each way of leaving the dialog, a reload and a second tab.

**A monster never goes back to an earlier name by itself.**

- Proved: when a tab takes names from a list, each of its monsters that's in the list gets its name from
  there, and one that isn't keeps the name that it had.
- Only tested: that a tab takes them at every change. Two tabs name and remove at random, and
  test/sleeping.py tries a tab that's asleep meanwhile.

**One press freezes one thing, and a double tap does one thing.**

- Proved: a round starts with nothing frozen. Freezing stops the swinging thing in its present pose
  and leaves the others alone. Unfreezing lets the last frozen thing in the row go on from where it was
  stopped, so it doesn't undo a redo of an earlier one.
- Proved: the page asks the pauses before it freezes, unfreezes, redoes, puts back, starts a game or
  removes a monster. A pause that has begun refuses what the table under Pauses says, apart from the
  three cases below. Once they're all over, they refuse nothing.
- Only tested: a finger on the same spot, the button that takes the place of Freeze, and Unfreeze by a
  key. So is that the page begins each pause, and knows when each press was made, and that a held key is
  ignored. test/late_presses.py sends presses that reach the page late, and slow/double_taps.py slows
  the processor.

**Redoing one thing never moves another, and putting it back leaves everything as it was.**

- Proved: choosing a thing, letting it swing and putting it back change no frozen thing's moment, and
  those moments are all that the score goes by. Freezing it changes just its own. After Put back the
  interrupted thing goes on from where it was, and after Freeze it starts from the beginning.
- Only tested: the row of things and the keys, the half pace, and the two seconds of run-up. The page is
  compared with a plain model through 240 random steps.

**A gain is exactly what the player gets by freezing that thing in place, and a redo passes that pose.**

- Proved: a gain is the score with that one thing in place, less the score now. A thing has one just
  when that's above zero. Early, late and which one stands out are as Redoing says. No step of a redo
  jumps over the thing's place, however long the step is.
- Only tested: when the page shows the gains, their words, and what a screen reader is given. That the
  pose gets a frame of its own is tested down to one frame a second.

**A best score isn't lost, and a monster is lost only when the player removes that very one.**

- Proved: recording a try never lowers a best score, and nor does merging the bests with their backup,
  where each score keeps its own shadow. Keeping a monster adds it if it's new, and loses no other.
  Removing one takes just the monster with that seed and those moments, and the rest keep their order.
  The page removes one only after the player has answered yes to a question. It records a try or keeps a
  monster only as part of a freeze.
- Only tested: that the page records and keeps at the end of a round, and never on Put back, Start over
  or Touch up. So is that it records the whole shadow that was frozen, that Touch up opens that shadow,
  and that it removes the monster that it asked about. Best scores and monsters are tested through a
  reload and with a second tab. test/crashes.py kills the browser a second after a game, and finds the
  new best, its shadow and the bests that an earlier release saved.

**The outline, the child's line, the score, Freeze and Creatures are in view together.**

- Only tested: on each side of every size at which the layout changes, down to 320 by 320, and all
  through a game at 568 by 320. A short window leaves out the advice, and has the things in three rows
  beside the picture. Each thing, and Put back, is in view too, and at least 44 pixels each way.
  In a small window a line with a long name is in smaller type, which is tested with 20 Ws and 20 emoji.
  That's all with text of 16 pixels.

**With text of up to 24 pixels, no words or buttons are cut off at the sides or overlap.**

- Only tested: test/large_text.py measures the game and each dialog, in windows from 320 by 320 up. The
  link is longer than its field at any size, and so is a very wide name.

## Liberties

These are settled.

- A half-made game isn't kept, since a round is short.
- Threads and wires cast faint shadows that cost no points.
- Things swing more slowly than real ones, and may pass through each other. The swinging one is always
  drawn in front.
- On an upright screen the room is seen from above, so the mobile is under the creature.
- The eyes and the flame at the end are the child's drawings, and aren't shadow.

## The code

site/src/rules has the geometry, the scoring and the creatures, with no vars or views. game.stet,
presses.stet and saved.stet hold the state, and site/src/views draws it. The lemmas about convex shapes
are in site/src/rules/proofs.

A link holds a seed and seven moments, so changing the things' shapes, how they swing or how random
mobiles are hung would change the monsters that were already sent or saved. The recorded figures in
invention.tests and share.tests then fail. Don't record new ones: give new links a format of their own.

The page uses Stet's look, icons and dialog. It leaves widgets/shortcuts, since there are just three
keys, and Space has to depend on what has the focus. It leaves tooltips, since the buttons show their
names on all but a narrow screen, and a finger couldn't see a gain in one. It leaves widgets/list_keys,
since the things are at most nine plain buttons, which Tab reaches.
