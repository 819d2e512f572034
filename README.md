# A Monster Made of Spoons

A child wants a dragon on the bedroom wall, and has only spoons, socks and a comb. Each thing swings
toward the lamp on a thread, turning as it goes. Freeze it when its shadow fits the outline, and the
next one starts. At the end the creature wakes up beside the mobile that casts it.

- **Freeze** with Space, the button, or a tap on the picture. **Unfreeze** or Backspace takes it back.
- **Creatures** has six to make, and keeps your best shadow of each in this browser.
- **Invent your own monster**, also under Creatures, has no outline. What you make becomes the
  outline in a link that you can send to a friend. Each one that you finish is kept in this browser,
  under **Your monsters**.
- **Hints** marks where the swinging thing belongs. Turn it off for a harder game.

It's written in Stet, whose pages are experimental, and it has been tried only in Chromium.

    stet run --watch       # serves the page, and needs Node 22.15 or later
    stet test --scripts    # needs Chromium and Python 3
    stet prove

## Questions for the owner

The spec doesn't settle these, so each is as it was first built.

- **Should a half-made game be kept?** A reload loses it, and so does choosing any creature, even the
  same one, without asking. It could be saved at each press.
- **Should a link that's cut short be refused?** One that loses its last digit or two opens as a
  different monster. New links could end with a checksum, and old ones would still have to open.
- **Should threads cost points?** Their faint shadows fall outside the outline for free. They could
  be scored as part of each thing, or not drawn.
- **May things pass through each other?** They do, and can be frozen that way. Collisions would make
  some outlines impossible to reach.
- **Is "beside" met on an upright screen?** The mobile is under the creature there. Side by side,
  the creature would be about a third smaller.
- **Is the first star too easy?** Pressing on the right steady beat, without looking, scores from 55
  to 71 and wakes any creature. The star could come later than 50.
- **Should a monster be removable?** Every finished one is kept, even if it's then unfrozen.

## Scoring

Each 1% of the outline that's filled earns a point, rounded down. The same area outside costs half a
point, rounded up, and shows red until the end. A score never goes below 0. Stars come at 50, 75 and
90, and a creature needs one to wake. Area is counted in square centimeters of wall, each of which is
dark if its middle is.

## The rules that it keeps

The proofs are about calls that return. They don't rule out a panic. They cover site/src/rules, from
the corners of a posed thing to the score. Working out a pose takes sines and cosines, so that's only
tested, and the proofs would pass a thing that never moved. All that the page passes to the rules or
draws from them is only tested too.

**Shadows follow the true positions of the lamp and the things.** Each thing is made of convex solids
in three dimensions. One pose gives both its shadow, cast from the lamp, and its picture, cast from
the eye.

- Proved: a corner is rounded to the nearest tenth of a millimeter, and its shadow is on the line from
  the lamp through that point, to a tenth of a millimeter. Moving the point out from the wall never
  pulls its shadow in toward the middle. A solid's shadow is exactly the smallest convex shape around
  its corners' shadows, and likewise for its picture.
- Only tested: that a thing turns steadily, swings twice in each turn, and never stretches. That the
  mobile on the page casts the shadow on the page is tested from the paths that are drawn, all through
  one sloppy game, on a wide screen and an upright one. Each creature's pace is tested at four frame
  rates.

**Nothing reaches the lamp or the wall.**

- Only tested: each of the million seeds that a link can hold is checked against a formula for how
  far its things can swing, which has to leave 50 mm to the wall and 150 to the lamp. That formula is
  tested against real poses at sampled moments. The six creatures are tested at sampled moments.
- Checked on every call: casting a point that has reached the lamp panics.

**Overlapping shadow counts once, and shadow outside the outline costs points.**

- Proved: in any game, a square is dark just when its middle is in the shadow of some frozen thing, in
  the pose for the moment when it was stopped. The figures count each such square once, as filled if
  it's in the outline and as spilled if it isn't. Filling and spilling are worth what's said above,
  and any spill costs at least a point, unless the score is 0 already. Filling more or spilling less
  never lowers the score, and only an exact fit gets 100.
- Only tested: the stars, and that the figures on the page match the areas that it draws. That the
  outline shows and spill is red, until the end, is tested in screenshots by test/colors.py. That
  no shadow leaves the picture is tested at sampled moments, for the creatures and for random mobiles.

**Each outline is built from poses that those same things pass through.**

- Proved: the outline is the shadow of one pose from each thing's own swing, and freezing them all
  there fills it with no spill. No step of the animation jumps over that pose.
- Only tested: that each creature can score 100, and that a player who watches the page can do so for
  the dragon and for one link.

**A link opens as the monster that was sent.**

- Proved: a seed and seven moments that are written as a code read back the same. The outline has that
  seed's things in their poses at those moments, and they move just as they did for the inventor.
- Only tested: putting the code in an address and taking it out. That a link means what it did in the
  first release is tested against the recorded names and outlines of 101 links.

**One press freezes one thing.**

- Proved: a round starts with nothing frozen. Freezing stops the swinging thing in its present pose
  and leaves the others alone, and unfreezing lets it go on from there.
- Only tested: the keys, the pointer and touch. A press within a quarter of a second of the last
  freeze is ignored, and so is a held key. So is a press within half a second of starting a round or
  closing a dialog, which may be the rest of a double click.

**A finished monster or a best score isn't lost.**

- Proved: recording a try never lowers a best score. Keeping a monster adds it if it's new, and loses
  no other.
- Only tested: that the page does both at the end of a round, and that they outlast a reload and a
  second tab.

## Liberties

Threads and wires cast faint shadows that aren't scored. Things swing more slowly than real ones, and
pass through each other. The swinging one is always drawn in front. The eyes and the flame at the end
are the child's drawings, and aren't shadow. On an upright screen the room is seen from above, so the
mobile is under the creature.

## The code

site/src/rules has the geometry, the scoring and the creatures, with no vars or views. game.stet and
saved.stet hold the state, and site/src/views draws it. The lemmas about convex shapes are in
site/src/rules/proofs.

A link holds a seed and seven moments, so changing the things' shapes, how they swing or how random
mobiles are hung would change the monsters that were already sent or saved. The recorded figures in
invention.tests and share.tests then fail. Don't record new ones: give new links a format of their own.

The page uses Stet's look, icons and dialog. It leaves widgets/shortcuts, since there are just two
keys, and Space has to depend on what has the focus. It leaves tooltips, since the buttons show their
names on all but a narrow screen.
