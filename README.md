# A Monster Made of Spoons

A child wants a dragon on the bedroom wall, and has only spoons, socks and a comb. Each thing swings
toward the lamp on a thread, turning as it goes. Freeze it when its shadow fits the outline, and the
next one starts. At the end the creature wakes up beside the mobile that casts it.

- **Freeze** with Space, the button, or a tap on the picture. **Unfreeze** or Backspace takes it back.
- **Creatures** has six to make, and keeps your best shadow of each in this browser.
- **Invent your own monster**, also under Creatures, has no outline. What you make becomes the
  outline in a link that you can send to a friend.
- **Hints** marks where the swinging thing belongs. Turn it off for a harder game.

It's written in Stet, whose pages are experimental, and it has been tried only in Chromium.

    stet run --watch    # serves the page, and needs Node 22.15 or later
    stet test
    stet prove

## Scoring

Each 1% of the outline that's filled earns a point, rounded down. The same area outside costs half a
point, rounded up, and shows red until the end. A score never goes below 0. Stars come at 50, 75 and
90, and a creature needs one to wake. Area is counted in square centimeters of wall, each of which is
dark if its middle is.

## The rules that it keeps

The proofs are about calls that return. They don't rule out a panic.

**Shadows follow the true positions of the lamp and the things.** Each thing is a solid in three
dimensions. One pose gives both its shadow, cast from the lamp, and its picture, cast from the eye.

- Proved: a point's shadow is on the line from the lamp through that point, to a tenth of a
  millimeter. Moving the point out from the wall never pulls its shadow in toward the middle.
- Only tested: the swinging and turning, joining points into shapes, and that the page draws them.
  That nothing hits the wall or the lamp is tested at sampled moments, for the six creatures and six
  random mobiles.

**Overlapping shadow counts once, and shadow outside the outline costs points.**

- Proved: a square is dark just when some shadow covers it, and is counted once. Filling and spilling
  are worth what's said above, and any spill costs at least a point, unless the score is 0 already.
  Filling more or spilling less never lowers the score, and only an exact fit gets 100.
- Only tested: finding the squares under the frozen things' shadows, and that the figures on the page
  match the areas that it draws.

**Each outline is built from poses that those same things pass through.**

- Proved: the outline has one pose from each thing's own swing, and freezing them all there fills it
  with no spill. No step of the animation jumps over that pose.
- Only tested: that each creature can score 100, that a player who watches the page can do so for the
  dragon, and that a link's outline is the shadow that its inventor made.

**One press freezes one thing.**

- Proved: freezing stops the swinging thing at its present moment and leaves the others alone, and
  unfreezing lets it go on from there.
- Only tested: the keys, the pointer and touch. A press within a quarter of a second of the last
  freeze is ignored, and so is a held key.

It's also proved that recording a try never lowers a best score. Saving it is only tested.

## Liberties

Threads and wires cast faint shadows that aren't scored. Things swing more slowly than real ones, and
pass through each other. The swinging one is always drawn in front. The eyes and the flame at the end
are the child's drawings, and aren't shadow. On an upright screen the room is seen from above, so the
mobile is under the creature.

## The code

site/src/rules has the geometry, the scoring and the creatures, with no vars or views. game.stet and
saved.stet hold the state, and site/src/views draws it. A link holds a seed and seven moments, so
changing how random mobiles are hung changes the monsters in links that were already sent.

The page uses Stet's look, icons and dialog. It leaves widgets/shortcuts, since there are just two
keys, and Space has to depend on what has the focus. It leaves tooltips, since the buttons show their
names on all but a narrow screen.
