// The page tests here ask Chromium where the drawings are, and compare that with the drawn shadow.
import test_tabs { BoundingBox, BrowserTab, css, wait }
import ../helpers { choose, figures, freeze_after, freeze_in_place, open_game, path_of, polygons }
import ../rules/invention { Seed }
import ../rules/swing { Pose, Tick, ticks_per_turn }
import ../rules/thing { Thing }

type Shape = List<(F64, F64)>

fn start(creature: Creature) -> BrowserTab {
  tab = open_game()
  tab.set_reduced_motion(true)  // Otherwise the drawings blink and flicker.
  tab.resize(640, 400)          // A small picture is quicker to paint.
  choose(tab, creature.title)
  tab
}

// The box around each match, in millimeters on the wall.
fn boxes(tab: BrowserTab, selector: Str) -> List<BoundingBox> {
  // The wallpaper is 20,000 across, and starts at -9,000.
  paper = tab.bounding_box(css("[fill='url(#wallpaper)']"))
  scale = 20_000.0 / paper.width
  tab.bounding_boxes(css(selector)).map(box => BoundingBox {
    x: (box.x - paper.x) * scale - 9_000.0,
    y: (box.y - paper.y) * scale - 9_000.0,
    width: box.width * scale,
    height: box.height * scale,
  })
}

fn middles(tab: BrowserTab, selector: Str) -> List<(F64, F64)> {
  boxes(tab, selector).map(box => (box.x + box.width / 2.0, box.y + box.height / 2.0))
}

// The shadow of each of one thing's solids.
fn shadow_of(tab: BrowserTab, creature: Creature, index: Int) -> List<Shape> {
  counts = creature.swings().map(hung => hung.thing.solids().size)
  first = counts[..index].sum()
  polygons(path_of(tab, ".frozen-shadow"))[first..first + counts[index]]
}

// Which of a spoon's solids, and of a sock's, these are.
const bowl = 2
const toe = 1

fn holds(shape: Shape, point: (F64, F64)) -> Bool {
  for i, (x1, y1) in shape {
    (x2, y2) = shape[(i + 1) % shape.size]
    if (x2 - x1) * (point.1 - y1) < (y2 - y1) * (point.0 - x1) { return false }
  }

  true
}

// How far the point is from the middle of the shape, where 1 is as far as its farthest corner.
fn distance(point: (F64, F64), shape: Shape) -> F64 {
  (across, down) = (shape.map(it => it.0).sorted(), shape.map(it => it.1).sorted())
  last = shape.size - 1
  (x, y) = ((across[0] + across[last]) / 2.0, (down[0] + down[last]) / 2.0)
  (point.0 - x).hypot(point.1 - y) / shape.map(it => (it.0 - x).hypot(it.1 - y)).sorted()[last]
}

const spiral = ".crayon[stroke='#ffb45a']"

test "a sloppy snail has its eyes on the teaspoons, and its spiral on the ladle" with test_tabs {
  set_time_limit(120s)
  tab = start(:snail)
  freeze_after(tab, 4400ms, count: 4)
  freeze_after(tab, 1s, count: 2)
  expect figures(tab) == ["+65", "−6", "59"] and tab.count(css(".won")) == 1
  [left, right] = middles(tab, ".eye") else panic("a snail has two eyes")
  expect holds(shadow_of(tab, :snail, 4)[bowl], left)
  expect holds(shadow_of(tab, :snail, 5)[bowl], right)
  expect distance(middles(tab, spiral)[0], shadow_of(tab, :snail, 0)[bowl]) < 0.1
}

// Freezes every thing in place, except that `stray` is frozen after `delay`.
fn play(creature: Creature, stray: Int? = none, delay: Duration = 0s) -> BrowserTab {
  tab = start(creature)
  for i, hung in creature.swings() {
    if i == stray {
      freeze_after(tab, delay)
    } else {
      // Watching is slow in Chromium, so skip to just before the mark.
      wait(Duration.from_ms((F64(hung.mark) / creature.pace).to_int_clamped()) - 600ms)
      freeze_in_place(tab, 1)
    }
  }

  tab
}

test "a dragon whose neck is early has its eye there, and its flame at the snout" with test_tabs {
  set_time_limit(120s)
  tab = play(:dragon, stray: 1, delay: 1s)
  sock = shadow_of(tab, :dragon, 1)
  (eye, flame) = (middles(tab, ".eye")[0], boxes(tab, ".flame")[0])
  expect sock.any(shape => holds(shape, eye))

  // The flame starts 41% of the way down its box. In a perfect game, this distance is 1.55.
  expect distance((flame.x, flame.y + 0.41 * flame.height), sock[toe]) < 1.65
}

// At these the thing is small and nearly edge on, and then large and facing the other way.
fn bad_delays(creature: Creature, index: Int) -> List<Duration> {
  mark = creature.swings()[index].mark
  [-1_900, 4_800].map(late => Duration.from_ms((F64(mark + late) / creature.pace).to_int_clamped()))
}

test "each eye is on its own thing's shadow, wherever that's frozen" with test_tabs {
  set_time_limit(120s)
  (creature, eye, index) = each(
    (Creature.dragon, 0, 1),
    (Creature.snail, 0, 4),
    (Creature.snail, 1, 5),
    (Creature.rabbit, 0, 2),
    (Creature.roadrunner, 0, 2),
    (Creature.anglerfish, 0, 2),
    (Creature.dinosaur, 0, 1),
  )
  tab = play(creature, stray: index, delay: each(bad_delays(creature, index)))
  middle = middles(tab, ".eye")[eye]
  expect shadow_of(tab, creature, index).any(shape => holds(shape, middle))
}

// Each limit is a little over that drawing's distance in a perfect game.
test "each other drawing keeps by its own part of its thing, wherever that's frozen"
    with test_tabs {
  set_time_limit(120s)
  (creature, drawing, index, solid, limit) = each(
    (Creature.dragon, ".flame", 1, toe, 4.0),
    (Creature.snail, spiral, 0, bowl, 0.1),
    (Creature.snail, ".crayon[stroke='#ff8fab']", 1, toe, 0.8),
    (Creature.rabbit, ".crayon", 2, bowl, 1.6),
    (Creature.anglerfish, ".crayon[stroke='#fffbe0']", 6, bowl, 0.4),
    (Creature.dinosaur, ".crayon", 1, toe, 2.4),
  )
  tab = play(creature, stray: index, delay: each(bad_delays(creature, index)))
  expect distance(middles(tab, drawing)[0], shadow_of(tab, creature, index)[solid]) < limit
}

test "a dragon whose neck has turned around breathes fire the other way" with test_tabs {
  set_time_limit(120s)
  tab = play(:dragon, stray: 1, delay: bad_delays(:dragon, 1)[1])
  flame = middles(tab, ".flame")[0]
  expect shadow_of(tab, :dragon, 1)[toe].all(corner => flame.0 < corner.0)
}

test "a dare's eyes are on its body, wherever that's frozen" with test_tabs {
  set_time_limit(120s)
  (seed, mark) = (each(0, 1, 42), each(1_650, 6_150))  // At these the body is edge on.
  tab = open_game("/?dare={seed}-{mark}-900-900-900-900-900-900")
  tab.set_reduced_motion(true)
  freeze_in_place(tab, 7)
  body = polygons(path_of(tab, ".frozen-shadow"))[..Thing.woolly_sock.solids().size]
  expect middles(tab, ".eye").count(middle => body.any(shape => holds(shape, middle))) == 2
}

// The left, top, width and height of each drawing, as they were in the first release.
table first_release(creature: Creature) -> Str {
  :dragon     => "1990 415 620 390, 1696 386 88 88"
  :snail      => "770 650 420 380, 1930 780 125 32.7, 1773 272 88 88, 2164 341 88 88"
  :rabbit     => "1895 620 235 190, 1746 596 88 88"
  :roadrunner => "190 1130 520 220, 1596 366 88 88"
  :anglerfish => "1890 10 500 450, 2099.5 700 185 200, 1636 606 88 88"
  :dinosaur   => "2230 300 230 450, 1716 216 88 88"
}

test "a perfect game has its drawings where they always were" with test_tabs {
  set_time_limit(120s)
  creature = each(Creature.all)
  tab = play(creature)
  drawn = boxes(tab, ".flame, .crayon, .eye")
    .map(box => [box.x, box.y, box.width, box.height].map(it => it.to_fixed(1)).join(" "))
  expect figures(tab)[2] == "100" and drawn.join(", ").replace(".0", "") == first_release(creature)
}

fn shapes_of(pose: Pose) -> List<Shape> {
  pose.shadow().map(patch => patch.corners.map(spot => (F64(spot.x) / 10.0, F64(spot.y) / 10.0)))
}

test "each creature's eyes are on their things' shadows at all 9,000 moments" {
  set_time_limit(120s)
  creature = each(Creature.all)
  (swings, eye) = (creature.swings(), each(eyes(creature)))
  for tick in 0..ticks_per_turn {
    frozen: List<Tick> = List.filled(swings.size, tick)
    place = eye.landing(swings, frozen).place
    expect shapes_of(swings[eye.index].pose_at(tick)).any(shape => holds(shape, (place.x, place.y)))
  }
}

// An invention's eyes are less than 54 mm from the shadow of its body's knot.
test "an invention's body has room for its eyes" (seed: Seed, first: Tick) {
  set_time_limit(120s)
  body = invention.mobile(seed)[0]
  for tick in first % 500..ticks_per_turn by 500 {
    pose = body.pose_at(tick)
    (shapes, knot) = (shapes_of(pose), light.cast(lamp, pose.knot.point()))
    for degrees in 0..360 by 15 {
      way = F64(degrees).to_radians()
      point = (F64(knot.x) / 10.0 + 54.0 * way.cos(), F64(knot.y) / 10.0 + 54.0 * way.sin())
      expect shapes.any(shape => holds(shape, point))
    }
  }
}
