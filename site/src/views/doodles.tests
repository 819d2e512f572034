// These ask Chromium where the drawings are, and compare that with the shadow that the page draws.
import test_tabs { BoundingBox, BrowserTab, css }
import ../helpers { choose, figures, freeze_after, open_game, path_of, polygons }

type Shape = List<(F64, F64)>

fn start(creature: Creature) -> BrowserTab {
  tab = open_game()
  tab.set_reduced_motion(true)  // Otherwise the drawings blink and flicker.
  choose(tab, creature.title)
  tab
}

// The box around each match, in millimeters on the wall.
fn boxes(tab: BrowserTab, selector: Str) -> List<BoundingBox> {
  // The wallpaper is 20,000 across, and starts at -9,000.
  paper = tab.bounding_box(css("[fill='url(#wallpaper)']"))
  scale = 20_000.0 / paper.width
  tab.bounding_boxes(css(selector)).map(box => BoundingBox {
    x: (box.x - paper.x) * scale - 9_000.0,
    y: (box.y - paper.y) * scale - 9_000.0,
    width: box.width * scale,
    height: box.height * scale,
  })
}

fn middles(tab: BrowserTab, selector: Str) -> List<(F64, F64)> {
  boxes(tab, selector).map(box => (box.x + box.width / 2.0, box.y + box.height / 2.0))
}

// The shadow of each of one thing's solids.
fn shadow_of(tab: BrowserTab, creature: Creature, thing: Int) -> List<Shape> {
  counts = creature.swings().map(hung => hung.thing.solids().size)
  first = counts[..thing].sum()
  polygons(path_of(tab, ".frozen-shadow"))[first..first + counts[thing]]
}

// Which of a spoon's solids this is.
const bowl = 2

fn holds(shape: Shape, point: (F64, F64)) -> Bool {
  for i, (x1, y1) in shape {
    (x2, y2) = shape[(i + 1) % shape.size]
    if (x2 - x1) * (point.1 - y1) < (y2 - y1) * (point.0 - x1) { return false }
  }

  true
}

// How far the point is from the middle of the shape, where 1 is half of the shape's height.
fn distance(point: (F64, F64), shape: Shape) -> F64 {
  (across, down) = (shape.map(it => it.0).sorted(), shape.map(it => it.1).sorted())
  last = shape.size - 1
  (x, y) = ((across[0] + across[last]) / 2.0, (down[0] + down[last]) / 2.0)
  (point.0 - x).hypot(point.1 - y) / (y - down[0])
}

const spiral = ".crayon[stroke='#ffb45a']"

test "a sloppy snail has its eyes on the teaspoons, and its spiral on the ladle" with test_tabs {
  set_time_limit(120s)
  tab = start(:snail)
  freeze_after(tab, 4400ms, count: 4)
  freeze_after(tab, 1s, count: 2)
  expect figures(tab) == ["+65", "−6", "59"] and tab.count(css(".won")) == 1
  [left, right] = middles(tab, ".eye") else panic("a snail has two eyes")
  expect holds(shadow_of(tab, :snail, 4)[bowl], left)
  expect holds(shadow_of(tab, :snail, 5)[bowl], right)
  expect distance(middles(tab, spiral)[0], shadow_of(tab, :snail, 0)[bowl]) < 0.1
}
