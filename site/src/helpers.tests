// Ways for the page tests to play and to read the picture.
import test_tabs { BoundingBox, BrowserTab, becomes_true, css, open_blank_tab, wait }
import ./rules/creature { Creature }
import ./rules/swing { Swing }
import ./views/paths

// Sound would move a test to a real browser, which is much slower.
const silence: Text = `{"has_sound":false}`

pub fn open_game(address: Str = "/", browser: Str = "tab") -> BrowserTab {
  tab = open_blank_tab(browser: browser)
  tab.set_frame_rate(5)
  tab.store(:local, "settings", silence)
  tab.visit(address)
  tab
}

pub fn open_phone(width: Int, height: Int, has_sound: Bool = false) -> BrowserTab {
  tab = open_blank_tab()
  tab.add_touch_screen()
  tab.set_frame_rate(5)
  tab.resize(width, height)
  if not has_sound { tab.store(:local, "settings", silence) }
  tab.visit("/")
  tab
}

pub fn choose(tab: BrowserTab, title: Str) {
  tab.click("Creatures")
  tab.click(css(".tile strong", text: title))
}

pub fn touch_up_dragon(tab: BrowserTab) {
  tab.click("Creatures")
  tab.click("Touch up the dragon")
}

// The child says this line.
pub fn says(tab: BrowserTab, line: Str) -> Bool { tab.texts(css(".speech")) == ["“{line}”"] }

pub fn path_of(tab: BrowserTab, selector: Str) -> Text {
  tab.attribute(css(selector), "d") else panic("{selector} has no path")
}

// The corners of each shape in a path.
pub fn polygons(path: Str) -> List<List<(F64, F64)>> { path.split('M').list()[1..].map(corners_of) }

fn corners_of(polygon: Str) -> List<(F64, F64)> {
  polygon.replace("Z", "").split(' ').list().filter_map(pair => {
    (x, y) = pair.cut(',')
    some((try x.to_float(), try (try y).to_float()))
  })
}

pub fn frozen_count(tab: BrowserTab) -> Int { tab.count(css(".tray .frozen")) }

// The points for filling, the points lost by spilling, and the score.
pub fn figures(tab: BrowserTab) -> List<Text> { tab.texts(css(".earned, .lost, .score")) }

// Plays as a perfect player would, by watching for each shadow to match the outline.
pub fn freeze_in_place(tab: BrowserTab, count: Int) {
  outline = path_of(tab, ".outline .area")
  for _ in 0..count {
    wait(300ms)
    expect becomes_true(13s, () => outline.contains(path_of(tab, ".swinging-shadow")))
    tab.click("Freeze")
  }
}

pub fn freeze_after(tab: BrowserTab, delay: Duration, count: Int = 1) {
  for _ in 0..count {
    wait(delay)
    tab.click("Freeze")
  }
}

pub const neck_game: List<Int> = [3900, 720, 4200, 3200, 2200, 3500, 2500, 3800]

// The neck game, as every release has saved it.
pub const neck_album: Text =
  `{"best":{"dragon":{"points":85,"frozen":[3900,720,4200,3200,2200,3500,2500,3800]}}}`

pub fn dragon() -> List<Swing> { Creature.dragon.swings() }

// The shadow of the first few things, each at its own moment.
pub fn shadow_of(swings: [Swing], ticks: [Int]) -> Text {
  paths.of_shadows(List.filled_by(ticks.size, i => swings[i].pose_at(ticks[i])))
}

pub fn is_swinging_at(tab: BrowserTab, hung: Swing, tick: Int) -> Bool {
  path_of(tab, ".swinging-shadow") == shadow_of([hung], [tick])
}

// The moment has to be one on which a frame falls.
pub fn freeze_at(tab: BrowserTab, hung: Swing, tick: Int) {
  wanted = shadow_of([hung], [tick])
  expect becomes_true(13s, () => path_of(tab, ".swinging-shadow") == wanted)
  tab.click("Freeze")
}

pub fn freeze_each_at(tab: BrowserTab, swings: [Swing], ticks: [Int]) {
  for i, tick in ticks { freeze_at(tab, swings[i], tick) }
}

pub fn play_dragon(ticks: [Int]) -> BrowserTab {
  tab = open_game()
  freeze_each_at(tab, dragon(), ticks)
  tab
}

// The button for a thing in the row, counting from 0.
pub fn thing_at(index: Int) -> Text { css(".tray li:nth-child({index + 1}) button") }

// The gains that show, each after its thing's index. The one that stands out has a star.
pub fn gains_shown(tab: BrowserTab) -> List<Text> {
  var found = List<Text>()
  for index in 0..tab.count(css(".tray li")) {
    item = ".tray li:nth-child({index + 1})"
    star = "*".repeat(tab.count(css("{item} .largest")))
    for text in tab.texts(css("{item} .gain")) { found.push("{index}: {text}{star}") }
  }

  found
}

// All that the player needs is inside a window of this size.
pub fn expect_in_view(tab: BrowserTab, width: Int, height: Int) {
  for target in [
    css(".outline .area"), css("#main-button"), "Creatures", css(".speech"), css(".scoreboard"),
  ] {
    expect tab.is_visible(target)
    box = tab.bounding_box(target)
    expect box.x >= 0.0 and box.x + box.width <= F64(width)
    expect box.y >= 0.0 and box.y + box.height <= F64(height)
  }
}

pub fn is_inside(inner: BoundingBox, outer: BoundingBox) -> Bool {
  outer.x <= inner.x <= outer.x + outer.width - inner.width
    and outer.y <= inner.y <= outer.y + outer.height - inner.height
}

// Each of these is a fingertip across, is in the window, and covers nothing else.
pub fn expect_in_reach(tab: BrowserTab, targets: Str, width: Int, height: Int) {
  others = tab.bounding_boxes(css("header, .stage, .words p, .scoreboard > *, #main-button"))
  boxes = tab.bounding_boxes(css(targets))
  expect not boxes.is_empty()
  for box in boxes {
    expect box.width >= 44.0 and box.height >= 44.0
    expect is_inside(box, BoundingBox { x: 0.0, y: 0.0, width: F64(width), height: F64(height) })
    expect not others.any(other => other.overlaps(box))
  }
}
