import test_tabs { BrowserTab, css, wait }
import ./helpers {
  freeze_after, frozen_count, neck_album, open_phone, path_of, thing_at, touch_up_dragon,
}
import ./monster_helpers { open_with_monsters }

with test_tabs

const tap_length = 80ms

// Taps beside the dialog, just where the target is. The finger is up for `gap`, and taps again.
fn tap_through(tab: BrowserTab, target: Str, gap: Duration) {
  (frame, box) = (tab.bounding_box(css("dialog")), tab.bounding_box(target))
  (x, y) = (box.x + box.width / 2.0, box.y + box.height / 2.0)
  tab.finger_down(css("dialog"), x - frame.x, y - frame.y)
  wait(tap_length)
  tab.finger_up()
  wait(gap)
  tab.finger_down(target, box.width / 2.0, box.height / 2.0)
  wait(tap_length)
  tab.finger_up()
}

test "a slow double tap that closes Creatures leaves the game alone, and a later tap counts" {
  set_time_limit(120s)
  (width, height, target, gap, left) = each(
    (390, 800, css(".buttons > :last-child"), 450ms, 0),
    (390, 800, css(".buttons > :first-child"), 480ms, 6),
    (932, 430, thing_at(2), 480ms, 6),
  )
  tab = open_phone(width, height)
  freeze_after(tab, 300ms, count: 7)
  shadow = path_of(tab, ".frozen-shadow")
  for pause in [gap, 800ms] {
    expect frozen_count(tab) == 7 and path_of(tab, ".frozen-shadow") == shadow
    wait(1s)
    tab.tap("Creatures")
    wait(1s)
    tap_through(tab, target, pause)
    expect tab.count(css("dialog")) == 0
  }

  expect frozen_count(tab) == left and tab.is_visible("Redoing: comb") == (width == 932)
}

type WayOut = close | escape | outside | close_share | back | touch_up

// The dragon is finished, or with `is_redoing` its neck is swinging again.
fn close_dialog_over_game(way: WayOut, is_redoing: Bool) -> BrowserTab {
  tab = open_touched_up()
  if is_redoing { tab.click(thing_at(1)) }
  tab.click("Creatures")
  if way is :close_share | :back { tab.click(css(".monster:first-child .tile")) }
  if way == :back { tab.click("Name") }
  wait(1s)
  match way {
    :close | :close_share => tab.click("Close")
    :escape => tab.press("escape")
    // This is all that a page hears of a phone's Back.
    :back => tab.fire_event(css("dialog"), "cancel")
    :touch_up => tab.click("Touch up the dragon")
    :outside => {
      // This moves the test to Chromium, which knows what lies around a dialog.
      _ = tab.bounding_box(css("dialog"))
      tab.point_at(css("dialog"), -20.0, 100.0)
      tab.pointer_down()
      tab.pointer_up()
    }
  }

  tab
}

fn open_touched_up() -> BrowserTab {
  tab = open_with_monsters([12, 11])
  tab.store(:local, "album", neck_album)
  touch_up_dragon(tab)
  wait(2s)
  tab
}

fn game_shown(tab: BrowserTab) -> List<Text> {
  tab.texts(css(".words p, .caption, .score")) + [path_of(tab, ".frozen-shadow")]
}

// This finds the buttons on the page, so it covers any that are added later.
test "for half a second after a dialog closes, no click on the game changes it" {
  set_time_limit(120s)
  (way, is_redoing) = (each(WayOut.all), each(false, true))
  tab = close_dialog_over_game(way, is_redoing)
  expect tab.count(css("dialog")) == 0
  before = game_shown(tab)
  wait(400ms)
  tab.click(css(".stage"))
  for row in [".buttons > button", ".tray li"] {
    for place in 1..=tab.count(css(row)) {
      target = css("{row}:nth-child({place}){if row == ".tray li" { " button" } else { "" }}")
      if tab.is_enabled(target) { tab.click(target) }
      expect game_shown(tab) == before
    }
  }
}

test "a click counts once that half second is over, and a key needn't wait" {
  set_time_limit(120s)
  (target, is_redoing) = each(
    ("Unfreeze", false),
    ("Start over", false),
    ("Next: Snail", false),
    ("Redo the comb", false),
    ("Put back", true),
  )
  tab = close_dialog_over_game(:close, is_redoing)
  before = game_shown(tab)
  if each(true, false) {
    wait(500ms)
    tab.click(target)
  } else {
    tab.press_in(target, "enter")
  }

  expect game_shown(tab) != before
}

test "a click that begins in that half second is ignored, however long it's held" {
  tab = close_dialog_over_game(:close, false)
  wait(490ms)
  tab.hover("Start over")
  tab.pointer_down()
  wait(1s)
  tab.pointer_up()
  expect frozen_count(tab) == 8
}

test "for half a second after the question closes, no click on Creatures starts another game" {
  set_time_limit(120s)
  target =
    each(css(".tile strong", text: "Snail"), "Touch up the dragon", "Invent your own monster")
  tab = open_touched_up()
  tab.press("backspace")
  tab.click("Creatures")
  tab.click(css(".monster:first-child .remove"))
  wait(1s)
  answer = each("Keep it", "Remove it", "escape")
  if answer == "escape" { tab.press(answer) } else { tab.click(answer) }
  wait(490ms)
  tab.hover(target)
  tab.pointer_down()
  wait(10ms)
  tab.pointer_up()
  expect frozen_count(tab) == 7 and tab.count(css("dialog")) == 1
  tab.click(target)
  expect frozen_count(tab) != 7 and tab.count(css("dialog")) == 0
}

test "a slow double tap on a monster doesn't try it, where Try it myself takes its place" {
  set_time_limit(120s)
  tab = open_touched_up()
  tab.resize(568, 320)
  tile = css(".monster:last-child .tile")
  tab.click("Creatures")
  tab.click(tile)
  wait(1s)
  offer = tab.bounding_box("Try it myself")
  tab.press("escape")
  tab.click("Creatures")
  wait(1s)
  tab.scroll_by(css(".gallery"), 0.0, tab.bounding_box(tile).y - offer.y)
  wait(1s)
  frame = tab.bounding_box(css("dialog"))
  tab.finger_down(css("dialog"), offer.x + 10.0 - frame.x, offer.y + 10.0 - frame.y)
  wait(tap_length)
  tab.finger_up()
  for (pause, left) in [(450ms, 8), (800ms, 0)] {
    wait(pause)
    tab.finger_down("Try it myself", 10.0, 10.0)
    wait(tap_length)
    tab.finger_up()
    expect frozen_count(tab) == left
  }
}

test "a double tap on Unfreeze unfreezes one thing, and Backspace needn't wait" {
  tab = open_touched_up()
  for (pause, left) in [(240ms, 7), (10ms, 7), (0ms, 6)] {
    tab.click("Unfreeze")
    expect frozen_count(tab) == left
    wait(pause)
  }

  for _ in 0..2 { tab.press("backspace") }

  expect frozen_count(tab) == 4
}
