// The pauses, as the page keeps them. test/late_presses.py tries presses that reach it late.
import test_tabs { BoundingBox, BrowserTab, css, wait }
import ./helpers {
  dragon, freeze_after, frozen_count, neck_album, open_game, open_phone, path_of, play_dragon,
  shadow_of, thing_at, touch_up_dragon,
}
import ./monster_helpers { lists, open_gallery, open_with_monsters, remove_button }

with test_tabs

const tap_length = 80ms

fn open_touched_up() -> BrowserTab {
  tab = open_with_monsters([12, 11])
  tab.store(:local, "album", neck_album)
  touch_up_dragon(tab)
  wait(2s)
  tab
}

// Freezing.

test "Space, Enter, the wall and the button each freeze just one thing" {
  tab = open_game()
  tab.press("space")
  expect frozen_count(tab) == 1
  wait(1s)
  tab.click(css(".stage"))
  wait(1s)
  tab.press_in("Freeze", "enter")
  wait(1s)
  tab.double_click("Freeze")
  wait(1s)
  tab.right_click(css(".stage"))
  expect frozen_count(tab) == 4
}

test "a press counts when it begins, and holding it does no more" {
  tab = open_game()
  tab.hover("Freeze")
  tab.pointer_down()
  expect frozen_count(tab) == 1
  wait(1s)
  tab.pointer_up()
  wait(1s)
  tab.key_down("space")
  expect frozen_count(tab) == 2
  wait(1s)
  tab.key_repeat("space")
  tab.key_up("space")
  expect frozen_count(tab) == 2
}

test "a press is ignored for a quarter of a second after a freeze" {
  tab = open_game()
  tab.press("space")
  wait(240ms)
  tab.press("space")
  expect frozen_count(tab) == 1
  wait(20ms)
  tab.press("space")
  expect frozen_count(tab) == 2
}

test "one press too many doesn't skip the finished creature" {
  tab = open_game()
  freeze_after(tab, 500ms, count: 8)
  wait(500ms)
  tab.press("space")
  expect frozen_count(tab) == 8
  wait(2s)
  expect tab.is_focused("Next: Snail")
  tab.press("space")
  expect frozen_count(tab) == 0 and tab.is_visible("“Now a snail as big as a bus.”")
}

test "Next is disabled for 1.2 seconds after the last freeze, and again after Put back" {
  tab = open_game()
  freeze_after(tab, 400ms, count: 8)
  for is_put_back in [false, true] {
    if is_put_back {
      tab.click(thing_at(1))
      tab.click("Put back")
    }

    wait(1100ms)
    expect tab.is_disabled("Next: Snail")
    wait(200ms)
    expect tab.is_enabled("Next: Snail")
  }
}

// Starting a round, or choosing a thing.

test "a double click on Next doesn't freeze the next creature's first thing" {
  tab = open_game()
  freeze_after(tab, 400ms, count: 8)
  wait(2s)
  tab.double_click("Next: Snail")
  expect tab.is_visible("“Now a snail as big as a bus.”") and frozen_count(tab) == 0
}

// Presses twice at one point of the window, whatever is there by the second time.
fn press_twice(tab: BrowserTab, target: Str, gap: Duration) {
  // Asking for this moves the test to Chromium, which knows what lies under the pointer.
  _ = tab.bounding_box(target)
  tab.hover(target)
  for pause in [gap, 1s] {
    tab.pointer_down()
    tab.pointer_up()
    wait(pause)
  }
}

type WayIn = next | start_over | close_gallery | tile | invention | close_share | own_dare

test "no double press that leads into the game freezes anything, and the next press does" {
  set_time_limit(120s)
  (way, gap) = (each(WayIn.all), each(80ms, 450ms))
  tab = open_with_monsters([42])
  if way is :next | :start_over {
    freeze_after(tab, 300ms, count: 8)
  } else {
    tab.click("Creatures")
  }

  if way is :close_share | :own_dare { tab.click(css(".monster .tile")) }
  wait(2s)
  target: Text = match way {
    :next => "Next: Snail"
    :start_over => "Start over"
    :close_gallery | :close_share => "Close"
    :tile => css(".tile strong", text: "Snail")
    :invention => "Invent your own monster"
    :own_dare => "Try it myself"
  }

  press_twice(tab, target, gap)
  expect tab.count(css("dialog")) == 0 and frozen_count(tab) == 0
  tab.click(css(".stage"))
  expect frozen_count(tab) == 1
}

test "choosing by any means freezes nothing, and nor does a press in the next half second" {
  tab = play_dragon([720, 720])
  wait(1s)
  match each("click", "double click", "space", "enter") {
    "click" => tab.click(thing_at(0))
    "double click" => tab.double_click(thing_at(0))
    key => tab.press_in(thing_at(0), key)
  }

  wait(490ms)
  tab.press("space")
  expect frozen_count(tab) == 1
  wait(20ms)
  tab.press("space")
  expect frozen_count(tab) == 2 and tab.is_visible("Unfreeze")
}

// Unfreezing and putting back.

test "a double tap on Unfreeze unfreezes one thing, and Backspace needn't wait" {
  tab = open_touched_up()
  for (pause, left) in [(240ms, 7), (10ms, 7), (0ms, 6)] {
    tab.click("Unfreeze")
    expect frozen_count(tab) == left
    wait(pause)
  }

  for _ in 0..2 { tab.press("backspace") }

  expect frozen_count(tab) == 4
}

test "neither a second press on Put back nor a held key unfreezes anything" {
  tab = play_dragon([720, 720])
  tab.click(thing_at(0))
  tab.click("Put back")
  wait(450ms)
  tab.click("Unfreeze")
  tab.click(thing_at(0))
  tab.key_down("backspace")
  tab.key_repeat("backspace")
  tab.key_up("backspace")
  tab.press("escape")
  expect path_of(tab, ".frozen-shadow") == shadow_of(dragon(), [720, 720])
  wait(100ms)
  tab.click("Unfreeze")
  expect frozen_count(tab) == 1
}

fn freeze_five() -> BrowserTab {
  tab = open_phone(390, 800)
  freeze_after(tab, 300ms, count: 5)
  wait(1s)
  tab
}

test "Unfreeze waits after Enter on Put back, but not after Escape" {
  set_time_limit(120s)
  (key, gap, left) = each(("escape", 100ms, 4), ("enter", 350ms, 5), ("enter", 600ms, 4))
  tab = freeze_five()
  tab.tap(thing_at(1))
  wait(1s)
  if key == "enter" { tab.press_in("Put back", key) } else { tab.press(key) }
  wait(gap)
  tab.tap("Unfreeze")
  expect frozen_count(tab) == left
}

test "unfreezing by a key doesn't wait for a tap's pause, and neither begins nor ends one" {
  set_time_limit(120s)
  presses: List<Text> = each(["tap", "enter"], ["backspace", "tap"], ["tap", "backspace", "tap"])
  tab = freeze_five()
  for press in presses {
    match press {
      "tap" => tab.tap("Unfreeze")
      "enter" => tab.press_in("Unfreeze", press)
      else => tab.press(press)
    }

    wait(100ms)
  }

  expect frozen_count(tab) == 3
}

// Opening and closing a dialog.

test "a slow double tap on a monster doesn't try it, where Try it myself takes its place" {
  set_time_limit(120s)
  tab = open_touched_up()
  tab.resize(568, 320)
  tile = css(".monster:last-child .tile")
  tab.click("Creatures")
  tab.click(tile)
  wait(1s)
  offer = tab.bounding_box("Try it myself")
  tab.press("escape")
  tab.click("Creatures")
  wait(1s)
  tab.scroll_by(css(".gallery"), 0.0, tab.bounding_box(tile).y - offer.y)
  wait(1s)
  frame = tab.bounding_box(css("dialog"))
  tab.finger_down(css("dialog"), offer.x + 10.0 - frame.x, offer.y + 10.0 - frame.y)
  wait(tap_length)
  tab.finger_up()
  for (pause, left) in [(450ms, 8), (800ms, 0)] {
    wait(pause)
    tab.finger_down("Try it myself", 10.0, 10.0)
    wait(tap_length)
    tab.finger_up()
    expect frozen_count(tab) == left
  }
}

// Taps beside the dialog, just where the target is. The finger is up for `gap`, and taps again.
fn tap_through(tab: BrowserTab, target: Str, gap: Duration) {
  (frame, box) = (tab.bounding_box(css("dialog")), tab.bounding_box(target))
  (x, y) = (box.x + box.width / 2.0, box.y + box.height / 2.0)
  tab.finger_down(css("dialog"), x - frame.x, y - frame.y)
  wait(tap_length)
  tab.finger_up()
  wait(gap)
  tab.finger_down(target, box.width / 2.0, box.height / 2.0)
  wait(tap_length)
  tab.finger_up()
}

test "a slow double tap that closes Creatures leaves the game alone, and a later tap counts" {
  set_time_limit(120s)
  (width, height, target, gap, left) = each(
    (390, 800, css(".buttons > :last-child"), 450ms, 0),
    (390, 800, css(".buttons > :first-child"), 480ms, 6),
    (932, 430, thing_at(2), 480ms, 6),
  )
  tab = open_phone(width, height)
  freeze_after(tab, 300ms, count: 7)
  shadow = path_of(tab, ".frozen-shadow")
  for pause in [gap, 800ms] {
    expect frozen_count(tab) == 7 and path_of(tab, ".frozen-shadow") == shadow
    wait(1s)
    tab.tap("Creatures")
    wait(1s)
    tap_through(tab, target, pause)
    expect tab.count(css("dialog")) == 0
  }

  expect frozen_count(tab) == left and tab.is_visible("Redoing: comb") == (width == 932)
}

type WayOut = close | escape | outside | close_share | back | touch_up

// The dragon is finished, or with `is_redoing` its neck is swinging again.
fn close_dialog_over_game(way: WayOut, is_redoing: Bool) -> BrowserTab {
  tab = open_touched_up()
  if is_redoing { tab.click(thing_at(1)) }
  tab.click("Creatures")
  if way is :close_share | :back { tab.click(css(".monster:first-child .tile")) }
  if way == :back { tab.click("Name") }
  wait(1s)
  match way {
    :close | :close_share => tab.click("Close")
    :escape => tab.press("escape")
    // This is all that a page hears of a phone's Back.
    :back => tab.fire_event(css("dialog"), "cancel")
    :touch_up => tab.click("Touch up the dragon")
    :outside => {
      // This moves the test to Chromium, which knows what lies around a dialog.
      _ = tab.bounding_box(css("dialog"))
      tab.point_at(css("dialog"), -20.0, 100.0)
      tab.pointer_down()
      tab.pointer_up()
    }
  }

  tab
}

fn game_shown(tab: BrowserTab) -> List<Text> {
  tab.texts(css(".words p, .caption, .score")) + [path_of(tab, ".frozen-shadow")]
}

// This finds the buttons on the page, so it covers any that are added later.
test "for half a second after a dialog closes, no click on the game changes it" {
  set_time_limit(120s)
  (way, is_redoing) = (each(WayOut.all), each(false, true))
  tab = close_dialog_over_game(way, is_redoing)
  expect tab.count(css("dialog")) == 0
  before = game_shown(tab)
  wait(400ms)
  tab.click(css(".stage"))
  for row in [".buttons > button", ".tray li"] {
    for place in 1..=tab.count(css(row)) {
      target = css("{row}:nth-child({place}){if row == ".tray li" { " button" } else { "" }}")
      if tab.is_enabled(target) { tab.click(target) }
      expect game_shown(tab) == before
    }
  }
}

test "a click counts once that half second is over, and a key needn't wait" {
  set_time_limit(120s)
  (target, is_redoing) = each(
    ("Unfreeze", false),
    ("Start over", false),
    ("Next: Snail", false),
    ("Redo the comb", false),
    ("Put back", true),
  )
  tab = close_dialog_over_game(:close, is_redoing)
  before = game_shown(tab)
  if each(true, false) {
    wait(500ms)
    tab.click(target)
  } else {
    tab.press_in(target, "enter")
  }

  expect game_shown(tab) != before
}

test "a click that begins in that half second is ignored, however long it's held" {
  tab = close_dialog_over_game(:close, false)
  wait(490ms)
  tab.hover("Start over")
  tab.pointer_down()
  wait(1s)
  tab.pointer_up()
  expect frozen_count(tab) == 8
}

test "a double click on Touch up does nothing to what's under it" {
  tab = open_game()
  tab.store(:local, "album", neck_album)
  tab.resize(568, 320)
  tab.click("Creatures")
  offer = tab.bounding_box("Touch up the dragon")
  spot = BoundingBox { x: offer.x + 6.0, y: offer.y + 36.0, width: 1.0, height: 1.0 }
  tab.point_at("Touch up the dragon", 6.0, 36.0)
  tab.double_click("Touch up the dragon")
  expect tab.bounding_box("Unfreeze").overlaps(spot)
  expect frozen_count(tab) == 8
}

// The question before removing.

test "a double click only asks, even where the answer appears under the pointer" {
  set_time_limit(120s)
  tab = open_gallery([0, 1, 42, 3, 4, 5])
  tab.resize(568, 320)
  tab.double_click(remove_button(3))
  wait(1s)
  answer = tab.bounding_box("Remove it")
  tab.press("escape")
  tab.scroll_by(css(".gallery"), 0.0, tab.bounding_box(remove_button(3)).y - answer.y)
  wait(1s)
  button = tab.bounding_box(remove_button(3))
  expect answer.overlaps(BoundingBox {
    x: button.x + 15.0,
    y: button.y + 15.0,
    width: 1.0,
    height: 1.0,
  })

  tab.point_at(remove_button(3), 15.0, 15.0)
  for pause in [each(80ms, 450ms), 1s] {
    tab.pointer_down()
    tab.pointer_up()
    wait(pause)
  }

  expect tab.is_visible("Remove the Socksnatch?")
  tab.press("escape")
  expect lists(tab, [0, 1, 42, 3, 4, 5])
}

test "a double click on the answer does nothing to what's under it" {
  set_time_limit(120s)
  tab = open_gallery([0, 1, 42])
  tab.click(remove_button(3))
  wait(1s)
  tab.double_click("Remove it")
  expect tab.count(css("dialog")) == 1 and lists(tab, [0, 1])
}

test "for half a second after the question closes, no click on Creatures starts another game" {
  set_time_limit(120s)
  target =
    each(css(".tile strong", text: "Snail"), "Touch up the dragon", "Invent your own monster")
  tab = open_touched_up()
  tab.press("backspace")
  tab.click("Creatures")
  tab.click(css(".monster:first-child .remove"))
  wait(1s)
  answer = each("Keep it", "Remove it", "escape")
  if answer == "escape" { tab.press(answer) } else { tab.click(answer) }
  wait(490ms)
  tab.hover(target)
  tab.pointer_down()
  wait(10ms)
  tab.pointer_up()
  expect frozen_count(tab) == 7 and tab.count(css("dialog")) == 1
  tab.click(target)
  expect frozen_count(tab) != 7 and tab.count(css("dialog")) == 0
}
