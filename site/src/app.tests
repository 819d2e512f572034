import test_tabs { becomes_true, css, wait }
import ./helpers {
  figures, freeze_after, freeze_in_place, frozen_count, open_game, open_phone, path_of,
}

with test_tabs

test "a press leaves the shadow just where it was, and starts the next thing" {
  tab = open_game()
  wait(1s)
  seen = path_of(tab, ".swinging-shadow")
  tab.click("Freeze")
  next = path_of(tab, ".swinging-shadow")
  wait(1s)
  expect path_of(tab, ".frozen-shadow") == seen
  expect next != seen and path_of(tab, ".swinging-shadow") != next
}

test "the swinging shadow passes through its part of the outline" {
  tab = open_game()
  outline = path_of(tab, ".outline .area")
  expect not outline.contains(path_of(tab, ".swinging-shadow"))
  expect becomes_true(12s, () => outline.contains(path_of(tab, ".swinging-shadow")))
}

test "a perfect game draws the outline exactly, and scores 100" {
  tab = open_game()
  expect figures(tab) == ["+0", "−0", "0"] and tab.count(css(".won")) == 0
  freeze_in_place(tab, 8)
  expect path_of(tab, ".frozen-shadow") == path_of(tab, ".outline .area")
  expect figures(tab) == ["+100", "−0", "100"] and tab.count(css(".won")) == 3
}

test "unfreezing gives the points back, and Space then freezes again" {
  tab = open_game()
  expect tab.is_disabled("Unfreeze")
  freeze_in_place(tab, 1)
  before = figures(tab)
  freeze_after(tab, 4s)
  expect figures(tab) != before
  tab.click("Unfreeze")
  expect figures(tab) == before
  wait(1s)
  tab.press("space")
  expect frozen_count(tab) == 2
  tab.press("backspace")
  expect figures(tab) == before
}

test "starting over clears the wall, even after the last thing" {
  tab = open_game()
  freeze_after(tab, 500ms, count: 8)
  tab.click("Start over")
  expect figures(tab) == ["+0", "−0", "0"] and tab.is_focused("Freeze")
  freeze_in_place(tab, 1)
  expect frozen_count(tab) == 1
}

test "on a phone, everything fits and a long touch freezes one thing" {
  set_time_limit(120s)
  tab = open_phone(320, 568, has_sound: true)
  (button, stage) = (tab.bounding_box("Freeze"), tab.bounding_box(css(".stage")))
  expect not tab.overflows_horizontally(css("html")) and button.y + button.height <= 568.0
  tab.finger_down("Freeze", 20.0, 20.0)
  wait(400ms)
  tab.finger_up()
  expect frozen_count(tab) == 1 and tab.bounding_box(css(".stage")) == stage
}

test "Space still works after a click on the wall, and a hidden tab waits" {
  tab = open_game()
  tab.click(css(".stage"))
  wait(1s)
  tab.hide()
  seen = path_of(tab, ".swinging-shadow")
  wait(1m)
  expect path_of(tab, ".swinging-shadow") == seen
  tab.show()
  tab.press("space")
  expect frozen_count(tab) == 2
}

// The dragon's first mark is over five seconds into its swing.
test "a tab that's shown again doesn't make up for the time that it was hidden" {
  tab = open_game()
  wait(1s)
  tab.hide()
  wait(1m)
  tab.show()
  outline = path_of(tab, ".outline .area")
  expect not becomes_true(3s, () => outline.contains(path_of(tab, ".swinging-shadow")))
  expect becomes_true(3s, () => outline.contains(path_of(tab, ".swinging-shadow")))
}

test "pressing things at random never breaks the page" {
  set_time_limit(120s)
  open_game().run_random_steps(60)
}
