import test_tabs { becomes_true, wait }
import ./helpers { open_game, path_of }

with test_tabs

test "a press leaves the shadow just where it was, and starts the next thing" {
  tab = open_game()
  wait(1s)
  seen = path_of(tab, ".swinging-shadow")
  tab.click("Freeze")
  next = path_of(tab, ".swinging-shadow")
  wait(1s)
  expect path_of(tab, ".frozen-shadow") == seen
  expect next != seen and path_of(tab, ".swinging-shadow") != next
}

test "the swinging shadow passes through its part of the outline" {
  tab = open_game()
  outline = path_of(tab, ".outline .area")
  expect not outline.contains(path_of(tab, ".swinging-shadow"))
  expect becomes_true(12s, () => outline.contains(path_of(tab, ".swinging-shadow")))
}
