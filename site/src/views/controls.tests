import test_tabs { css, wait }
import ../helpers { freeze_after, open_game }

with test_tabs

test "a player who goes straight to Start over gets the same creature again" {
  tab = open_game()
  freeze_after(tab, 400ms, count: 8)
  wait(1s)
  tab.focus("Start over")
  wait(400ms)
  tab.press("enter")
  expect tab.is_visible("“I want a dragon. An ENORMOUS one.”")
}

test "at any point in a game, the focus stays where the player puts it" {
  (count, control) = (each(1, 8), each("Creatures", "Hints", "Sound", "Unfreeze", "Start over"))
  tab = open_game()
  freeze_after(tab, 400ms, count: count)
  tab.focus(control)
  wait(3s)
  expect tab.is_focused(control)
}

test "Next gets the focus after a last press on the wall" {
  tab = open_game()
  freeze_after(tab, 400ms, count: 7)
  wait(400ms)
  tab.click(css(".stage"))
  wait(2s)
  expect tab.is_focused("Next: Snail")
}
