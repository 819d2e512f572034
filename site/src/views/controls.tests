import test_tabs { wait }
import ../helpers { freeze_after, open_game }

with test_tabs

test "a player who goes straight to Start over gets the same creature again" {
  tab = open_game()
  freeze_after(tab, 400ms, count: 8)
  wait(1s)
  tab.focus("Start over")
  wait(400ms)
  tab.press("enter")
  expect tab.is_visible("“I want a dragon. An ENORMOUS one.”")
}
