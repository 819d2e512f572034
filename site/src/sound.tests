import test_tabs
import ./helpers { freeze_after, frozen_count, open_game }

test "a whole game can be played with the sound on" with test_tabs {
  set_time_limit(120s)
  tab = open_game()
  tab.click("Sound")
  freeze_after(tab, 300ms, count: 8)
  expect frozen_count(tab) == 8 and tab.attribute("Sound", "aria-pressed") == "true"
}
