import test_tabs { css, open_tab }
import ../helpers { freeze_in_place, frozen_count, open_game, path_of }

with test_tabs

test "each hint marks the part of the outline that the swinging thing will fill" {
  tab = open_game()
  var hinted = ""
  for _ in 0..3 {
    hinted += path_of(tab, ".hint .area")
    freeze_in_place(tab, 1)
    expect path_of(tab, ".frozen-shadow") == hinted
  }
}

test "hints and sound stay off after a reload, and don't keep Space for themselves" {
  tab = open_tab("/")
  tab.click("Hints")
  expect tab.attribute("Sound", "aria-pressed") == "true"
  tab.click("Sound")
  tab.press("space")
  expect frozen_count(tab) == 1
  tab.reload()
  expect tab.count(css(".hint")) == 0 and tab.count(css(".outline")) == 1
  expect tab.attribute("Sound", "aria-pressed") == "false"
}
