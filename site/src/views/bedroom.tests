import test_tabs { css, wait }
import ../helpers { open_game, path_of }

with test_tabs

test "each thing that casts a shadow hangs on the mobile" {
  tab = open_game()
  for count in 1..=3 {
    expect tab.count(css(".hanging")) == count and tab.count(css(".thread-shadow")) == count
    wait(1s)
    tab.click("Freeze")
  }
}

test "turning a phone moves the lamp and the mobile in the picture, but not the shadow" {
  tab = open_game()
  wait(1s)
  tab.click("Freeze")
  (shadow, wires) = (path_of(tab, ".frozen-shadow"), path_of(tab, ".wires"))
  expect tab.attribute(css(".bedside"), "transform") == "translate(-1300,1020)"
  tab.resize(390, 800)
  expect tab.attribute(css(".bedside"), "transform") == "translate(440,2700)"
  expect path_of(tab, ".frozen-shadow") == shadow and path_of(tab, ".wires") != wires
}
