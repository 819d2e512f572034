import test_tabs { css }
import ../helpers { open_game }

test "the top of a tall monster's outline shows on an upright tablet" with test_tabs {
  set_time_limit(120s)
  tab = open_game("/?dare=61-3900-2900-4200-3200-2200-4000-2500")
  tab.resize(768, 1024)
  expect tab.bounding_box(css(".outline .area")).y > tab.bounding_box(css(".stage")).y
}
