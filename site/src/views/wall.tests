// The class `unmarked` hides the outline and the hint, and turns red spill to plain shadow. These
// test when the wall has it, and test/colors.py looks at what the styles make of that.
import test_tabs { BrowserTab, css }
import ../helpers { freeze_after, frozen_count, open_game }
import ../monster_helpers { start_invention }

with test_tabs

fn is_marked(tab: BrowserTab) -> Bool { tab.count(css(".wall:not(.unmarked)")) == 1 }

test "the outline and the spill are marked until the last thing is frozen" {
  (address, count) = each(("/", 8), ("/?dare=42-900-1500-1200-2000-700-800-1000", 7))
  tab = open_game(address)
  for _ in 0..count {
    expect is_marked(tab)
    freeze_after(tab, 400ms)
  }

  expect not is_marked(tab)
  tab.click("Unfreeze")
  expect is_marked(tab)
}

test "an invention has no outline to spill from, so it's never marked" {
  tab = open_game()
  start_invention(tab)
  for _ in 0..7 {
    freeze_after(tab, 600ms)
    expect not is_marked(tab)
  }

  expect frozen_count(tab) == 7
}
