import json
import test_tabs { css }
import ./helpers { freeze_after, open_game }
import ./rules/album { Album }
import ./rules/creature { Creature }

with test_tabs

test "on any screen, each creature swings at its own pace, to within a frame" {
  set_time_limit(120s)
  (creature, rate) = (each(Creature.all), each(30, 60, 144, 240))
  tab = open_game()
  tab.click("Creatures")
  tab.click(css(".tile strong", text: creature.title))
  freeze_after(tab, 600ms, count: creature.swings().size - 2)
  tab.set_frame_rate(rate)
  freeze_after(tab, 300ms)
  freeze_after(tab, 1s)

  // The save has the moment at which the last thing was frozen.
  kept = json.decode<Album>(tab.stored(:local, "album") else panic("nothing was saved"))
  ticks = kept.best_at(creature.name)?.frozen.last() else panic("the try wasn't saved")
  expect (F64(ticks) / creature.pace).is_near(1000.0, 1000.0 / F64(rate))
}
