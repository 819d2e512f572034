import json
import random
import test_tabs { wait }
import ./helpers {
  choose, dragon, figures, freeze_after, neck_album, neck_game, open_game, path_of, shadow_of,
  thing_at, touch_up_dragon,
}
import ./rules/album { Album }
import ./rules/creature { Creature }

with test_tabs

test "on any screen, each creature swings at its own pace, to within a frame" {
  set_time_limit(120s)
  (creature, rate) = (each(Creature.all), each(30, 60, 144, 240))
  tab = open_game()
  choose(tab, creature.title)
  freeze_after(tab, 600ms, count: creature.swings().size - 2)
  tab.set_frame_rate(rate)
  freeze_after(tab, 300ms)
  freeze_after(tab, 1s)

  // The save has the moment at which the last thing was frozen.
  kept = json.decode<Album>(tab.stored(:local, "album") else panic("nothing was saved"))
  ticks = kept.best_at(creature.name)?.frozen.last() else panic("the try wasn't saved")
  expect (F64(ticks) / creature.pace).is_near(1000.0, 1000.0 / F64(rate))
}

// The model knows each frozen thing only by the shadow that was on the wall when it was stopped.
test "in any mix of steps, only the swinging thing moves, and the best is the best whole shadow" {
  set_time_limit(120s)
  var rng = random.new(each(0..4))
  tab = open_game()
  tab.store(:local, "album", neck_album)
  var best = List.filled_by(8, i => shadow_of([dragon()[i]], [neck_game[i]])), best_points = 85
  var shadows = List<Text>(), chosen: Int? = none
  for _ in 0..60 {
    wait(600ms * (1 + rng.below(3)))
    match rng.below(10) {
      0..=3 if not shadows.is_empty() => {
        index = rng.below(shadows.size)
        tab.click(thing_at(index))
        chosen = index
      }
      4 => {
        tab.press("backspace")
        if chosen.take() is none { _ = shadows.pop() }
      }
      5 => {
        touch_up_dragon(tab)
        (shadows, chosen) = (best, none)
      }
      else => {
        if chosen is none and shadows.size == 8 { continue }
        seen = path_of(tab, ".swinging-shadow")
        tab.click("Freeze")
        if chosen.take() is some(index) { shadows[index] = seen } else { shadows.push(seen) }
        points = figures(tab)[2].to_int() else panic("the score isn't a number")
        if shadows.size == 8 and points > best_points { (best, best_points) = (shadows, points) }
      }
    }

    still = List.filled_by(shadows.size, i => if chosen == i { "" } else { shadows[i] })
    expect path_of(tab, ".frozen-shadow") == still.join("")
    album = json.decode<Album>(tab.stored(:local, "album") else panic("nothing was saved"))
    kept = album.best_at("dragon") else panic("the best was lost")
    expect kept.points == best_points and shadow_of(dragon(), kept.frozen) == best.join("")
  }
}
