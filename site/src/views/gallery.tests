import test_tabs { becomes_true, css, wait }
import ../helpers {
  choose, figures, freeze_after, freeze_in_place, frozen_count, open_game, path_of, polygons,
}

with test_tabs

test "the best try is kept through a worse one and a reload, with its own shadow" {
  tab = open_game()
  choose(tab, "Snail")
  freeze_in_place(tab, 5)
  freeze_after(tab, 1s)
  (points, shadow) = (figures(tab)[2], path_of(tab, ".frozen-shadow"))
  tab.click("Start over")
  freeze_after(tab, 2s, count: 6)
  tab.reload()
  tab.click("Creatures")
  unmade = "Not made yet"
  expect tab.texts(css(".tile small")) == [unmade, "Best {points}", unmade, unmade, unmade, unmade]
  expect path_of(tab, ".best-shadow") == shadow
}

test "two tabs that play at once keep the better try, whichever finishes last" {
  set_time_limit(120s)
  (good, bad) = (open_game(), open_game())
  freeze_in_place(good, 1)
  freeze_after(good, 300ms, count: 6)
  freeze_after(bad, 2s, count: 7)
  for tab in each([good, bad], [bad, good]) { freeze_after(tab, 300ms) }

  points = figures(good)[2]
  expect points != figures(bad)[2]
  for tab in [good, bad] {
    tab.click("Creatures")
    expect tab.texts(css(".tile small"))[0] == "Best {points}"
  }
}

test "a creature that's left half made isn't saved, and the next one starts clean" {
  tab = open_game()
  freeze_in_place(tab, 2)
  choose(tab, "Rabbit")
  expect figures(tab) == ["+0", "−0", "0"]
    and tab.is_visible("“A rabbit! And no using your hands.”")
  wait(1s)
  tab.press("space")
  expect frozen_count(tab) == 1
  tab.click("Creatures")
  expect tab.count(css(".best-shadow")) == 0
}

test "the swing waits while the gallery is open" {
  tab = open_game()
  tab.click("Creatures")
  seen = path_of(tab, ".swinging-shadow")
  wait(2s)
  expect path_of(tab, ".swinging-shadow") == seen
  tab.press("escape")
  wait(1s)
  expect path_of(tab, ".swinging-shadow") != seen and tab.is_focused("Freeze")
}

test "one press too many doesn't skip the finished creature" {
  tab = open_game()
  freeze_after(tab, 500ms, count: 8)
  wait(500ms)
  tab.press("space")
  expect frozen_count(tab) == 8
  wait(2s)
  expect tab.is_focused("Next: Snail")
  tab.press("space")
  expect frozen_count(tab) == 0 and tab.is_visible("“Now a snail as big as a bus.”")
}

test "a damaged save doesn't break the gallery" {
  tab = open_game()
  tab.store(
    :local,
    "album",
    each("nonsense", `{"best":{"snail":{"points":9,"frozen":[1,1,1,1,1,1,1]}}}`),
  )
  tab.reload()
  tab.click("Creatures")
  expect tab.count(css(".tile")) == 6 and tab.count(css(".best-shadow")) == 0
}

test "a tile shows its creature's outline, and the stars that were won" {
  tab = open_game()
  choose(tab, "Dinosaur")
  freeze_in_place(tab, 7)
  tab.click("Creatures")
  expect path_of(tab, ".tile:last-child .wanted") == path_of(tab, ".outline .area")
  expect tab.count(css(".tile:last-child .won")) == 3 and tab.count(css(".tile .won")) == 3
}

test "a tile has room for the whole of a best try that was badly timed" {
  // The neck, the wing and the tail are all late, and reach far past the outline.
  tab = open_game()
  frozen = "3900,3200,4500,3500,2200,3500,2800,3800"
  tab.store(:local, "album", `{"best":{"dragon":{"points":60,"frozen":[` + frozen + "]}}}")
  tab.click("Creatures")
  frame = tab.attribute(css(".tile:first-child > svg"), "viewBox") else ""
  [left, top, across, down] =
    frame.split(' ').list().filter_map(word => word.to_float()) else panic("bad frame {frame}")
  for corners in polygons(path_of(tab, ".best-shadow")) {
    expect corners.all(((x, y)) => left < x < left + across and top < y < top + down)
  }
}

// The first mark is at tick 3900, and these swing at 0.72 and 1.2 ticks a millisecond.
test "the dinosaur swings faster than the dragon" {
  (title, due) = each(("Dragon", 5417ms), ("Dinosaur", 3250ms))
  tab = open_game()
  choose(tab, title)
  wait(due - 300ms)
  expect becomes_true(800ms, () => path_of(tab, ".swinging-shadow") == path_of(tab, ".hint .area"))
}

// At 0.8 ticks a millisecond, its first mark is due after 4875.
test "the snail keeps its pace on a screen with 144 frames a second" {
  tab = open_game()
  tab.set_frame_rate(144)
  choose(tab, "Snail")
  wait(4825ms)
  expect becomes_true(150ms, () => path_of(tab, ".swinging-shadow") == path_of(tab, ".hint .area"))
}
