import test_tabs { BrowserTab, becomes_true, css, role, wait }
import ../helpers {
  choose, dragon, figures, freeze_after, freeze_at, freeze_each_at, freeze_in_place, frozen_count,
  gains_shown, neck_album, neck_game, open_game, path_of, play_dragon, polygons, shadow_of,
  thing_at, touch_up_dragon,
}
import ../monster_helpers {
  address_of, invent, lists, open_gallery, pictures, remove, remove_button, store_monsters,
}

with test_tabs

test "the best try is kept through a worse one and a reload, with its own shadow" {
  tab = open_game()
  choose(tab, "Snail")
  freeze_in_place(tab, 5)
  freeze_after(tab, 1s)
  (points, shadow) = (figures(tab)[2], path_of(tab, ".frozen-shadow"))
  tab.click("Start over")
  freeze_after(tab, 2s, count: 6)
  tab.reload()
  tab.click("Creatures")
  unmade = "Not made yet"
  expect tab.texts(css(".tile small")) == [unmade, "Best {points}", unmade, unmade, unmade, unmade]
  expect path_of(tab, ".best-shadow") == shadow
}

test "a try that ties with the best leaves the first shadow" {
  set_time_limit(120s)
  tab = play_dragon(neck_game)
  expect figures(tab)[2] == "85"
  tab.click("Start over")
  freeze_each_at(tab, dragon(), [3900, 576, 4200, 3200, 2200, 3500, 2500, 3800])
  expect figures(tab)[2] == "85"
  tab.reload()
  tab.click("Creatures")
  expect tab.texts(css(".tile small"))[0] == "Best 85"
  tab.click("Touch up the dragon")
  expect path_of(tab, ".frozen-shadow") == shadow_of(dragon(), neck_game)
}

test "two tabs that play at once keep the better try, whichever finishes last" {
  set_time_limit(120s)
  (good, bad) = (open_game(), open_game())
  freeze_in_place(good, 1)
  freeze_after(good, 300ms, count: 6)
  freeze_after(bad, 2s, count: 7)
  for tab in each([good, bad], [bad, good]) { freeze_after(tab, 300ms) }

  points = figures(good)[2]
  expect points != figures(bad)[2]
  for tab in [good, bad] {
    tab.click("Creatures")
    expect tab.texts(css(".tile small"))[0] == "Best {points}"
  }
}

test "a creature that's left half made isn't saved, and the next one starts clean" {
  tab = open_game()
  freeze_in_place(tab, 2)
  choose(tab, "Rabbit")
  expect figures(tab) == ["+0", "−0", "0"]
    and tab.is_visible("“A rabbit! And no using your hands.”")
  wait(1s)
  tab.press("space")
  expect frozen_count(tab) == 1
  tab.click("Creatures")
  expect tab.count(css(".best-shadow")) == 0
}

test "the swing waits while the gallery is open" {
  tab = open_game()
  tab.click("Creatures")
  seen = path_of(tab, ".swinging-shadow")
  wait(2s)
  expect path_of(tab, ".swinging-shadow") == seen
  tab.press("escape")
  wait(1s)
  expect path_of(tab, ".swinging-shadow") != seen and tab.is_focused("Freeze")
}

test "a damaged save doesn't break the gallery" {
  tab = open_game()
  tab.store(
    :local,
    "album",
    each("nonsense", `{"best":{"snail":{"points":9,"frozen":[1,1,1,1,1,1,1]}}}`),
  )
  tab.reload()
  tab.click("Creatures")
  expect tab.count(css(".tile")) == 6 and tab.count(css(".best-shadow")) == 0
  expect tab.count(css(".touch-up")) == 0
}

test "a tile shows its creature's outline, and the stars that were won" {
  tab = open_game()
  choose(tab, "Dinosaur")
  freeze_in_place(tab, 7)
  tab.click("Creatures")
  expect path_of(tab, ".creature:last-child .wanted") == path_of(tab, ".outline .area")
  expect tab.count(css(".creature:last-child .won")) == 3 and tab.count(css(".tile .won")) == 3
}

test "a tile has room for the whole of a best try that was badly timed" {
  // The neck, the wing and the tail are all late, and reach far past the outline.
  tab = open_game()
  frozen = "3900,3200,4500,3500,2200,3500,2800,3800"
  tab.store(:local, "album", `{"best":{"dragon":{"points":60,"frozen":[` + frozen + "]}}}")
  tab.click("Creatures")
  frame = tab.attribute(css(".creature:first-child .tile > svg"), "viewBox") else ""
  [left, top, across, down] =
    frame.split(' ').list().filter_map(word => word.to_float()) else panic("bad frame {frame}")
  for corners in polygons(path_of(tab, ".best-shadow")) {
    expect corners.all(((x, y)) => left < x < left + across and top < y < top + down)
  }
}

// The first mark is at tick 3900, and these swing at 0.72 and 1.2 ticks a millisecond.
test "the dinosaur swings faster than the dragon" {
  (title, due) = each(("Dragon", 5417ms), ("Dinosaur", 3250ms))
  tab = open_game()
  choose(tab, title)
  wait(due - 300ms)
  expect becomes_true(800ms, () => path_of(tab, ".swinging-shadow") == path_of(tab, ".hint .area"))
}

// At 0.8 ticks a millisecond, its first mark is due after 4875.
test "the snail keeps its pace on a screen with 144 frames a second" {
  tab = open_game()
  tab.set_frame_rate(144)
  choose(tab, "Snail")
  wait(4825ms)
  expect becomes_true(150ms, () => path_of(tab, ".swinging-shadow") == path_of(tab, ".hint .area"))
}

test "Touch up opens an old best as a finished game, from any game, and records nothing" {
  way = each("dare", "redo", "finished snail")
  tab = open_game(if way == "dare" { "/?dare=1598x42.0.8999.1200.3000.4500.77.6000" } else { "/" })
  if way != "dare" {
    choose(tab, "Snail")
    freeze_in_place(tab, 6)
    if way == "redo" { tab.click(thing_at(5)) }
  }

  // Recording would raise these points to 85.
  album = neck_album.replace("85", "84")
  tab.store(:local, "album", album)
  touch_up_dragon(tab)
  expect figures(tab) == ["+86", "−1", "85"] and gains_shown(tab) == ["1: +15 early*"]
  expect path_of(tab, ".frozen-shadow") == shadow_of(dragon(), neck_game)
  expect tab.count(css(".eye")) == 1 and not tab.address().contains("dare")
  wait(600ms)
  tab.click(thing_at(1))
  tab.click("Put back")
  wait(2s)
  expect tab.stored(:local, "album") == album
}

test "only a creature with a best offers Touch up, and its tile still starts afresh" {
  tab = open_game()
  tab.store(:local, "album", neck_album)
  touch_up_dragon(tab)
  tab.click("Creatures")
  expect tab.texts(css(".touch-up")) == ["Touch up"]
  tab.click(css(".tile strong", text: "Dragon"))
  expect frozen_count(tab) == 0
}

test "two tabs that touch up at once keep the better shadow, whichever finishes last" {
  (good, bad) = (open_game(), open_game())
  good.store(:local, "album", neck_album)
  for tab in [good, bad] { touch_up_dragon(tab) }

  wait(600ms)
  for tab in each([good, bad], [bad, good]) {
    tab.click(thing_at(1))
    freeze_at(tab, dragon()[1], if tab == good { 2900 } else { 2828 })
  }

  expect figures(bad)[2] != "85" and figures(bad)[2] != "100"
  touch_up_dragon(bad)
  expect figures(bad)[2] == "100"
}

test "the neck can be touched up by the keyboard alone" {
  tab = open_game()
  tab.resize(1280, 800)
  tab.store(:local, "album", neck_album)
  tab.press("tab")
  expect tab.is_focused("Creatures")
  press_slowly(tab, ["enter", "tab", "enter"])
  wait(2s)
  expect gains_shown(tab) == ["1: +15 early*"]
  press_slowly(tab, ["tab", each("enter", "space")])
  wanted = shadow_of([dragon()[1]], [2900])
  expect becomes_true(3s, () => path_of(tab, ".swinging-shadow") == wanted)
  tab.press("space")
  expect figures(tab)[2] == "100"
}

test "removing asks by name, and declining or Escape keeps the monster" {
  set_time_limit(120s)
  tab = open_gallery([0, 1, 42])
  tab.click(remove_button(3))
  expect tab.is_visible("Remove the Socksnatch?")
  wait(1s)
  if each(true, false) { tab.press("escape") } else { tab.click("Keep it") }
  expect not tab.is_visible("Remove the Socksnatch?") and tab.is_focused(remove_button(3))
  expect lists(tab, [0, 1, 42])
}

test "only the chosen monster goes, and the rest keep their order, also after a reload" {
  set_time_limit(120s)
  (place, rest) = each((1, [1, 42]), (2, [0, 42]), (3, [0, 1]))
  tab = open_gallery([0, 1, 42])
  remove(tab, place)
  expect lists(tab, rest)
  tab.reload()
  wait(2s)
  tab.click("Creatures")
  expect lists(tab, rest)
}

test "a monster can be removed by touch, and stays gone through an instant reload" {
  set_time_limit(120s)
  tab = open_gallery([0, 1, 42])
  tab.resize(568, 320)
  tab.tap(remove_button(3))
  wait(1s)
  box = tab.bounding_box("Remove it")
  expect box.y + box.height <= 320.0
  tab.tap("Remove it")
  tab.reload()
  wait(2s)
  tab.tap("Creatures")
  expect lists(tab, [0, 1])
}

fn press_slowly(tab: BrowserTab, keys: List<Text>) {
  for key in keys {
    tab.press(key)
    wait(300ms)
  }
}

test "monsters can be removed by the keyboard, but not by pressing one key twice" {
  set_time_limit(120s)
  (tab, key) = (open_gallery([0, 1]), each("enter", "space"))
  tab.press_in(remove_button(1), key)
  tab.press(key)
  expect lists(tab, [0, 1])
  press_slowly(tab, [key, "tab", key])
  expect lists(tab, [1]) and tab.is_focused(role(:group, "Your monsters"))
  press_slowly(tab, ["tab", "tab", key, "tab", key])
  expect lists(tab, []) and not tab.is_visible("Your monsters")
  wait(1s)
  tab.press("space")
  expect frozen_count(tab) == 0
}

test "a removed monster's link still opens, and playing it doesn't put it back" {
  set_time_limit(120s)
  tab = open_gallery([0, 1, 42])
  picture = pictures(tab)[2]
  tab.click(css(".monster:last-child .tile"))
  link = tab.value("Link")
  tab.click("Close")
  tab.click("Creatures")
  remove(tab, 3)
  tab.visit(address_of(link))
  expect path_of(tab, ".outline .area") == picture
  freeze_after(tab, 300ms, count: 7)
  expect frozen_count(tab) == 7
  tab.click("Creatures")
  expect lists(tab, [0, 1])
}

test "a second tab doesn't bring a monster back, and the best scores stay" {
  set_time_limit(120s)
  (one, other) = (open_gallery([42]), open_game())
  freeze_after(other, 1s, count: 8)
  best = "Best {figures(other)[2]}"
  remove(one, 1)
  expect lists(one, [])
  shadow = invent(other)
  other.click("Close")
  other.click("Creatures")
  for tab in [one, other] {
    expect pictures(tab) == [shadow] and tab.texts(css(".tile small"))[0] == best
  }
}

test "nor does a tab that never heard of the removal" {
  set_time_limit(120s)
  tab = open_gallery([42])
  tab.click("Close")
  store_monsters(tab, [], is_heard: false)
  shadow = invent(tab)
  tab.click("Close")
  tab.click("Creatures")
  expect pictures(tab) == [shadow]
}

test "two tabs that ask at the same time each remove the monster that they asked about" {
  set_time_limit(120s)
  (one, other) = (open_gallery([0, 1, 42]), open_game())
  other.click("Creatures")
  place = each(1, 2)
  one.click(remove_button(place))
  remove(other, 1)
  one.click("Remove it")
  rest: List<Int> = if place == 1 { [1, 42] } else { [42] }
  expect lists(one, rest) and lists(other, rest)
}

test "an older monster moves up when one is removed" {
  set_time_limit(120s)
  tab = open_gallery([0, 1, 2, 3, 4, 5, 6])
  remove(tab, 2)
  expect lists(tab, [0, 2, 3, 4, 5, 6]) and not tab.is_visible("Older monsters")
}
