import test_tabs { BrowserTab, becomes_true, css, wait }
import ../helpers {
  choose, dragon, expect_in_reach, expect_in_view, figures, freeze_after, freeze_at, freeze_each_at,
  frozen_count, gains_shown, is_swinging_at, neck_album, neck_game, open_game, open_phone, path_of,
  play_dragon, shadow_of, thing_at,
}
import ../monster_helpers { link_to_newest, monster_in, remove_newest, start_invention }
import ../rules/creature { Creature }
import ../rules/dare { Dare }

with test_tabs

fn best_dragon(tab: BrowserTab) -> Text {
  tab.click("Creatures")
  tab.texts(css(".tile small"))[0]
}

test "redoing the neck puts the dragon to sleep, and then mends it" {
  set_time_limit(120s)
  tab = play_dragon(neck_game)
  expect figures(tab) == ["+86", "−1", "85"] and tab.count(css(".eye, .flame, .unmarked")) == 3
  expect tab.is_visible("Pick a thing to redo it")
  expect gains_shown(tab) == ["1: +15 early*"]
  tab.click("Redo the striped sock, +15 early, the largest gain")
  expect gains_shown(tab).is_empty()
  expect figures(tab) == ["+85", "−0", "85"] and tab.count(css(".eye, .flame, .unmarked")) == 0
  expect tab.is_visible("Redoing: striped sock") and is_swinging_at(tab, dragon()[1], 2180)
  expect tab.name_of(css("[aria-current=step] button")) == "Redo the striped sock"
  expect path_of(tab, ".hint .area") == shadow_of([dragon()[1]], [2900])
  freeze_at(tab, dragon()[1], 2900)
  expect figures(tab) == ["+100", "−0", "100"] and tab.count(css(".won")) == 3
  expect gains_shown(tab).is_empty()
  expect tab.is_visible("“It's REAL! Don't let it burn the curtains.”")
  tab.reload()
  expect best_dragon(tab) == "Best 100"
}

test "a redo that's put back changes nothing, and a worse one doesn't lower the best" {
  set_time_limit(120s)
  tab = play_dragon(neck_game)
  tab.click("Redo the comb")
  expect figures(tab) == ["+68", "−1", "67"] and not tab.is_visible("Unfreeze")
  wait(1s)
  way = each("escape", "backspace", "Put back")
  if way == "Put back" { tab.click(way) } else { tab.press(way) }
  expect figures(tab)[2] == "85" and tab.count(css(".eye")) == 1
  expect path_of(tab, ".frozen-shadow") == shadow_of(dragon(), neck_game)
  wait(2s)
  expect tab.is_focused("Next: Snail")
  tab.click("Redo the comb")
  freeze_at(tab, dragon()[2], 4560)
  expect figures(tab)[2] == "73" and tab.count(css(".won")) == 1
  expect gains_shown(tab) == ["1: +14 early*", "2: +12 late"]
  expect tab.name_of(thing_at(2)) == "Redo the comb, +12 late"
  expect best_dragon(tab) == "Best 85"
  tab.click("Touch up the dragon")
  expect path_of(tab, ".frozen-shadow") == shadow_of(dragon(), neck_game)
}

test "choosing another thing puts the first back, and with Hints off no gain shows" {
  set_time_limit(120s)
  tab = open_game()
  tab.set_frame_rate(10)
  freeze_each_at(tab, dragon(), [3900, 720, 4200, 3416, 2200, 3500, 2500, 3800])
  expect figures(tab)[2] == "77" and gains_shown(tab) == ["1: +13 early*", "3: +8 late"]
  tab.click(thing_at(3))
  wait(1s)
  tab.click(thing_at(1))
  expect path_of(tab, ".frozen-shadow").contains(shadow_of([dragon()[3]], [3416]))
  freeze_at(tab, dragon()[1], 2900)
  expect figures(tab)[2] == "90" and gains_shown(tab) == ["3: +10 late*"]
  tab.click("Hints")
  expect gains_shown(tab).is_empty() and tab.name_of(thing_at(3)) == "Redo the long sock"
  tab.click(thing_at(3))
  expect tab.count(css(".hint")) == 0
  freeze_at(tab, dragon()[3], 3200)
  expect figures(tab)[2] == "100"
}

test "a heap that sleeps shows every gain, but only once it's finished" {
  tab = play_dragon([720; 7])
  expect gains_shown(tab).is_empty()
  freeze_at(tab, dragon()[7], 720)
  expect figures(tab)[2] == "19" and tab.count(css(".eye")) == 0
  expect gains_shown(tab) == [
    "0: +14 early", "1: +20 early*", "2: +18 early", "3: +14 early", "4: +9 early", "5: +8 early",
    "6: +4 early", "7: +5 early",
  ]
}

test "a dare's gains and run-up go around the end of the swing" {
  set_time_limit(120s)
  swings = Dare { seed: 42, marks: [0, 8999, 1200, 3000, 4500, 77, 6000] }.swings()
  tab = open_game("/?dare=1598x42.0.8999.1200.3000.4500.77.6000")
  tab.set_frame_rate(10)
  freeze_each_at(tab, swings, [8820, 270, 1200, 3000, 4500])

  // This one is first in place too soon after the last press.
  wait(1s)
  freeze_at(tab, swings[5], 77)
  freeze_at(tab, swings[6], 6000)
  expect figures(tab)[2] == "94" and gains_shown(tab) == ["0: +3 early*", "1: +2 late"]
  tab.click(thing_at(0))
  expect is_swinging_at(tab, swings[0], 8100)
  freeze_at(tab, swings[0], 0)
  expect figures(tab)[2] == "97"
  tab.click(thing_at(1))
  freeze_at(tab, swings[1], 8999)
  tab.click(thing_at(0))
  freeze_at(tab, swings[0], 4500)
  expect figures(tab)[2] == "63" and gains_shown(tab) == ["0: +37 late*"]
}

test "a redo interrupts a half-made round, whose next thing then starts again" {
  set_time_limit(120s)
  tab = play_dragon([720, 2900, 4200])
  expect figures(tab)[2] == "55"
  wait(1s)
  tab.click("Redo the woolly sock")
  expect figures(tab)[2] == "41" and is_swinging_at(tab, dragon()[0], 3180)
  expect tab.count(css(".hanging")) == 3 and tab.count(css(".swinging-shadow")) == 1
  for index in 0..8 { expect tab.is_disabled(thing_at(index)) == (index >= 3) }

  freeze_at(tab, dragon()[0], 3900)
  expect figures(tab)[2] == "66" and tab.stored(:local, "album") is none
  expect is_swinging_at(tab, dragon()[3], 0)
  wait(1s)
  expect is_swinging_at(tab, dragon()[3], 720)
  tab.click("Unfreeze")
  expect frozen_count(tab) == 2 and is_swinging_at(tab, dragon()[2], 4200)
}

test "after Put back, the interrupted thing swings on, and Space freezes it" {
  tab = play_dragon([720])
  wait(1s)
  tab.click("Redo the woolly sock")
  wait(1s)
  tab.click("Put back")
  expect is_swinging_at(tab, dragon()[1], 720)
  wait(1s)
  tab.press("space")
  expect path_of(tab, ".frozen-shadow") == shadow_of(dragon(), [720, 1440])
}

test "a redo is in place after two seconds, and choosing it again begins the run-up again" {
  set_time_limit(120s)
  (creature, rate) = (each(Creature.all), each(4, 60))
  tab = open_game()
  choose(tab, creature.title)
  freeze_after(tab, 600ms)
  tab.set_frame_rate(rate)
  for _ in 0..2 {
    wait(400ms)
    tab.click(thing_at(0))
    chosen_at = Clock.monotonic()
    expect becomes_true(3s, () => path_of(tab, ".swinging-shadow") == path_of(tab, ".hint .area"))
    expect 2s - 1s / rate <= Clock.monotonic() - chosen_at <= 2s + 1s / rate
  }
}

test "a redo shows its thing in place even at one frame a second" {
  tab = play_dragon([720])
  tab.set_frame_rate(1)
  tab.click("Redo the woolly sock")
  freeze_at(tab, dragon()[0], 3900)
}

test "Escape closes Creatures and leaves the redo, which has waited" {
  tab = play_dragon([720])
  tab.click(thing_at(0))
  tab.click("Creatures")
  wait(1s)
  tab.key_down("escape")
  tab.key_repeat("escape")
  expect tab.is_visible("Put back") and is_swinging_at(tab, dragon()[0], 3180)
}

test "Start over or another game drops a redo, and records nothing" {
  tab = open_game()
  freeze_after(tab, 1s, count: 8)
  album = tab.stored(:local, "album")
  tab.click(thing_at(7))
  expect becomes_true(3s, () => is_swinging_at(tab, dragon()[7], 3800))
  if each(true, false) { tab.click("Start over") } else { choose(tab, "Snail") }
  expect frozen_count(tab) == 0 and tab.is_disabled("Unfreeze")
  expect album is not none and tab.stored(:local, "album") == album
}

test "an invention is kept again by a redo that's frozen, but not by one that's put back" {
  set_time_limit(120s)
  tab = open_game()
  start_invention(tab)
  freeze_after(tab, 800ms, count: 7)
  expect gains_shown(tab).is_empty()
  first = monster_in(link_to_newest(tab))
  tab.click("Close")
  remove_newest(tab)

  wait(600ms)
  tab.click(thing_at(2))
  expect is_swinging_at(tab, first.swings()[2], first.marks[2]) and tab.count(css(".tracing")) == 0
  wait(1s)
  tab.click("Put back")
  expect path_of(tab, ".frozen-shadow") == shadow_of(first.swings(), first.marks)
  tab.click("Creatures")
  expect tab.count(css(".monster")) == 0
  tab.click("Close")

  wait(600ms)
  tab.click(thing_at(2))
  var marks = first.marks
  marks[2] += 450
  freeze_at(tab, first.swings()[2], marks[2])
  expect monster_in(link_to_newest(tab)) == Dare { seed: first.seed, marks }
}

test "on a phone, the neck can be touched up by touch alone" {
  set_time_limit(120s)
  (width, height) = each((568, 320), (390, 800))
  tab = open_phone(width, height, has_sound: true)
  tab.store(:local, "album", neck_album)
  tab.reload()
  tab.tap("Creatures")
  wait(1s)
  expect tab.bounding_box("Touch up the dragon").height >= 44.0
  tab.tap("Touch up the dragon")
  wait(1s)
  expect tab.is_visible("+15 early")
  sock = tab.bounding_box(thing_at(1))
  for _ in 0..2 {
    tab.tap(thing_at(1))
    wait(200ms)
  }

  expect frozen_count(tab) == 7 and tab.bounding_box(thing_at(1)) == sock
  expect tab.is_visible("Put back")
  expect_in_view(tab, width, height)
  expect_in_reach(tab, ".tray button, .buttons .ghost", width, height)
  expect becomes_true(3s, () => is_swinging_at(tab, dragon()[1], 2900))
  tab.tap("Freeze")
  expect figures(tab)[2] == "100"
}
