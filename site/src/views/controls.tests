import test_tabs { css, wait }
import ../helpers { choose, freeze_after, frozen_count, open_game, says }
import ../monster_helpers { bob_address, invent, link_to_newest, listed_names, monster_in }

with test_tabs

test "a player who goes straight to Start over gets the same creature again" {
  tab = open_game()
  freeze_after(tab, 400ms, count: 8)
  wait(1s)
  tab.focus("Start over")
  wait(400ms)
  tab.press("enter")
  expect tab.is_visible("“I want a dragon. An ENORMOUS one.”")
}

test "at any point in a game, the focus stays where the player puts it" {
  (count, control) = (each(1, 8), each("Creatures", "Hints", "Sound", "Unfreeze", "Start over"))
  tab = open_game()
  freeze_after(tab, 400ms, count: count)
  tab.focus(control)
  wait(3s)
  expect tab.is_focused(control)
}

test "Next gets the focus after a last press on the wall" {
  tab = open_game()
  freeze_after(tab, 400ms, count: 7)
  wait(400ms)
  tab.click(css(".stage"))
  wait(2s)
  expect tab.is_focused("Next: Snail")
}

test "Start over keeps a dare's link and its name" {
  tab = open_game(bob_address)
  freeze_after(tab, 400ms, count: 2)
  tab.click("Start over")
  expect frozen_count(tab) == 0 and tab.address() == bob_address
  expect says(tab, "I dare you to make the Bob.")
}

test "Start over keeps an invention's seed, and both of its monsters are listed" {
  set_time_limit(120s)
  tab = open_game()
  _ = invent(tab)
  first = monster_in(tab.value("Link"))
  tab.click("Close")
  wait(1s)
  tab.click("Start over")
  freeze_after(tab, 600ms, count: 7)
  second = monster_in(link_to_newest(tab))
  expect second.seed == first.seed and second.marks != first.marks
  tab.click("Close")
  expect listed_names(tab) == [second.monster_name(), first.monster_name()]
}

test "after the dinosaur, More creatures opens at its tile, and Close leaves it finished" {
  tab = open_game()
  choose(tab, "Dinosaur")
  freeze_after(tab, 600ms, count: 7)
  wait(2s)
  tab.click("More creatures")
  expect tab.is_focused(css(".creature:last-child .tile"))
  tab.click("Close")
  expect frozen_count(tab) == 7
}
