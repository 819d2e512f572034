import test_tabs { css }
import ../helpers { freeze_after, freeze_in_place, open_game }

with test_tabs

test "the child asks for a dragon, and it wakes when the last thing is frozen" {
  tab = open_game()
  expect tab.texts(css(".words p")) == [
    "“I want a dragon. An ENORMOUS one.”",
    "Tap or press Space when the woolly sock's shadow fits the outline.",
  ]
  freeze_in_place(tab, 2)
  expect tab.is_visible("Now the comb, 3 of 8. Shadow outside the line costs points.")
  expect tab.name_of(css("[aria-current=step] svg")) == "comb" and tab.count(css(".eye")) == 0
  freeze_in_place(tab, 6)
  expect tab.texts(css(".words p")) == [
    "“It's REAL! Don't let it burn the curtains.”",
    "All that from 2 spoons, 5 socks and a comb.",
  ]
  expect tab.count(css(".eye")) == 1
  tab.click("Unfreeze")
  expect tab.count(css(".eye")) == 0
}

test "a heap that earns no star doesn't wake" {
  tab = open_game()
  freeze_after(tab, 2s, count: 8)
  expect tab.is_visible("“That's not a monster. That's laundry.”")
  expect tab.count(css(".eye")) == 0
}

test "the verdict goes with the stars" {
  (well_placed, stars, words) = each(
    (2, 1, "“I think the dragon has had an accident.”"),
    (5, 2, "“It's my dragon! It's only a bit wonky.”"),
  )
  tab = open_game()
  freeze_in_place(tab, well_placed)
  freeze_after(tab, 1s, count: 8 - well_placed)
  expect tab.count(css(".won")) == stars and tab.is_visible(words)

  // One star is enough to wake it.
  expect tab.count(css(".eye")) == 1
}
