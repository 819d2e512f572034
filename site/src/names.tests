// What a monster is called as links, other tabs and removing come into it. views/naming.tests has
// the field in which it's named.
import random
import test_tabs { BrowserTab, css, wait }
import ./helpers { choose, freeze_after, frozen_count, open_game, path_of, says, thing_at }
import ./monster_helpers {
  address_of, bob_address, invent, listed_names, lists, monster_in, monsters_of, open_monster,
  open_with_monsters, remove, remove_button, remove_newest, rename, store_monsters, the_three,
}
import ./rules/dare { monster_of }

with test_tabs

// The game on the wall.

test "Try it myself follows a new name, but a link keeps its own" {
  set_time_limit(120s)
  tab = open_with_monsters(the_three)
  tab.visit(bob_address)
  expect listed_names(tab) == ["Fluffbeast", "Wobblesnatch", "Ladleopotamus"]
  rename(tab, 2, "Al")
  expect says(tab, "I dare you to make the Bob.")
  open_monster(tab, 2)
  tab.click("Try it myself")
  expect says(tab, "I dare you to make the Al.")
  wait(1s)
  freeze_after(tab, 300ms, count: 2)
  rename(tab, 2, "Cy")
  rename(tab, 1, "Di")
  expect says(tab, "I dare you to make the Cy.") and frozen_count(tab) == 2
}

test "Try it myself keeps the link's name if that very link is open, also after a reload" {
  set_time_limit(120s)
  tab = open_with_monsters([12])
  rename(tab, 1, "Bob")
  tab.visit(bob_address)
  open_monster(tab, 1)
  tab.click("Try it myself")
  rename(tab, 1, "Al")
  for _ in 0..2 {
    expect listed_names(tab) == ["Al"] and says(tab, "I dare you to make the Bob.")
    tab.reload()
  }
}

test "a link that's been left no longer keeps its name, even for the same dare" {
  set_time_limit(120s)
  tab = open_with_monsters([12])
  rename(tab, 1, "Bob")
  tab.visit(bob_address)
  choose(tab, "Snail")
  open_monster(tab, 1)
  tab.click("Try it myself")
  rename(tab, 1, "Al")
  expect says(tab, "I dare you to make the Al.")
}

test "an invention that's frozen again just as it was keeps its name, and isn't listed twice" {
  set_time_limit(120s)
  tab = open_game()
  shadow = invent(tab)
  tab.type("Name", "Bob")
  tab.click("Close")
  wait(1s)
  tab.press("backspace")
  tab.click("Freeze")
  expect path_of(tab, ".frozen-shadow") == shadow
  expect says(tab, "I know what that is. It's the Bob!") and listed_names(tab) == ["Bob"]
}

test "a name still reaches the child and the link when it can't be saved" {
  set_time_limit(120s)
  tab = open_with_monsters(the_three)
  open_monster(tab, 2)
  tab.set_storage_full(true)
  tab.type("Name", "Bob")
  expect address_of(tab.value("Link")) == bob_address
  tab.click("Try it myself")
  expect says(tab, "I dare you to make the Bob.")
}

// Two tabs.

// The model is the names that were typed last, by place.
test "two tabs that name monsters at once lose no name, and closing a dialog writes none" {
  set_time_limit(120s)
  var rng = random.new(each(0..3))
  tabs = [open_with_monsters(the_three), open_game()]
  made_up: List<Text> = ["Fluffbeast", "Wobblesnatch", "Ladleopotamus"]
  var names = copy made_up
  for _ in 0..5 {
    places = [rng.below(3), rng.below(3)]
    for i, tab in tabs { open_monster(tab, places[i] + 1) }

    for _ in 0..3 {
      (i, text) = (rng.below(2), ["Al", "Bob", "Cy"][rng.below(3)])
      tabs[i].type("Name", text)
      names[places[i]] = text
      if rng.chance(0.3) {
        tabs[i].type("Name", "")
        names[places[i]] = made_up[places[i]]
      }
    }

    for tab in tabs { tab.click("Close") }

    for tab in tabs { expect listed_names(tab) == names }
  }
}

test "a monster that another tab renames during the question is still the one that's removed" {
  set_time_limit(120s)
  (one, other) = (open_with_monsters(the_three), open_game())
  one.click("Creatures")
  one.click(remove_button(2))
  rename(other, 2, "Bob")
  wait(1s)
  one.click("Remove it")
  expect lists(one, [13, 11])
}

// Removing.

test "two monsters may share a name, and only the chosen one is removed" {
  set_time_limit(120s)
  tab = open_with_monsters(the_three)
  for place in [1, 3] { rename(tab, place, "Bob") }

  expect listed_names(tab) == ["Bob", "Wobblesnatch", "Bob"]
  tab.click("Creatures")
  tab.click(remove_button(1))
  expect tab.texts(css("dialog h2")).has("Remove the Bob?")
  wait(1s)
  tab.click("Keep it")
  expect lists(tab, [13, 12, 11])
  remove(tab, 1)
  expect lists(tab, [12, 11]) and tab.texts(css(".monster strong")) == ["Wobblesnatch", "Bob"]
}

test "an invention that's been removed keeps its name on the wall, and naming doesn't put it back" {
  set_time_limit(120s)
  tab = open_with_monsters(the_three)
  _ = invent(tab)
  tab.type("Name", "Bob")
  tab.click("Close")
  tab.click("Creatures")
  remove(tab, 1)
  tab.click("Close")
  rename(tab, 1, "Al")
  expect says(tab, "I know what that is. It's the Bob!")
  tab.click("Dare a friend")
  expect tab.value("Name") == "Bob"
  tab.type("Name", "Cy")
  tab.click("Close")
  expect says(tab, "I know what that is. It's the Cy!")
  expect listed_names(tab) == ["Al", "Wobblesnatch", "Ladleopotamus"]
}

// The child, the field and the link all have this name.
fn expect_on_wall(tab: BrowserTab, called: Str) {
  expect says(tab, "I know what that is. It's the {called}!")
  tab.click("Dare a friend")
  sent = monster_in(tab.value("Link"))
  expect tab.value("Name") == called and sent.monster_name() == called
  tab.click("Close")
}

test "a removed monster keeps the name that another tab gave it" {
  set_time_limit(120s)
  (one, other) = (open_game(), open_game())
  _ = invent(one)
  if each(true, false) { one.type("Name", "Al") }
  one.click("Close")
  rename(other, 1, "Cy")
  remove_newest(each(one, other))
  expect_on_wall(one, "Cy")
  expect listed_names(one).is_empty()
}

test "a removed monster whose name another tab took away has its made-up one, and can be named" {
  set_time_limit(120s)
  (one, other) = (open_game(), open_game())
  _ = invent(one)
  made_up = one.value("Name")
  one.type("Name", "Al")
  one.click("Close")
  rename(other, 1, "")
  remove_newest(other)
  expect_on_wall(one, made_up)
  one.click("Dare a friend")
  one.type("Name", "Bob")
  one.click("Close")
  expect_on_wall(one, "Bob")
  expect listed_names(one).is_empty()
}

test "a monster that's named and removed behind its dialog is tried under its last name" {
  set_time_limit(120s)
  (one, other) = (open_with_monsters(the_three), open_game())
  open_monster(one, 1)
  rename(other, 1, "Cy")
  remove_newest(other)
  expect one.value("Name") == "Fluffbeast"
  one.click("Try it myself")
  expect says(one, "I dare you to make the Cy.")
}

test "a tab that never heard of a name keeps it when it removes the monster" {
  set_time_limit(120s)
  tab = open_with_monsters(the_three)
  open_monster(tab, 1)
  tab.click("Try it myself")
  store_monsters(
    tab,
    [monster_of(13, called: "Cy"), monster_of(12), monster_of(11)],
    is_heard: false,
  )
  remove_newest(tab)
  expect says(tab, "I dare you to make the Cy.")
}

// The model is the name that was given last. Only the first tab has the monster on its wall, as an
// invention or as a dare, and it may be redoing a thing meanwhile.
test "in any mix of naming and removing in two tabs, a monster goes by its last name" {
  set_time_limit(120s)
  var rng = random.new(each(0..8))
  tabs = [open_game(), open_game()]
  _ = invent(tabs[0])
  (made_up, is_dare) = (tabs[0].value("Name"), rng.chance(0.4))
  tabs[0].click(if is_dare { "Try it myself" } else { "Close" })
  var last_name = copy made_up, is_listed = true
  for step in 0..6 {
    wait(600ms)
    is_redoing = not is_dare and rng.chance(0.5)
    if is_redoing { tabs[0].click(thing_at(0)) }
    tab = tabs[rng.below(2)]
    if not is_listed {
      // The list goes on changing without it.
      if step % 2 == 0 {
        store_monsters(tab, monsters_of(the_three))
      } else {
        tab.store(:unsent, "scrapbook", none)
      }
    } else if step == 4 or rng.chance(0.2) {
      remove_newest(tab)
      is_listed = false
    } else {
      text: Text = if rng.chance(0.2) { "" } else { "Name {step}" }
      rename(tab, 1, text)
      last_name = if text == "" { made_up } else { text }
    }

    if is_redoing { tabs[0].press("backspace") }
    wait(2s)
    if is_dare {
      expect says(tabs[0], "I dare you to make the {last_name}.")
    } else {
      expect_on_wall(tabs[0], last_name)
    }
  }
}
