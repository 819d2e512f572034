// Naming a monster in the dialog that shares it. ../names.tests has what it's called afterward.
import test_tabs { BrowserTab, css, wait }
import ../helpers {
  figures, freeze_after, freeze_in_place, frozen_count, open_game, path_of, says, thing_at,
}
import ../monster_helpers {
  address_for, address_of, bob_address, invent, listed_names, open_monster, open_with_monsters,
  rename, the_three, wobblesnatch_address,
}
import ../rules/name { family, odd_names }

with test_tabs

fn is_headed(tab: BrowserTab, called: Str) -> Bool {
  tab.texts(css("dialog h2")) == ["Who else can make the {called}?"]
}

// Giving a name.

test "an invention takes a name, which outlasts a reload and reaches a friend" {
  set_time_limit(120s)
  tab = open_game()
  shadow = invent(tab)
  tab.type("Name", "Noodle Dog")
  expect is_headed(tab, "Noodle Dog")
  link = tab.value("Link")
  tab.press("escape")
  expect says(tab, "I know what that is. It's the Noodle Dog!")
  tab.reload()
  expect listed_names(tab) == ["Noodle Dog"]

  friend = open_game(address_of(link), browser: "friend")
  expect says(friend, "I dare you to make the Noodle Dog.")
  expect path_of(friend, ".outline .area") == shadow
  freeze_in_place(friend, 7)
  expect figures(friend)[2] == "100" and says(friend, "That's the very same Noodle Dog!")
  expect listed_names(friend).is_empty()
}

test "an old monster can be named, and the link that was copied keeps the old name" {
  set_time_limit(120s)
  tab = open_with_monsters(the_three)
  open_monster(tab, 2)
  link = tab.value("Link")
  expect tab.value("Name") == "Wobblesnatch" and address_of(link) == wobblesnatch_address
  tab.click("Copy link")
  expect tab.is_visible("Copied.")
  tab.type("Name", "  Bob  ")
  expect not tab.is_visible("Copied.") and tab.value("Name") == "  Bob  "
  expect address_of(tab.value("Link")) == bob_address
  tab.click("Close")
  expect listed_names(tab) == ["Fluffbeast", "Bob", "Ladleopotamus"]
  tab.visit(address_of(link))
  expect says(tab, "I dare you to make the Wobblesnatch.")
  expect listed_names(tab) == ["Fluffbeast", "Bob", "Ladleopotamus"]
}

test "a monster can be named and tried by touch" {
  set_time_limit(120s)
  tab = open_with_monsters(the_three)
  tab.resize(390, 800)
  tab.tap("Creatures")
  tab.tap(css(".monster:nth-child(2) .tile"))
  wait(1s)
  tab.tap("Name")
  tab.type("Name", "Bob")
  tab.tap("Try it myself")
  expect says(tab, "I dare you to make the Bob.")
  tab.reload()
  wait(2s)
  expect listed_names(tab) == ["Fluffbeast", "Bob", "Ladleopotamus"]
}

test "a blank field brings back the made-up name and the first link, as does typing that name" {
  set_time_limit(120s)
  (tab, text) = (open_with_monsters(the_three), each("", " \u{a0}\u{3000}", "Wobblesnatch"))
  rename(tab, 2, "Bob")
  open_monster(tab, 2)
  expect tab.value("Name") == "Bob"
  tab.type("Name", text)
  expect is_headed(tab, "Wobblesnatch") and tab.value("Name") == text
  expect address_of(tab.value("Link")) == wobblesnatch_address
  tab.click("Close")
  expect listed_names(tab) == ["Fluffbeast", "Wobblesnatch", "Ladleopotamus"]
}

type WayOut = close | escape | click_outside | try_it | reload

test "the name stays however the dialog is left" {
  set_time_limit(120s)
  tab = open_with_monsters(the_three)
  open_monster(tab, 2)
  tab.type("Name", "Bob")
  match each(WayOut.all) {
    :close => tab.click("Close")
    :escape => tab.press("escape")
    :click_outside => {
      wait(1s)
      tab.point_at(css("dialog"), -20.0, -20.0)
      tab.pointer_down()
      tab.pointer_up()
    }
    :try_it => tab.click("Try it myself")
    :reload => tab.reload()
  }

  wait(1s)
  expect tab.count(css("dialog")) == 0 and frozen_count(tab) == 0
  expect listed_names(tab) == ["Fluffbeast", "Bob", "Ladleopotamus"]
}

// The field.

test "a full field takes no key, and keeps its caret and the end of its name" {
  tab = open_with_monsters(the_three)
  tab.resize(1280, 800)
  open_monster(tab, 2)
  tab.type("Name", "Great Grumpy Gobbler")
  for key in ["home", "right", "x", "y"] { tab.press(key) }

  expect tab.value("Name") == "Great Grumpy Gobbler"
  for key in ["backspace", "T"] { tab.press(key) }

  expect tab.value("Name") == "Treat Grumpy Gobbler" and is_headed(tab, "Treat Grumpy Gobbler")
}

test "the field takes 20 characters of a paste, and cuts none in two" {
  (tab, character) = (open_with_monsters(the_three), each("恐", "कि", "🦖", family))
  open_monster(tab, 2)
  tab.type("Name", "")
  tab.paste("Name", character.repeat(25))
  expect tab.value("Name") == character.repeat(20) and is_headed(tab, character.repeat(20))
}

test "typing doesn't play the game, and a redo makes a new monster with a made-up name" {
  set_time_limit(120s)
  tab = open_game()
  shadow = invent(tab)
  for _ in 0..4 { tab.press("shift+tab") }

  expect tab.is_focused("Name")
  for _ in 0..20 { tab.press("backspace") }

  expect tab.value("Name") == ""
  for key in "Great Grumpy Gobblers".chars {
    tab.press(if key == ' ' { "space" } else { "{key}" })
  }

  tab.press("enter")
  expect tab.value("Name") == "Great Grumpy Gobbler" and is_headed(tab, "Great Grumpy Gobbler")
  tab.press("escape")
  expect frozen_count(tab) == 7 and path_of(tab, ".frozen-shadow") == shadow
  wait(600ms)
  tab.click(thing_at(2))
  freeze_after(tab, 1s)
  wait(2s)
  tab.click("Dare a friend")
  made_up = tab.attribute("Name", "placeholder") else panic("the field has no placeholder")
  expect tab.value("Name") == made_up and not address_of(tab.value("Link")).has('n')
  tab.click("Close")
  expect listed_names(tab) == [made_up, "Great Grumpy Gobbler"]
}

test "naming a monster leaves a redo behind the dialog as it was, and the best scores" {
  set_time_limit(120s)
  tab = open_with_monsters(the_three)
  freeze_after(tab, 1s, count: 8)
  tab.click(thing_at(2))
  (shadow, album) = (path_of(tab, ".frozen-shadow"), tab.stored(:local, "album"))
  open_monster(tab, 2)
  wait(1s)
  tab.focus("Name")
  for key in ["end", "backspace", "space", "enter", "escape"] { tab.press(key) }

  expect tab.is_visible("Put back") and path_of(tab, ".frozen-shadow") == shadow
  expect album is not none and tab.stored(:local, "album") == album
  expect listed_names(tab) == ["Fluffbeast", "Wobblesnatc", "Ladleopotamus"]
}

// Sending the name.

test "Copied. stays until the link changes, and the next copy has the new link" {
  tab = open_with_monsters(the_three)
  open_monster(tab, 2)
  tab.click("Copy link")
  tab.press_in("Name", "end")
  tab.press("space")
  expect tab.value("Name") == "Wobblesnatch " and tab.is_visible("Copied.")
  tab.press("2")
  expect not tab.is_visible("Copied.")
  tab.press("backspace")
  expect not tab.is_visible("Copied.")
  tab.press("3")
  tab.click("Copy link")
  expect tab.is_visible("Copied.") and tab.copied() == tab.value("Link")
}

test "a friend sees any name as it was given, and as plain text" {
  set_time_limit(120s)
  (tab, friend) = (open_with_monsters(the_three), open_game(browser: "friend"))
  for text in odd_names {
    open_monster(tab, 2)
    tab.type("Name", text)
    friend.visit(address_of(tab.value("Link")))
    tab.reload()

    // `texts` reads a run of spaces as one. The next test measures them.
    shown = text.replace("   ", " ")
    expect says(friend, "I dare you to make the {shown}.")
    expect friend.texts(css(".speech *")) == [shown] and friend.count(css(".speech *")) == 1
    expect listed_names(tab) == ["Fluffbeast", shown, "Ladleopotamus"]
  }
}

test "the spaces inside a name all show" {
  [one, three] = ["Noodle Dog", "Noodle   Dog"].map(text => {
    open_game(address_for(text)).bounding_box(css(".speech bdi")).width
  }) else panic("there are two names")

  expect three > one + 5.0
}
