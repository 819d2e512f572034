import random
import test_tabs { BrowserTab, css, wait }
import ../helpers {
  expect_in_view, figures, freeze_after, freeze_in_place, frozen_count, open_game, path_of, says,
  thing_at,
}
import ../monster_helpers {
  address_of, bob_address, invent, listed_names, lists, monster_in, monsters_of, open_monster,
  open_with_monsters, remove, remove_button, remove_newest, rename, store_monsters, the_three,
  wobblesnatch_address,
}
import ../rules/invention { monster_of }
import ../rules/name { family, odd_names }

with test_tabs

fn is_headed(tab: BrowserTab, called: Str) -> Bool {
  tab.texts(css("dialog h2")) == ["Who else can make the {called}?"]
}

test "an invention takes a name, which outlasts a reload and reaches a friend" {
  set_time_limit(120s)
  tab = open_game()
  shadow = invent(tab)
  tab.type("Name", "Noodle Dog")
  expect is_headed(tab, "Noodle Dog")
  link = tab.value("Link")
  tab.press("escape")
  expect says(tab, "I know what that is. It's the Noodle Dog!")
  tab.reload()
  expect listed_names(tab) == ["Noodle Dog"]

  friend = open_game(address_of(link), browser: "friend")
  expect says(friend, "I dare you to make the Noodle Dog.")
  expect path_of(friend, ".outline .area") == shadow
  freeze_in_place(friend, 7)
  expect figures(friend)[2] == "100" and says(friend, "That's the very same Noodle Dog!")
  expect listed_names(friend).is_empty()
}

test "an old monster can be named, and the link that was copied keeps the old name" {
  set_time_limit(120s)
  tab = open_with_monsters(the_three)
  open_monster(tab, 2)
  link = tab.value("Link")
  expect tab.value("Name") == "Wobblesnatch" and address_of(link) == wobblesnatch_address
  tab.click("Copy link")
  expect tab.is_visible("Copied.")
  tab.type("Name", "  Bob  ")
  expect not tab.is_visible("Copied.") and tab.value("Name") == "  Bob  "
  expect address_of(tab.value("Link")) == bob_address
  tab.click("Close")
  expect listed_names(tab) == ["Fluffbeast", "Bob", "Ladleopotamus"]
  tab.visit(address_of(link))
  expect says(tab, "I dare you to make the Wobblesnatch.")
  expect listed_names(tab) == ["Fluffbeast", "Bob", "Ladleopotamus"]
}

test "Copied. stays until the link changes, and the next copy has the new link" {
  tab = open_with_monsters(the_three)
  open_monster(tab, 2)
  tab.click("Copy link")
  tab.press_in("Name", "end")
  tab.press("space")
  expect tab.value("Name") == "Wobblesnatch " and tab.is_visible("Copied.")
  tab.press("2")
  expect not tab.is_visible("Copied.")
  tab.press("backspace")
  expect not tab.is_visible("Copied.")
  tab.press("3")
  tab.click("Copy link")
  expect tab.is_visible("Copied.") and tab.copied() == tab.value("Link")
}

test "a blank field brings back the made-up name and the first link, as does typing that name" {
  set_time_limit(120s)
  (tab, text) = (open_with_monsters(the_three), each("", " \u{a0}\u{3000}", "Wobblesnatch"))
  rename(tab, 2, "Bob")
  open_monster(tab, 2)
  expect tab.value("Name") == "Bob"
  tab.type("Name", text)
  expect is_headed(tab, "Wobblesnatch") and tab.value("Name") == text
  expect address_of(tab.value("Link")) == wobblesnatch_address
  tab.click("Close")
  expect listed_names(tab) == ["Fluffbeast", "Wobblesnatch", "Ladleopotamus"]
}

test "two monsters may share a name, and only the chosen one is removed" {
  set_time_limit(120s)
  tab = open_with_monsters(the_three)
  for place in [1, 3] { rename(tab, place, "Bob") }

  expect listed_names(tab) == ["Bob", "Wobblesnatch", "Bob"]
  tab.click("Creatures")
  tab.click(remove_button(1))
  expect tab.texts(css("dialog h2")).has("Remove the Bob?")
  wait(1s)
  tab.click("Keep it")
  expect lists(tab, [13, 12, 11])
  remove(tab, 1)
  expect lists(tab, [12, 11]) and tab.texts(css(".monster strong")) == ["Wobblesnatch", "Bob"]
}

test "typing doesn't play the game, and a redo makes a new monster with a made-up name" {
  set_time_limit(120s)
  tab = open_game()
  shadow = invent(tab)
  for _ in 0..4 { tab.press("shift+tab") }

  expect tab.is_focused("Name")
  for _ in 0..20 { tab.press("backspace") }

  expect tab.value("Name") == ""
  for key in "Great Grumpy Gobblers".chars {
    tab.press(if key == ' ' { "space" } else { "{key}" })
  }

  tab.press("enter")
  expect tab.value("Name") == "Great Grumpy Gobbler" and is_headed(tab, "Great Grumpy Gobbler")
  tab.press("escape")
  expect frozen_count(tab) == 7 and path_of(tab, ".frozen-shadow") == shadow
  wait(600ms)
  tab.click(thing_at(2))
  freeze_after(tab, 1s)
  wait(2s)
  tab.click("Dare a friend")
  made_up = tab.attribute("Name", "placeholder") else panic("the field has no placeholder")
  expect tab.value("Name") == made_up and not address_of(tab.value("Link")).has('n')
  tab.click("Close")
  expect listed_names(tab) == [made_up, "Great Grumpy Gobbler"]
}

test "a monster can be named and tried by touch" {
  set_time_limit(120s)
  tab = open_with_monsters(the_three)
  tab.resize(390, 800)
  tab.tap("Creatures")
  tab.tap(css(".monster:nth-child(2) .tile"))
  wait(1s)
  tab.tap("Name")
  tab.type("Name", "Bob")
  tab.tap("Try it myself")
  expect says(tab, "I dare you to make the Bob.")
  tab.reload()
  wait(2s)
  expect listed_names(tab) == ["Fluffbeast", "Bob", "Ladleopotamus"]
}

type WayOut = close | escape | click_outside | try_it | reload

test "the name stays however the dialog is left" {
  set_time_limit(120s)
  tab = open_with_monsters(the_three)
  open_monster(tab, 2)
  tab.type("Name", "Bob")
  match each(WayOut.all) {
    :close => tab.click("Close")
    :escape => tab.press("escape")
    :click_outside => {
      wait(1s)
      tab.point_at(css("dialog"), -20.0, -20.0)
      tab.pointer_down()
      tab.pointer_up()
    }
    :try_it => tab.click("Try it myself")
    :reload => tab.reload()
  }

  wait(1s)
  expect tab.count(css("dialog")) == 0 and frozen_count(tab) == 0
  expect listed_names(tab) == ["Fluffbeast", "Bob", "Ladleopotamus"]
}

test "naming a monster leaves a redo behind the dialog as it was, and the best scores" {
  set_time_limit(120s)
  tab = open_with_monsters(the_three)
  freeze_after(tab, 1s, count: 8)
  tab.click(thing_at(2))
  (shadow, album) = (path_of(tab, ".frozen-shadow"), tab.stored(:local, "album"))
  open_monster(tab, 2)
  wait(1s)
  tab.focus("Name")
  for key in ["end", "backspace", "space", "enter", "escape"] { tab.press(key) }

  expect tab.is_visible("Put back") and path_of(tab, ".frozen-shadow") == shadow
  expect album is not none and tab.stored(:local, "album") == album
  expect listed_names(tab) == ["Fluffbeast", "Wobblesnatc", "Ladleopotamus"]
}

test "Try it myself follows a new name, but a link keeps its own" {
  set_time_limit(120s)
  tab = open_with_monsters(the_three)
  tab.visit(bob_address)
  expect listed_names(tab) == ["Fluffbeast", "Wobblesnatch", "Ladleopotamus"]
  rename(tab, 2, "Al")
  expect says(tab, "I dare you to make the Bob.")
  open_monster(tab, 2)
  tab.click("Try it myself")
  expect says(tab, "I dare you to make the Al.")
  wait(1s)
  freeze_after(tab, 300ms, count: 2)
  rename(tab, 2, "Cy")
  rename(tab, 1, "Di")
  expect says(tab, "I dare you to make the Cy.") and frozen_count(tab) == 2
}

test "an invention that's frozen again just as it was keeps its name, and isn't listed twice" {
  set_time_limit(120s)
  tab = open_game()
  shadow = invent(tab)
  tab.type("Name", "Bob")
  tab.click("Close")
  wait(1s)
  tab.press("backspace")
  tab.click("Freeze")
  expect path_of(tab, ".frozen-shadow") == shadow
  expect says(tab, "I know what that is. It's the Bob!") and listed_names(tab) == ["Bob"]
}

test "an invention that's been removed keeps its name on the wall, and naming doesn't put it back" {
  set_time_limit(120s)
  tab = open_with_monsters(the_three)
  _ = invent(tab)
  tab.type("Name", "Bob")
  tab.click("Close")
  tab.click("Creatures")
  remove(tab, 1)
  tab.click("Close")
  rename(tab, 1, "Al")
  expect says(tab, "I know what that is. It's the Bob!")
  tab.click("Dare a friend")
  expect tab.value("Name") == "Bob"
  tab.type("Name", "Cy")
  tab.click("Close")
  expect says(tab, "I know what that is. It's the Cy!")
  expect listed_names(tab) == ["Al", "Wobblesnatch", "Ladleopotamus"]
}

test "a name still reaches the child and the link when it can't be saved" {
  set_time_limit(120s)
  tab = open_with_monsters(the_three)
  open_monster(tab, 2)
  tab.set_storage_full(true)
  tab.type("Name", "Bob")
  expect address_of(tab.value("Link")) == bob_address
  tab.click("Try it myself")
  expect says(tab, "I dare you to make the Bob.")
}

test "a monster that another tab renames during the question is still the one that's removed" {
  set_time_limit(120s)
  (one, other) = (open_with_monsters(the_three), open_game())
  one.click("Creatures")
  one.click(remove_button(2))
  rename(other, 2, "Bob")
  wait(1s)
  one.click("Remove it")
  expect lists(one, [13, 11])
}

// The model is the names that were typed last, by place.
test "two tabs that name monsters at once lose no name, and closing a dialog writes none" {
  set_time_limit(120s)
  var rng = random.new(each(0..3))
  tabs = [open_with_monsters(the_three), open_game()]
  made_up: List<Text> = ["Fluffbeast", "Wobblesnatch", "Ladleopotamus"]
  var names = copy made_up
  for _ in 0..5 {
    places = [rng.below(3), rng.below(3)]
    for i, tab in tabs { open_monster(tab, places[i] + 1) }

    for _ in 0..3 {
      (i, text) = (rng.below(2), ["Al", "Bob", "Cy"][rng.below(3)])
      tabs[i].type("Name", text)
      names[places[i]] = text
      if rng.chance(0.3) {
        tabs[i].type("Name", "")
        names[places[i]] = made_up[places[i]]
      }
    }

    for tab in tabs { tab.click("Close") }

    for tab in tabs { expect listed_names(tab) == names }
  }
}

test "a full field takes no key, and keeps its caret and the end of its name" {
  tab = open_with_monsters(the_three)
  tab.resize(1280, 800)
  open_monster(tab, 2)
  tab.type("Name", "Great Grumpy Gobbler")
  for key in ["home", "right", "x", "y"] { tab.press(key) }

  expect tab.value("Name") == "Great Grumpy Gobbler"
  for key in ["backspace", "T"] { tab.press(key) }

  expect tab.value("Name") == "Treat Grumpy Gobbler" and is_headed(tab, "Treat Grumpy Gobbler")
}

test "the field takes 20 characters of a paste, and cuts none in two" {
  (tab, character) = (open_with_monsters(the_three), each("恐", "कि", "🦖", family))
  open_monster(tab, 2)
  tab.type("Name", "")
  tab.paste("Name", character.repeat(25))
  expect tab.value("Name") == character.repeat(20) and is_headed(tab, character.repeat(20))
}

test "a friend sees any name as it was given, and as plain text" {
  set_time_limit(120s)
  (tab, friend) = (open_with_monsters(the_three), open_game(browser: "friend"))
  for text in odd_names {
    open_monster(tab, 2)
    tab.type("Name", text)
    friend.visit(address_of(tab.value("Link")))
    tab.reload()

    // `texts` reads a run of spaces as one. The next test measures them.
    shown = text.replace("   ", " ")
    expect says(friend, "I dare you to make the {shown}.")
    expect friend.texts(css(".speech *")) == [shown] and friend.count(css(".speech *")) == 1
    expect listed_names(tab) == ["Fluffbeast", shown, "Ladleopotamus"]
  }
}

fn address_for(text: Str) -> Text { "/?dare={monster_of(12, called: text).code()}" }

test "the spaces inside a name all show" {
  [one, three] = ["Noodle Dog", "Noodle   Dog"].map(text => {
    open_game(address_for(text)).bounding_box(css(".speech bdi")).width
  }) else panic("there are two names")

  expect three > one + 5.0
}

test "a wide name leaves the game in view, in a window of any shape" {
  set_time_limit(4m)
  text = each("W".repeat(15), "W".repeat(20), "🦖".repeat(20))
  tab = open_game(address_for(text))
  for is_over in [false, true] {
    if is_over {
      freeze_in_place(tab, 3)
      freeze_after(tab, 2s, count: 4)
      expect says(tab, "It's my {text}! It's only a bit wonky.")
    }

    for width in [320, 480, 513, 640, 993] {
      for height in [320, 449, 481, 609] {
        tab.resize(width, height)
        expect_in_view(tab, width, height)
      }
    }
  }
}

test "a wide name fits its dialog, its tile and the question on a narrow screen" {
  set_time_limit(120s)
  tab = open_with_monsters(the_three)
  tab.resize(320, 568)
  open_monster(tab, 2)
  tab.type("Name", "W".repeat(20))
  expect not tab.overflows_horizontally(css("dialog"))
  tab.click("Close")
  tab.click("Creatures")
  expect not tab.overflows_horizontally(css("dialog"))
  tiles = tab.bounding_boxes(css(".monster .tile > svg"))
  expect tiles[0].y == tiles[1].y and tiles[0].width == tiles[1].width
  tab.click(remove_button(2))
  expect not tab.overflows_horizontally(css("dialog:not(.gallery)"))
}

test "the heading, the field and the buttons show together on a phone that's held sideways" {
  tab = open_with_monsters(the_three)
  tab.resize(568, 320)
  open_monster(tab, 2)
  wait(1s)
  frame = tab.bounding_box(css("dialog"))
  for target in [css("dialog h2"), "Name", "Copy link"] {
    box = tab.bounding_box(target)
    expect frame.y <= box.y and box.y + box.height <= frame.y + frame.height
  }
}

// The child, the field and the link all have this name.
fn expect_on_wall(tab: BrowserTab, called: Str) {
  expect says(tab, "I know what that is. It's the {called}!")
  tab.click("Dare a friend")
  sent = monster_in(tab.value("Link"))
  expect tab.value("Name") == called and sent.monster_name() == called
  tab.click("Close")
}

test "a removed monster keeps the name that another tab gave it" {
  set_time_limit(120s)
  (one, other) = (open_game(), open_game())
  _ = invent(one)
  if each(true, false) { one.type("Name", "Al") }
  one.click("Close")
  rename(other, 1, "Cy")
  remove_newest(each(one, other))
  expect_on_wall(one, "Cy")
  expect listed_names(one).is_empty()
}

test "a removed monster whose name another tab took away has its made-up one, and can be named" {
  set_time_limit(120s)
  (one, other) = (open_game(), open_game())
  _ = invent(one)
  made_up = one.value("Name")
  one.type("Name", "Al")
  one.click("Close")
  rename(other, 1, "")
  remove_newest(other)
  expect_on_wall(one, made_up)
  one.click("Dare a friend")
  one.type("Name", "Bob")
  one.click("Close")
  expect_on_wall(one, "Bob")
  expect listed_names(one).is_empty()
}

// The model is the name that was given last. Only the first tab has the monster on its wall, as an
// invention or as a dare, and it may be redoing a thing meanwhile.
test "in any mix of naming and removing in two tabs, a monster goes by its last name" {
  set_time_limit(120s)
  var rng = random.new(each(0..8))
  tabs = [open_game(), open_game()]
  _ = invent(tabs[0])
  (made_up, is_dare) = (tabs[0].value("Name"), rng.chance(0.4))
  tabs[0].click(if is_dare { "Try it myself" } else { "Close" })
  var last_name = copy made_up, is_listed = true
  for step in 0..6 {
    wait(600ms)
    is_redoing = not is_dare and rng.chance(0.5)
    if is_redoing { tabs[0].click(thing_at(0)) }
    tab = tabs[rng.below(2)]
    if not is_listed {
      // The list goes on changing without it.
      if step % 2 == 0 {
        store_monsters(tab, monsters_of(the_three))
      } else {
        tab.store(:unsent, "scrapbook", none)
      }
    } else if step == 4 or rng.chance(0.2) {
      remove_newest(tab)
      is_listed = false
    } else {
      text: Text = if rng.chance(0.2) { "" } else { "Name {step}" }
      rename(tab, 1, text)
      last_name = if text == "" { made_up } else { text }
    }

    if is_redoing { tabs[0].press("backspace") }
    wait(2s)
    if is_dare {
      expect says(tabs[0], "I dare you to make the {last_name}.")
    } else {
      expect_on_wall(tabs[0], last_name)
    }
  }
}

test "a monster that's named and removed behind its dialog is tried under its last name" {
  set_time_limit(120s)
  (one, other) = (open_with_monsters(the_three), open_game())
  open_monster(one, 1)
  rename(other, 1, "Cy")
  remove_newest(other)
  expect one.value("Name") == "Fluffbeast"
  one.click("Try it myself")
  expect says(one, "I dare you to make the Cy.")
}

test "a tab that never heard of a name keeps it when it removes the monster" {
  set_time_limit(120s)
  tab = open_with_monsters(the_three)
  open_monster(tab, 1)
  tab.click("Try it myself")
  store_monsters(
    tab,
    [monster_of(13, called: "Cy"), monster_of(12), monster_of(11)],
    is_heard: false,
  )
  remove_newest(tab)
  expect says(tab, "I dare you to make the Cy.")
}
