import test_tabs { BrowserTab, css, wait }
import ../helpers {
  figures, freeze_after, freeze_in_place, frozen_count, open_game, path_of, thing_at,
}
import ./gallery { lists, remove, remove_button }
import ./share { bob_address, invent }

with test_tabs

// This is how the release before names saved the Fluffbeast, Wobblesnatch and Ladleopotamus.
const the_three: Text = `{"monsters":[{"seed":13,"marks":[1,2,3,4,5,6,7]},`
  + `{"seed":12,"marks":[1,2,3,4,5,6,7]},{"seed":11,"marks":[1,2,3,4,5,6,7]}]}`

const wobblesnatch_address = "/?dare=785x12.1.2.3.4.5.6.7"

fn open_the_three() -> BrowserTab {
  tab = open_game()
  tab.store(:unsent, "scrapbook", the_three)
  tab
}

// The place counts from 1.
fn open_monster(tab: BrowserTab, place: Int) {
  tab.click("Creatures")
  tab.click(css(".monster:nth-child({place}) .tile"))
}

fn rename(tab: BrowserTab, place: Int, text: Str) {
  open_monster(tab, place)
  tab.type("Name", text)
  tab.click("Close")
}

fn listed(tab: BrowserTab) -> List<Text> {
  tab.click("Creatures")
  names = tab.texts(css(".monster strong"))
  tab.click("Close")
  names
}

fn address_of(link: Str) -> Text { "/?{link.cut('?').1 else panic("{link} has no code")}" }

fn says(tab: BrowserTab, line: Str) -> Bool { tab.texts(css(".speech")) == ["“{line}”"] }

fn is_headed(tab: BrowserTab, called: Str) -> Bool {
  tab.texts(css("dialog h2")) == ["Who else can make the {called}?"]
}

test "an invention takes a name, which outlasts a reload and reaches a friend" {
  set_time_limit(120s)
  tab = open_game()
  shadow = invent(tab)
  tab.type("Name", "Noodle Dog")
  expect is_headed(tab, "Noodle Dog")
  link = tab.value("Link")
  tab.press("escape")
  expect says(tab, "I know what that is. It's the Noodle Dog!")
  tab.reload()
  expect listed(tab) == ["Noodle Dog"]

  friend = open_game(address_of(link), browser: "friend")
  expect says(friend, "I dare you to make the Noodle Dog.")
  expect path_of(friend, ".outline .area") == shadow
  freeze_in_place(friend, 7)
  expect figures(friend)[2] == "100" and says(friend, "That's the very same Noodle Dog!")
  expect listed(friend).is_empty()
}

test "an old monster can be named, and the link that was copied keeps the old name" {
  set_time_limit(120s)
  tab = open_the_three()
  open_monster(tab, 2)
  link = tab.value("Link")
  expect tab.value("Name") == "Wobblesnatch" and address_of(link) == wobblesnatch_address
  tab.click("Copy link")
  expect tab.is_visible("Copied.")
  tab.type("Name", "  Bob  ")
  expect not tab.is_visible("Copied.") and tab.value("Name") == "  Bob  "
  expect address_of(tab.value("Link")) == bob_address
  tab.click("Close")
  expect listed(tab) == ["Fluffbeast", "Bob", "Ladleopotamus"]
  tab.visit(address_of(link))
  expect says(tab, "I dare you to make the Wobblesnatch.")
  expect listed(tab) == ["Fluffbeast", "Bob", "Ladleopotamus"]
}

test "Copied. stays until the link changes, and the next copy has the new link" {
  tab = open_the_three()
  open_monster(tab, 2)
  tab.click("Copy link")
  tab.press_in("Name", "end")
  tab.press("space")
  expect tab.value("Name") == "Wobblesnatch " and tab.is_visible("Copied.")
  tab.press("2")
  expect not tab.is_visible("Copied.")
  tab.press("backspace")
  expect not tab.is_visible("Copied.")
  tab.press("3")
  tab.click("Copy link")
  expect tab.is_visible("Copied.") and tab.copied() == tab.value("Link")
}

test "a blank field brings back the made-up name and the first link, as does typing that name" {
  set_time_limit(120s)
  (tab, text) = (open_the_three(), each("", " \u{a0}\u{3000}", "Wobblesnatch"))
  rename(tab, 2, "Bob")
  open_monster(tab, 2)
  expect tab.value("Name") == "Bob"
  tab.type("Name", text)
  expect is_headed(tab, "Wobblesnatch") and tab.value("Name") == text
  expect address_of(tab.value("Link")) == wobblesnatch_address
  tab.click("Close")
  expect listed(tab) == ["Fluffbeast", "Wobblesnatch", "Ladleopotamus"]
}

test "two monsters may share a name, and only the chosen one is removed" {
  set_time_limit(120s)
  tab = open_the_three()
  for place in [1, 3] { rename(tab, place, "Bob") }

  expect listed(tab) == ["Bob", "Wobblesnatch", "Bob"]
  tab.click("Creatures")
  tab.click(remove_button(1))
  expect tab.texts(css("dialog h2")).has("Remove the Bob?")
  wait(1s)
  tab.click("Keep it")
  expect lists(tab, [13, 12, 11])
  remove(tab, 1)
  expect lists(tab, [12, 11]) and tab.texts(css(".monster strong")) == ["Wobblesnatch", "Bob"]
}

test "typing doesn't play the game, and a redo makes a new monster with a made-up name" {
  set_time_limit(120s)
  tab = open_game()
  shadow = invent(tab)
  for _ in 0..4 { tab.press("shift+tab") }

  expect tab.is_focused("Name")
  for _ in 0..20 { tab.press("backspace") }

  expect tab.value("Name") == ""
  for key in "Great Grumpy Gobblers".chars {
    tab.press(if key == ' ' { "space" } else { "{key}" })
  }

  tab.press("enter")
  expect tab.value("Name") == "Great Grumpy Gobbler" and is_headed(tab, "Great Grumpy Gobbler")
  tab.press("escape")
  expect frozen_count(tab) == 7 and path_of(tab, ".frozen-shadow") == shadow
  tab.click(thing_at(2))
  freeze_after(tab, 1s)
  wait(2s)
  tab.click("Dare a friend")
  made_up = tab.attribute("Name", "placeholder") else panic("the field has no placeholder")
  expect tab.value("Name") == made_up and not address_of(tab.value("Link")).has('n')
  tab.click("Close")
  expect listed(tab) == [made_up, "Great Grumpy Gobbler"]
}

test "a monster can be named and tried by touch" {
  set_time_limit(120s)
  tab = open_the_three()
  tab.resize(390, 800)
  tab.tap("Creatures")
  tab.tap(css(".monster:nth-child(2) .tile"))
  wait(1s)
  tab.tap("Name")
  tab.type("Name", "Bob")
  tab.tap("Try it myself")
  expect says(tab, "I dare you to make the Bob.")
  tab.reload()
  wait(2s)
  expect listed(tab) == ["Fluffbeast", "Bob", "Ladleopotamus"]
}
