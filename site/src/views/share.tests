import crc
import test_tabs { BrowserTab, becomes_true, css, wait }
import ../helpers { choose, figures, freeze_in_place, open_game, path_of }
import ../monster_helpers {
  address_of, bob_address, code_in, invent, link_to_newest, open_with_monsters, start_invention,
  store_monsters, wobblesnatch_address,
}

with test_tabs

test "the link to an invented monster opens with its shadow as the outline" {
  set_time_limit(120s)
  tab = open_game()
  shadow = invent(tab)
  tab.click("Copy link")
  link = tab.value("Link")
  expect tab.copied() == link and tab.is_visible("Copied.")
  tab.click("Try it myself")
  expect path_of(tab, ".outline .area") == shadow
  ["http:" | "https:", "", _, address] =
    link.split('/').list() else panic("{link} isn't a whole link")
  tab.visit("/{address}")
  expect path_of(tab, ".outline .area") == shadow
}

test "an inventor who tries their monster first can still send it" {
  set_time_limit(120s)
  tab = open_game()
  _ = invent(tab)
  link = tab.value("Link")
  tab.click("Try it myself")
  expect link_to_newest(tab) == link
}

type Step = reload | unfreeze | start_over | choose_creature | invent_another | open_link

fn take_step(tab: BrowserTab, step: Step) {
  wait(600ms)
  match step {
    :reload => tab.reload()
    :unfreeze => tab.press("backspace")
    :start_over => if tab.is_enabled("Start over") { tab.click("Start over") }
    :choose_creature => choose(tab, "Snail")
    :invent_another => start_invention(tab)
    :open_link => tab.visit("/?dare=42-900-1500-1200-2000-700-800-1000")
  }
}

test "whatever its inventor does next, a finished monster can be seen and sent" {
  set_time_limit(120s)
  tab = open_game()
  shadow = invent(tab)
  link = tab.value("Link")
  tab.click("Close")
  take_step(tab, each(Step.all))
  expect link_to_newest(tab) == link
  tab.click("Try it myself")
  expect path_of(tab, ".outline .area") == shadow
  for step in Step.all { take_step(tab, step) }

  expect link_to_newest(tab) == link
}

test "two tabs keep each other's monsters, and show them newest first" {
  set_time_limit(120s)
  (one, other) = (open_game(), open_game())
  (first, second) = (invent(one), invent(other))
  expect first != second
  for tab in [one, other] {
    tab.click("Close")
    tab.click("Creatures")
    expect tab.count(css(".monster")) == 2
    expect path_of(tab, ".monster:first-child .invented") == second
    expect path_of(tab, ".monster:last-child .invented") == first
  }
}

test "the oldest of many monsters can be reached and sent" {
  set_time_limit(120s)
  tab = open_with_monsters(List.filled_by(13, seed => seed))
  tab.click("Creatures")
  for count in [6, 12] {
    expect tab.count(css(".monster")) == count
    tab.press_in("Older monsters", "enter")
  }

  expect tab.count(css(".monster")) == 13 and not tab.is_visible("Older monsters")
  tab.press("enter")
  expect tab.value("Link").ends_with("?dare=785x12.1.2.3.4.5.6.7") and tab.is_focused("Copy link")
}

// link.tests has more links, but only a page test runs the JavaScript that's shipped. The
// checksum was recorded from the first release, and mustn't change.
test "the page draws the same outline as ever for a link that was already sent" {
  tab = open_game("/?dare=42-0-8999-1200-3000-4500-77-6000")
  expect tab.is_visible("“I dare you to make the Ladlesnatch.”")
  expect crc.crc32(0, path_of(tab, ".outline .area")) == 515_540_847
}

test "a dare can be won, isn't saved as a creature, and can be left behind" {
  tab = open_game("/?dare=42-900-1500-1200-2000-700-800-1000")
  freeze_in_place(tab, 7)
  expect figures(tab) == ["+100", "−0", "100"]
  wait(2s)
  tab.click("More creatures")
  expect tab.count(css(".best-shadow")) == 0 and tab.count(css(".monster")) == 0
  tab.click(css(".tile strong", text: "Dragon"))
  tab.reload()
  expect tab.is_visible("“I want a dragon. An ENORMOUS one.”")
}

test "a dare swings at 0.9 ticks a millisecond" {
  tab = open_game("/?dare=42-4500-1-2-3-4-5-6")
  wait(4700ms)
  expect becomes_true(800ms, () => path_of(tab, ".swinging-shadow") == path_of(tab, ".hint .area"))
}

test "a damaged link says so, and offers the dragon" {
  tab = open_game("/?dare=42-900-15")
  expect tab.is_visible("“That link got tangled. Make me a dragon instead!”")
  choose(tab, "Snail")
  expect tab.is_visible("“Now a snail as big as a bus.”")
}

const tangled = "“That link got tangled. Make me a dragon instead!”"

// The address that the page gives out for the Ladlesnatch, which an earlier release has kept.
fn ladlesnatch_address(tab: BrowserTab) -> Text {
  store_monsters(tab, [Dare { seed: 42, marks: [0, 8999, 1200, 3000, 4500, 77, 6000] }])
  address_of(link_to_newest(tab))
}

test "a link that has lost its last digit doesn't open as another monster" {
  set_time_limit(120s)
  tab = open_game()
  address = ladlesnatch_address(tab)
  tab.visit(address.first_bytes(address.size - 1))
  expect tab.texts(css(".speech")) == [tangled]
}

// Links like this one have been sent, so it mustn't change.
test "a monster that was kept earlier gives a sealed link, which opens as the same monster" {
  set_time_limit(120s)
  tab = open_game()
  address = ladlesnatch_address(tab)
  expect address == "/?dare=1598x42.0.8999.1200.3000.4500.77.6000"
  tab.visit(address)
  expect tab.is_visible("“I dare you to make the Ladlesnatch.”")
  expect crc.crc32(0, path_of(tab, ".outline .area")) == 515_540_847
}

test "an invention's link opens under its name, and gives the dragon if it's cut anywhere" {
  set_time_limit(4m)
  tab = open_game()
  dragon = path_of(tab, ".outline .area")
  shadow = invent(tab)
  name = (tab.texts(css("dialog h2"))[0].cut_last(' ').1 else "").replace("?", "")
  link = tab.value("Link")
  code = code_in(link)
  tab.visit("/?dare={code}")
  expect tab.is_visible("“I dare you to make the {name}.”")
  expect path_of(tab, ".outline .area") == shadow
  for size in 0..code.size {
    tab.visit("/?dare={code[..size]}")
    expect tab.texts(css(".speech")) == [tangled] and path_of(tab, ".outline .area") == dragon
  }
}

// link.tests tries every digit. In an address, a % takes the next two characters with it.
test "a link that has any one character changed says that it got tangled" {
  set_time_limit(4m)
  (code, other) = ("1598x42.0.8999.1200.3000.4500.77.6000", each("5", "%"))
  tab = open_game()
  for at in 0..code.size {
    changed = "{code[..at]}{other}{code[at + 1..]}"
    tab.visit("/?dare={changed}")
    expect (tab.texts(css(".speech")) == [tangled]) == (changed != code)
  }
}

test "a link with a name opens under that name, with the same outline" {
  tab = open_game(wobblesnatch_address)
  outline = path_of(tab, ".outline .area")
  tab.visit(bob_address)
  expect tab.texts(css(".speech")) == ["“I dare you to make the Bob.”"]
  expect path_of(tab, ".outline .area") == outline
}

test "a link that has lost any of its name says that it got tangled" {
  set_time_limit(120s)
  tab = open_game()
  for lost in 1..=7 {
    tab.visit(bob_address[..bob_address.size - lost])
    expect tab.texts(css(".speech")) == [tangled]
  }
}
