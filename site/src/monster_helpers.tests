// Ways for the page tests to save, invent, name, send and remove monsters. A place in Your monsters
// counts from 1.
import json
import test_tabs { BrowserTab, css, wait }
import ./helpers { figures, freeze_after, open_game, path_of }
import ./rules/dare { Dare, monster_of }
import ./rules/link { code_of, parse }
import ./rules/round { outline_poses }
import ./views/paths

// These are the seeds of the Fluffbeast, the Wobblesnatch and the Ladleopotamus.
pub const the_three: List<Int> = [13, 12, 11]

// Links like these have been sent, so they mustn't change.
pub const wobblesnatch_address = "/?dare=785x12.1.2.3.4.5.6.7"
pub const bob_address = "/?dare=1257x12.1.2.3.4.5.6.7n426f62"

// Saves a list as another tab would. It's spelled out here, and not by the page's own code, since
// browsers already hold such lists. Those from before monsters could be named have no `name`.
pub fn store_monsters(tab: BrowserTab, monsters: [Dare], is_heard: Bool = true) {
  entries = monsters.map(monster => {
    name: Text = if monster.name is some(given) { `,"name":` + json.encode(given) } else { "" }
    "\{\"seed\":{monster.seed},\"marks\":{json.encode(monster.marks)}{name}}"
  })

  tab.store(:unsent, "scrapbook", `{"monsters":[` + entries.join(",") + "]}", is_heard: is_heard)
}

pub fn monsters_of(seeds: [Int]) -> List<Dare> { seeds.map(seed => monster_of(seed)) }

pub fn open_with_monsters(seeds: [Int]) -> BrowserTab {
  tab = open_game()
  store_monsters(tab, monsters_of(seeds))
  tab
}

pub fn open_gallery(seeds: [Int]) -> BrowserTab {
  tab = open_with_monsters(seeds)
  tab.click("Creatures")
  tab
}

pub fn start_invention(tab: BrowserTab) {
  tab.click("Creatures")
  tab.click("Invent your own monster")
}

// Returns the shadow of the monster, and leaves its dialog open.
pub fn invent(tab: BrowserTab) -> Text {
  start_invention(tab)
  expect tab.count(css(".tracing")) == 0 and figures(tab).is_empty()
  freeze_after(tab, 900ms, count: 7)
  wait(2s)
  expect tab.count(css(".eye")) == 2  // An invention always wakes.
  tab.click("Dare a friend")
  path_of(tab, ".frozen-shadow")
}

// These begin at the game.

pub fn open_monster(tab: BrowserTab, place: Int) {
  tab.click("Creatures")
  tab.click(css(".monster:nth-child({place}) .tile"))
}

// This leaves the monster's dialog open.
pub fn link_to_newest(tab: BrowserTab) -> Text {
  open_monster(tab, 1)
  tab.value("Link")
}

pub fn rename(tab: BrowserTab, place: Int, text: Str) {
  open_monster(tab, place)
  tab.type("Name", text)
  tab.click("Close")
}

pub fn remove_newest(tab: BrowserTab) {
  tab.click("Creatures")
  remove(tab, 1)
  tab.click("Close")
}

pub fn listed_names(tab: BrowserTab) -> List<Text> {
  tab.click("Creatures")
  names = tab.texts(css(".monster strong"))
  tab.click("Close")
  names
}

// These need Creatures to be open.

pub fn remove_button(place: Int) -> Text { css(".monster:nth-child({place}) .remove") }

pub fn remove(tab: BrowserTab, place: Int) {
  tab.click(remove_button(place))
  wait(1s)
  tab.click("Remove it")
  wait(1s)
}

pub fn pictures(tab: BrowserTab) -> List<Text> {
  List.filled_by(
    tab.count(css(".monster")),
    i => path_of(tab, ".monster:nth-child({i + 1}) .invented"),
  )
}

// Your monsters has the pictures of just these, in this order.
pub fn lists(tab: BrowserTab, seeds: [Int]) -> Bool {
  pictures(tab) == monsters_of(seeds).map(it => paths.of_shadows(outline_poses(it.swings())))
}

// These write and read links.

// A link to the Wobblesnatch under another name.
pub fn address_for(text: Str) -> Text { "/?dare={code_of(monster_of(12, called: text))}" }

pub fn code_in(link: Str) -> Str { link.cut_text("?dare=").1 else panic("{link} has no code") }

pub fn address_of(link: Str) -> Text { "/?dare={code_in(link)}" }

pub fn monster_in(link: Str) -> Dare { parse(code_in(link)) else panic("{link} doesn't open") }
