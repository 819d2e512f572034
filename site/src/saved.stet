// What the browser remembers between visits.
import browser
import json { Json }
import storage
import ./rules/album { Album, Attempt }
import ./rules/creature { Creature }
import ./rules/invention { Dare }
import ./rules/scrapbook { Scrapbook }

pub data Settings { has_hints: Bool = true, has_sound: Bool = true }
Settings is Json

live album_slot = storage.slot("album", Album())
live settings_slot = storage.slot("settings", Settings {})

// These go in the area that outlasts a crash. What a crash took comes back a moment after the page
// opens, so nothing is written here until the player does something.
live album_backup_slot = storage.slot("album_backup", Album(), area: :unsent)
live scrapbook_slot = storage.slot("scrapbook", Scrapbook(), area: :unsent)

// Either may have the better try, since earlier releases know only the first.
live best_tries = @album_backup_slot.value.merged(@album_slot.value)

// The monsters that this tab has made or opened. One that's removed may still be on the wall, and
// goes by its name here.
var in_use = Scrapbook()

pub live settings = @settings_slot.value
pub live monsters = @scrapbook_slot.value.monsters

pub fn best_at(creature: Creature) -> Attempt? { @best_tries.best_at(creature.name) }

pub fn record(creature: Creature, attempt: Attempt) {
  @album_slot.change(it => it.record(creature.name, attempt))
  latest = @album_slot.value
  @album_backup_slot.change(it => it = it.merged(latest))
}

pub fn with_present_name(monster: Dare) -> Dare {
  @scrapbook_slot.value.find(monster) else @in_use.find(monster) else monster
}

pub fn follow(monster: Dare) { @in_use.keep(monster) }

// A tab that wakes up finds only the newest list in its slot, and the monster may be gone from
// that. But it's still sent each change that it slept through.
task follow_other_tabs {
  window.on_storage(change => {
    if @in_use.monsters.is_empty() or change.key?.ends_with("scrapbook") != true { return }
    for text in [change.old_value, change.new_value] {
      if json.try_decode<Scrapbook>(text else continue) is some(book) { @in_use.take_names(book) }
    }
  })
}

pub fn keep(monster: Dare) {
  follow(monster)
  @scrapbook_slot.change(it => it.keep(monster))
}

pub fn rename(named: Dare) {
  @in_use.rename(named)
  @scrapbook_slot.change(it => it.rename(named))
}

pub fn remove(monster: Dare) {
  @scrapbook_slot.read_again()
  @in_use.take_names(@scrapbook_slot.value)
  @scrapbook_slot.change(it => it.remove(monster))
}

pub fn toggle_hints() { @settings_slot.change(it => it.has_hints = not it.has_hints) }

pub fn toggle_sound() { @settings_slot.change(it => it.has_sound = not it.has_sound) }
