// What the browser remembers between visits.
import browser
import json { Json }
import storage
import ./rules/album { Album, Attempt }
import ./rules/creature { Creature }
import ./rules/dare { Dare }
import ./rules/scrapbook { Scrapbook }

pub data Settings { has_hints: Bool = true, has_sound: Bool = true }
Settings is Json

const scrapbook_key = "scrapbook"

live album_slot = storage.slot("album", Album())
live settings_slot = storage.slot("settings", Settings {})

// These go in the area that outlasts a crash. What a crash took comes back a moment after the page
// opens, so nothing is written here until the player does something.
live album_backup_slot = storage.slot("album_backup", Album(), area: :unsent)
live scrapbook_slot = storage.slot(scrapbook_key, Scrapbook(), area: :unsent)

// Either may have the better try, since earlier releases know only the first.
live best_tries = @album_backup_slot.value.merged(@album_slot.value)

pub live settings = @settings_slot.value
pub live scrapbook = @scrapbook_slot.value

pub fn best_at(creature: Creature) -> Attempt? { @best_tries.best_at(creature.name) }

pub fn record(creature: Creature, attempt: Attempt) {
  @album_slot.change(it => it.record(creature.name, attempt))
  latest = @album_slot.value
  @album_backup_slot.change(it => it = it.merged(latest))
}

// Only names.stet calls these three, since it follows each change.
pub fn keep(monster: Dare) { @scrapbook_slot.change(it => it.keep(monster)) }

pub fn rename(named: Dare) { @scrapbook_slot.change(it => it.rename(named)) }

pub fn remove(monster: Dare) { @scrapbook_slot.change(it => it.remove(monster)) }

// Takes in a change of another tab's that this one hasn't heard of yet.
pub fn read_scrapbook_again() { @scrapbook_slot.read_again() }

// The lists before and after another tab's change, if it was to Your monsters.
pub fn scrapbooks_in(change: StorageEvent) -> List<Scrapbook> {
  // The browser's key is the slot's, after a prefix that Stet chooses for its area.
  if change.key?.ends_with(scrapbook_key) != true { return [] }
  [change.old_value, change.new_value].filter_map(text => json.try_decode<Scrapbook>(try text))
}

pub fn toggle_hints() { @settings_slot.change(it => it.has_hints = not it.has_hints) }

pub fn toggle_sound() { @settings_slot.change(it => it.has_sound = not it.has_sound) }
