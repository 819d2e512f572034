// What the browser remembers between visits.
import json { Json }
import storage
import ./rules/album { Album, Attempt }
import ./rules/creature { Creature }

pub data Settings { has_hints: Bool = true, has_sound: Bool = true }
Settings is Json

live album_slot = storage.slot("album", Album())
live settings_slot = storage.slot("settings", Settings {})

pub live settings = @settings_slot.value

pub fn best_at(creature: Creature) -> Attempt? { @album_slot.value.best_at(creature.name) }

pub fn record(creature: Creature, attempt: Attempt) {
  @album_slot.change(it => it.record(creature.name, attempt))
}

pub fn toggle_hints() { @settings_slot.change(it => it.has_hints = not it.has_hints) }

pub fn toggle_sound() { @settings_slot.change(it => it.has_sound = not it.has_sound) }
