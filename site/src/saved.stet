// What the browser remembers between visits.
import storage
import ./rules/album { Album, Attempt }
import ./rules/creature { Creature }

live album_slot = storage.slot("album", Album())

pub fn best_at(creature: Creature) -> Attempt? { @album_slot.value.best_at(creature.name) }

pub fn record(creature: Creature, attempt: Attempt) {
  @album_slot.change(it => it.record(creature.name, attempt))
}
