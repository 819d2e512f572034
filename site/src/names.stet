// What a monster is called right now. A dare that came by a link keeps the name that it was sent
// with. Any other goes by its name in Your monsters, or by the last that it had there. So every
// change to that list goes through this file.
import browser
import ./address
import ./rules/dare { Dare }
import ./rules/scrapbook { Scrapbook }
import ./rules/subject { Subject }
import ./saved

// The monsters that this tab has made or opened. One that's removed may still be on the wall, and
// goes by its name here. This is never saved.
var followed = Scrapbook()

// What the child calls the thing that's being made. An invention has no name until it's finished.
pub fn of_goal(goal: Subject, invented: Dare?) -> Text {
  match goal {
    :creature(made) => made.name
    :invention(_) => invented?.monster_name() else "monster"
    :dare(dare) if dare == address.linked_dare => dare.monster_name()
    :dare(dare) => with_present_name(dare).monster_name()
  }
}

pub fn with_present_name(monster: Dare) -> Dare {
  saved.scrapbook.find(monster) else @followed.find(monster) else monster
}

// From now on, this tab knows the monster's last name even if it's removed.
pub fn follow(monster: Dare) { @followed.keep(monster) }

pub fn keep_monster(monster: Dare) {
  follow(monster)
  saved.keep(monster)
}

pub fn rename_monster(named: Dare) {
  @followed.rename(named)
  saved.rename(named)
}

pub fn remove_monster(monster: Dare) {
  // Another tab may have just named it, and this is the last chance to learn of that.
  saved.read_scrapbook_again()
  @followed.take_names(saved.scrapbook)
  saved.remove(monster)
}

// A tab that wakes up finds only the newest list in its slot, and the monster may be gone from
// that. But it's still sent each change that it slept through.
task follow_other_tabs {
  window.on_storage(change => {
    if @followed.monsters.is_empty() { return }
    for book in saved.scrapbooks_in(change) { @followed.take_names(book) }
  })
}
