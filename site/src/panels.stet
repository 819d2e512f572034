// The two dialogs that the game waits for: Creatures, and the one that shares a monster.
import ./focus
import ./names
import ./presses
import ./rules/dare { Dare }
import ./rules/pause { Press }

pub type Panel = gallery | share(Dare)

pub var shown: Panel? = none

pub fn open_gallery(press: Press) { open(:gallery, press) }

// The dialog may outlast the monster's place in Your monsters, or put it on the wall.
pub fn open_share(monster: Dare, press: Press) {
  names.follow(monster)
  open(:share(monster), press)
}

fn open(panel: Panel, press: Press) {
  @shown = panel
  presses.pause_for(:opened_dialog, press)
}

pub fn close(press: Press) {
  if @shown.take() is not none { presses.pause_for(:closed_dialog, press) }
  focus.main_button()
}
