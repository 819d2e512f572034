import widgets/dialog
import ../game
import ../presses

// A dialog that the game waits for. It keeps its presses from the page, so it follows them itself.
pub view PanelDialog(children: view(), ...dialog) {
  <dialog.Dialog
    on.pointerdown={presses.follow_down(event)}
    on.click={presses.forget()}
    on.close={game.close_panel(presses.current())}
    ...
  >
    children()
  </dialog.Dialog>
}
