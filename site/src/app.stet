import widgets/dialog
import ./game
import ./panels
import ./presses
import ./rules/round { Round }
import ./saved
import ./sound
import ./views/bedroom { Bedroom }
import ./views/controls { Controls }
import ./views/gallery { Gallery }
import ./views/scoreboard { Scoreboard }
import ./views/share { Share }
import ./views/toolbar { Toolbar }
import ./views/words { Words }

// No monster is removed until the player has been asked, and has agreed.
claim before saved.remove(_) { dialog.confirm returned true }

// Only a freeze records a best or keeps a monster, and not putting back or opening a best.
claim before saved.record(_, _) { Round.freeze called }
claim before saved.keep(_) { Round.freeze called }

// No press gets around its pause.
claim before Round.freeze() { presses.allow(move: :freeze) returned true }
claim before Round.unfreeze() { presses.allow(move: :unfreeze) returned true }
claim before Round.begin_redo(_, _) { presses.allow(move: :redo) returned true }

claim before game.replace_round(_, _, _) {
  presses.allow(move: :start_on_page) returned true
    or presses.allow(move: :start_in_dialog) returned true
}

// Choosing a thing puts back one that was being redone.
claim before Round.put_back() {
  presses.allow(move: :put_back) returned true or presses.allow(move: :redo) returned true
}

claim before saved.remove(_) { presses.allow(move: :remove) returned true }

view Page() {
  <main
    class="dark"
    on.keydown={handle_shortcut(event)}
    on.pointerdown={presses.follow_down(event)}
    on.pointerup={sound.resume()}
    on.mouseup={presses.follow_up(event)}
  >
    <header>
      <h1>"A Monster Made of Spoons"</h1>
      <Toolbar/>
    </header>
    <div
      class="stage"
      on.pointerdown={if event.button == 0 { game.freeze(presses.of_down(event)) }}
    >
      <Bedroom/>
    </div>
    <footer>
      <Words/>
      <Controls/>
      if game.goal.has_outline() { <Scoreboard tally={game.tally}/> }
    </footer>
    match panels.shown {
      some(:gallery) => <Gallery/>
      some(:share(dare)) => <Share dare={dare}/>
      none => {}
    }
    <dialog.ConfirmDialog/>
  </main>
}

fn handle_shortcut(event: KeyEvent) {
  match event.key {
    // A key that's held down is still just one press.
    " " | "Enter" | "Backspace" | "Escape" if event.repeat => {}
    // If a button has the focus, Space belongs to that.
    " " if event.target_is_self => game.freeze(presses.take_shortcut())
    "Backspace" | "Escape" if game.redone is not none => game.put_back(presses.take_shortcut())
    "Backspace" => game.unfreeze(presses.take_shortcut())
    else => return
  }

  event.prevent_default()
}
