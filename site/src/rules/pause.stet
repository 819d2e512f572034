// Which presses are ignored, since they may be the rest of a double tap. A press that acts is the
// cause of a pause, and a later one asks to make a move. `pause_after` has the whole rule. Times
// are in milliseconds, and say when the player pressed. A slow device hears of a press much later.

pub type Means =
  | pointer   // A finger or a mouse.
  | key       // A key works the button that has the focus, as does a screen reader.
  | shortcut  // This key needs no button.
  | unseen    // The page hears only what came of it, as with a phone's Back.

// A button acts when it's let go, so that's when its pause begins.
pub data Press { means: Means, began_at: Int, acted_at: Int, finger: Pixel? = none }

// A place in the window.
pub data Pixel { x: Int, y: Int }

// What a press did.
pub type Cause =
  | froze
  | unfroze
  | began_swing  // It started a round, or chose a thing to redo.
  | put_back
  | opened_dialog  // This and the next are about Creatures and the share dialog.
  | closed_dialog
  | asked  // This and the next are about the question before removing.
  | answered

// What a press would do.
pub type Move =
  | freeze
  | press_next  // Any press on the button that takes the place of Freeze.
  | unfreeze
  | redo
  | put_back
  | start_on_page    // Starting over, or going to the next creature.
  | start_in_dialog  // Starting any game from Creatures or the share dialog.
  | remove           // A yes to the question.

// How long the second press has to wait after the first. The Put back button turns into Unfreeze,
// and a dialog may open with one of its buttons under the finger.
table pause_after(cause: Cause, first: Means, move: Move, second: Means, same_spot: Bool) -> Int? {
  :froze         | _                | :freeze or :press_next      | _                | _    => 250
  :unfroze       | :pointer         | :unfreeze                   | :pointer         | _    => 250
  :began_swing   | _                | :freeze                     | _                | _    => 500
  :put_back      | :pointer or :key | :unfreeze                   | :pointer or :key | _    => 500
  :opened_dialog | _                | :start_in_dialog            | _                | true => 500
  :closed_dialog | _                | :freeze                     | _                | _    => 500
  :closed_dialog | _                | :unfreeze or :redo          | :pointer         | _    => 500
  :closed_dialog | _                | :put_back or :start_on_page | :pointer         | _    => 500
  :asked         | _                | :remove                     | _                | _    => 500
  :answered      | _                | :start_in_dialog            | :pointer         | _    => 500
  _              | _                | _                           | _                | _    => none
}

const fingertip = 44

fn is_same_spot(first: Press, second: Press) -> Bool {
  there = first.finger else return false
  here = second.finger else return false
  max((here.x - there.x).abs(), (here.y - there.y).abs()) <= fingertip
}

// The latest press for each cause, by each means.
pub type Pauses { latest: Map<(Cause, Means), Press> = Map() }

pub fn Pauses.new() -> Pauses { Pauses {} }

pub fn Pauses.begin(edit self, cause: Cause, press: Press) {
  claim @latest.get((cause, press.means)) is some(kept) and kept.acted_at >= press.acted_at
  claim if cause == :opened_dialog { @latest.get((cause, press.means)) == press }

  // No pause is cut short, unless one dialog takes another's place.
  claim every key, before in old @latest {
    cause == :opened_dialog and key.0 == :opened_dialog
      or @latest.get(key) is some(kept) and kept.acted_at >= before.acted_at
  }

  // None begins at a time when nobody pressed.
  claim every key, kept in @latest {
    (old @latest).get(key) == kept or key == (cause, press.means) and kept == press
  }

  // The earlier dialog has gone, with whatever it had under the finger.
  if cause == :opened_dialog { @latest.retain((key, _) => key.0 != :opened_dialog) }
  if @latest.get((cause, press.means)) is some(before) and before.acted_at >= press.acted_at {
    return
  }

  @latest[(cause, press.means)] = press
}

pub fn Pauses.allow(self, move: Move, press: Press) -> Bool {
  // A double tap freezes or unfreezes one thing, and doesn't both ask and agree.
  claim if result and move == :freeze {
    @has_waited(:froze, press, 250)
      and @has_waited(:began_swing, press, 500)
      and @has_waited(:closed_dialog, press, 500)
  }

  claim if result and move == :press_next { @has_waited(:froze, press, 250) }
  claim if result and move == :unfreeze and press.means == :pointer {
    @has_waited_after(:unfroze, :pointer, press, 250)
  }

  claim if result and move == :unfreeze and press.means is :pointer | :key {
    @has_waited_after(:put_back, :pointer, press, 500)
      and @has_waited_after(:put_back, :key, press, 500)
  }

  claim if result and move == :remove { @has_waited(:asked, press, 500) }

  // No tap or click changes the game in the half second after a dialog closes.
  claim if result
      and press.means == :pointer
      and move is :freeze | :unfreeze | :redo | :put_back | :start_on_page {
    @has_waited(:closed_dialog, press, 500)
  }

  claim if result and press.means == :pointer and move == :start_in_dialog {
    @has_waited(:answered, press, 500)
  }

  // A later press always counts, and so does one after a key that begins no pause.
  claim result or any key, first in @latest {
    press.began_at < first.acted_at + (if key.0 is :froze | :unfroze { 250 } else { 500 })
      and (if key.0 == :unfroze { key.1 == :pointer })
      and (if key.0 == :put_back { key.1 != :shortcut })
      and (if key.0 == :opened_dialog { move == :start_in_dialog and press.finger is not none })
  }

  @latest.all(((cause, means), first) => {
    if pause_after(cause, means, move, press.means, is_same_spot(first, press)) is some(pause) {
      press.began_at - first.acted_at >= pause
    } else {
      true
    }
  })
}

spec fn Pauses.has_waited(self, cause: Cause, press: Press, time: Int) -> Bool {
  every means: Means { @has_waited_after(cause, means, press, time) }
}

spec fn Pauses.has_waited_after(self, cause: Cause, means: Means, press: Press, time: Int) -> Bool {
  if @latest.get((cause, means)) is some(first) {
    press.began_at >= first.acted_at + time
  } else {
    true
  }
}
