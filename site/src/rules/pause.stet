// Which presses are ignored, since they may be the rest of a double tap. Times are in milliseconds,
// and say when the player pressed. A slow device hears of a press much later.

// A `key` works a button that has the focus, as does a screen reader. A `shortcut` needs no button.
pub type Means = pointer | key | shortcut

// A button acts when it's let go, so that's when its pause begins.
pub data Press { means: Means, began_at: Int, acted_at: Int, finger: Spot? = none }

// This is in pixels of the window.
pub data Spot { x: Int, y: Int }

pub type Cause = froze | unfroze | began_swing | closed_dialog | put_back | asked | answered

// `go_on` is any press on the button that takes the place of Freeze. `change` is redoing, putting
// back, starting over or going to the next creature, and `choose` is starting a game from a dialog.
pub type Move = freeze | go_on | unfreeze | change | choose | remove

table pause_after(cause: Cause, move: Move, means: Means) -> Int? {
  :froze                         | :freeze or :go_on    | _                => 250
  :unfroze                       | :unfreeze            | :pointer         => 250
  :began_swing or :closed_dialog | :freeze              | _                => 500
  :closed_dialog                 | :unfreeze or :change | :pointer         => 500
  :put_back                      | :unfreeze            | :pointer or :key => 500
  :asked                         | :remove              | _                => 500
  :answered                      | :choose              | :pointer         => 500
  _                              | _                    | _                => none
}

const fingertip = 44

// Whether this is the second half of a double tap, even a slow one.
pub fn Press.repeats(self, first: Press) -> Bool {
  here = @finger else return false
  there = first.finger else return false
  @began_at - first.acted_at < 500
    and max((here.x - there.x).abs(), (here.y - there.y).abs()) <= fingertip
}

// When each cause last happened.
pub type Pauses { latest: Map<Cause, Int> = Map() }

pub fn Pauses.new() -> Pauses { Pauses {} }

pub fn Pauses.begin(edit self, cause: Cause, press: Press) {
  claim @latest.get(cause) is some(at) and at >= press.acted_at

  // No pause is cut short, and none begins at a time when nobody pressed.
  claim every other, before in old @latest { @latest.get(other) is some(at) and at >= before }
  claim every other, at in @latest {
    (old @latest).get(other) == at or other == cause and at == press.acted_at
  }

  if @latest.get(cause) is some(before) and before >= press.acted_at { return }
  @latest[cause] = press.acted_at
}

pub fn Pauses.allow(self, move: Move, press: Press) -> Bool {
  // A double tap freezes or unfreezes one thing, and doesn't both ask and agree.
  claim if result and move == :freeze {
    @has_waited(:froze, press, 250)
      and @has_waited(:began_swing, press, 500)
      and @has_waited(:closed_dialog, press, 500)
  }

  claim if result and move == :unfreeze and press.means == :pointer {
    @has_waited(:unfroze, press, 250) and @has_waited(:put_back, press, 500)
  }

  claim if result and move == :remove { @has_waited(:asked, press, 500) }

  // No tap or click changes the game in the half second after a dialog closes.
  claim if result and press.means == :pointer and move is :freeze | :unfreeze | :change {
    @has_waited(:closed_dialog, press, 500)
  }

  claim if result and press.means == :pointer and move == :choose {
    @has_waited(:answered, press, 500)
  }

  // A later press always counts.
  claim result or any cause, at in @latest {
    press.began_at < at + (if cause is :froze | :unfroze { 250 } else { 500 })
  }

  @latest.all((cause, at) => {
    if pause_after(cause, move, press.means) is some(pause) {
      press.began_at - at >= pause
    } else {
      true
    }
  })
}

spec fn Pauses.has_waited(self, cause: Cause, press: Press, time: Int) -> Bool {
  if @latest.get(cause) is some(at) { press.began_at >= at + time } else { true }
}
