// When the player pressed, and the pauses that presses have begun. Every press goes the same way:
//
// 1. A handler makes it a Press, by `of_down` or `of_click`, or by `take_press` if its own event
//    doesn't say when the player pressed.
// 2. What it would do, such as `game.freeze`, asks `allow`, which goes by rules/pause.stet's table.
// 3. If it acts, `pause_for` notes what it did, for the presses that come after it.
import browser
import widgets/dialog
import ./rules/pause { Cause, Means, Move, Pauses, Pixel, Press }

var pauses = Pauses()

// A click says only when its press ended, so these say when it began. A busy page may hear of
// several taps before it gets the click of the first.
var landings: List<Press> = []

// The press that the page is dealing with, from when a key goes down or a pointer comes up. It's
// dropped when it's over, or a phone's Back would be taken for it.
var under_way: Press? = none

pub fn of_down(event: PointerEvent) -> Press {
  var press = press_at(event.time_stamp, :pointer)
  if event.touch {
    press.finger = Pixel { x: whole(event.client_x), y: whole(event.client_y) }
  }

  press
}

pub fn of_click(event: PointerEvent) -> Press {
  if event.click_count == 0 { return press_at(event.time_stamp, :key) }
  @under_way else press_at(event.time_stamp, :pointer)
}

// This uses up the press that's under way, so that nothing later is timed by it.
pub fn take_press() -> Press {
  @under_way.take() else press_at(window.performance.now(), :unseen)
}

pub fn take_shortcut() -> Press { Press { ..take_press(), means: :shortcut } }

pub fn allow(move: Move, press: Press) -> Bool { @pauses.allow(move, press) }

pub fn pause_for(cause: Cause, press: Press) { @pauses.begin(cause, press) }

// The rest follows the events that make up a press.

// The page calls this and the next for every pointer.
pub fn follow_down(event: PointerEvent) { @landings.push(of_down(event)) }

// This takes a mouseup, which comes right before its click, even for a finger.
pub fn follow_up(event: PointerEvent) {
  up = press_at(event.time_stamp, :pointer)
  down = copy @landings.last_where(it => it.began_at <= up.acted_at) else up
  @landings.retain(it => it.began_at > up.acted_at)
  @under_way = Press { ..down, acted_at: up.acted_at }
}

// A handler won't do for keys. It hears none in a dialog, and only a late copy if nothing has the
// focus. This goes by a key's age, since a page test gives a listener's events another clock.
task follow_key_down {
  window.on_keydown(
    key => if key.is_trusted {
      age = Event("now").time_stamp - key.time_stamp
      @under_way = press_at(window.performance.now() - age, :key)
    },
    capture: true,
  )
}

// A press is over once its key is up or its click has been handled. Space clicks a button only
// after it's let go.
task follow_ends {
  window.on_keyup(key => if key.key != " " { @under_way = none })
  window.on_click(_ => @under_way = none)
}

// A dialog that says which press closed it. Stet's own keeps its landings and its clicks from the
// page, so this follows them.
pub view Dialog(on.close: Press, children: view(), ...dialog) {
  <dialog.Dialog
    on.pointerdown={follow_down(event)}
    on.click={@under_way = none}
    on.close={on.close(take_press())}
    ...
  >
    children()
  </dialog.Dialog>
}

fn press_at(time_stamp: F64, means: Means) -> Press {
  Press { means, began_at: whole(time_stamp), acted_at: whole(time_stamp) }
}

fn whole(figure: F64) -> Int {
  figure.round().to_int() else panic("an event's figures are finite")
}
