// When the player pressed, and the pauses that presses have begun.
import browser
import ./rules/pause { Cause, Means, Move, Pauses, Pixel, Press }

var pauses = Pauses()

// A click says only when its press ended, so these say when it began. A busy page may hear of
// several taps before it gets the click of the first.
var landings: List<Press> = []

// A dialog closes with no event, so this has the press that the page is dealing with.
var under_way: Press? = none

pub fn pause_for(cause: Cause, press: Press) { @pauses.begin(cause, press) }

pub fn allow(move: Move, press: Press) -> Bool { @pauses.allow(move, press) }

// A handler won't do for keys. It hears none in a dialog, and only a late copy if nothing has the
// focus. This goes by a key's age, since a page test gives a listener's events another clock.
task follow_keys {
  window.on_keydown(
    key => if key.is_trusted {
      age = Event("now").time_stamp - key.time_stamp
      @under_way = press_at(window.performance.now() - age, :key)
    },
    capture: true,
  )

  // Space clicks a button only after it's let go.
  window.on_keyup(key => if key.key != " " { forget() })
  window.on_click(_ => forget())
}

pub fn follow_down(event: PointerEvent) { @landings.push(of_down(event)) }

// This takes a mouseup, which comes right before its click, even for a finger.
pub fn follow_up(event: PointerEvent) {
  up = press_at(event.time_stamp, :pointer)
  down = copy @landings.last_where(it => it.began_at <= up.acted_at) else up
  @landings.retain(it => it.began_at > up.acted_at)
  @under_way = Press { ..down, acted_at: up.acted_at }
}

pub fn forget() { @under_way = none }

pub fn of_down(event: PointerEvent) -> Press {
  var press = press_at(event.time_stamp, :pointer)
  if event.touch {
    press.finger = Pixel { x: whole(event.client_x), y: whole(event.client_y) }
  }

  press
}

pub fn of_click(event: PointerEvent) -> Press {
  if event.click_count == 0 { return press_at(event.time_stamp, :key) }
  @under_way else press_at(event.time_stamp, :pointer)
}

// Some ways of closing a dialog, such as a phone's Back, give the page no press.
pub fn current() -> Press {
  @under_way.take() else press_at(window.performance.now(), :unseen)
}

fn press_at(time_stamp: F64, means: Means) -> Press {
  Press { means, began_at: whole(time_stamp), acted_at: whole(time_stamp) }
}

fn whole(figure: F64) -> Int {
  figure.round().to_int() else panic("an event's figures are finite")
}
