// When the player pressed, and the pauses that presses have begun.
import browser
import ./rules/pause { Cause, Means, Move, Pauses, Press }

var pauses = Pauses()

// A click says only when its press ended, and a dialog closes with no event at all. So each press
// is followed here until it's over.
var under_way: Press? = none

pub fn pause_for(cause: Cause, press: Press) { @pauses.begin(cause, press) }

pub fn allow(move: Move, press: Press) -> Bool { @pauses.allow(move, press) }

// A handler won't do for keys. It hears none in a dialog, and only a late copy if nothing has the
// focus. This goes by a key's age, since a page test gives a listener's events another clock.
task follow_keys {
  window.on_keydown(
    key => if key.is_trusted {
      age = Event("now").time_stamp - key.time_stamp
      @under_way = press_at(window.performance.now() - age, :key)
    },
    capture: true,
  )

  // Space clicks a button only after it's let go.
  window.on_keyup(key => if key.key != " " { @under_way = none })
  window.on_click(_ => @under_way = none)
}

pub fn follow_down(event: PointerEvent) { @under_way = of_down(event) }

pub fn follow_up(event: PointerEvent) { @under_way = of_up(event) }

pub fn of_down(event: PointerEvent) -> Press { press_at(event.time_stamp, :pointer) }

pub fn of_click(event: PointerEvent) -> Press {
  if event.click_count == 0 { press_at(event.time_stamp, :key) } else { of_up(event) }
}

// Some ways of closing a dialog, such as a phone's Back, give the page no press.
pub fn current() -> Press {
  @under_way.take() else press_at(window.performance.now(), :key)
}

fn of_up(event: PointerEvent) -> Press {
  up = press_at(event.time_stamp, :pointer)
  down = @under_way else return up
  Press { ..up, began_at: min(down.began_at, up.began_at) }
}

fn press_at(time_stamp: F64, means: Means) -> Press {
  time = time_stamp.round().to_int() else panic("an event's time is finite")
  Press { means, began_at: time, acted_at: time }
}
