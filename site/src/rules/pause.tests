fn press_at(time: Int, means: Means = :pointer) -> Press {
  Press { means, began_at: time, acted_at: time + 60 }
}

test "a pause runs from the end of one press to the beginning of the next" {
  (cause, move, pause) = each(
    (Cause.froze, Move.freeze, 250),
    (Cause.froze, Move.press_next, 250),
    (Cause.began_swing, Move.freeze, 500),
    (Cause.closed_dialog, Move.freeze, 500),
    (Cause.put_back, Move.unfreeze, 500),
    (Cause.asked, Move.remove, 500),
  )
  var pauses = Pauses()
  expect pauses.allow(move, press_at(0))
  pauses.begin(cause, press_at(940))
  for means in [Means.pointer, :key] {
    expect not pauses.allow(move, press_at(900, means: means))
    expect not pauses.allow(move, press_at(999 + pause, means: means))
    expect pauses.allow(move, press_at(1000 + pause, means: means))
  }
}

test "Unfreeze waits only for a tap on itself, or for the Put back button" {
  (cause, first, second, is_allowed) = each(
    (Cause.unfroze, Means.pointer, Means.pointer, false),
    (Cause.unfroze, Means.pointer, Means.key, true),
    (Cause.unfroze, Means.key, Means.pointer, true),
    (Cause.unfroze, Means.shortcut, Means.pointer, true),
    (Cause.put_back, Means.key, Means.pointer, false),
    (Cause.put_back, Means.shortcut, Means.pointer, true),
    (Cause.put_back, Means.pointer, Means.shortcut, true),
  )
  var pauses = Pauses()
  pauses.begin(cause, press_at(940, means: first))
  expect pauses.allow(:unfreeze, press_at(1100, means: second)) == is_allowed
}

fn tap_at(time: Int, x: Int, y: Int) -> Press { Press { ..press_at(time), finger: Pixel { x, y } } }

test "a tap repeats another only within half a second and a fingertip of it" {
  (time, x, y, is_repeat) = each(
    (1499, 144, 56, true),
    (1500, 100, 100, false),
    (1100, 145, 100, false),
    (1100, 100, 55, false),
  )
  var pauses = Pauses()
  pauses.begin(:opened_dialog, tap_at(940, 100, 100))
  expect pauses.allow(:start_in_dialog, tap_at(time, x, y)) != is_repeat
  expect pauses.allow(:start_in_dialog, press_at(time, means: :key))
}

test "only the press that opened the latest dialog can be repeated" {
  var pauses = Pauses()
  pauses.begin(:opened_dialog, tap_at(940, 100, 100))
  pauses.begin(:opened_dialog, each(press_at(1100, means: :key), tap_at(1100, 300, 300)))
  expect pauses.allow(:start_in_dialog, tap_at(1200, 100, 100))
}
