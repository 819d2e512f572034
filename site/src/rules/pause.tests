fn press_at(time: Int, means: Means = :pointer) -> Press {
  Press { means, began_at: time, acted_at: time + 60 }
}

test "a pause runs from the end of one press to the beginning of the next" {
  (cause, move, pause) = each(
    (Cause.froze, Move.freeze, 250),
    (Cause.froze, Move.go_on, 250),
    (Cause.began_swing, Move.freeze, 500),
    (Cause.closed_dialog, Move.freeze, 500),
    (Cause.put_back, Move.unfreeze, 500),
    (Cause.asked, Move.remove, 500),
  )
  var pauses = Pauses()
  expect pauses.allow(move, press_at(0))
  pauses.begin(cause, press_at(940))
  for means in [Means.pointer, :key] {
    expect not pauses.allow(move, press_at(900, means: means))
    expect not pauses.allow(move, press_at(999 + pause, means: means))
    expect pauses.allow(move, press_at(1000 + pause, means: means))
  }
}

test "a tap repeats another only within half a second and a fingertip of it" {
  first = Press { ..press_at(940), finger: Spot { x: 100, y: 100 } }
  (time, x, y, is_repeat) = each(
    (1499, 144, 56, true),
    (1500, 100, 100, false),
    (1100, 145, 100, false),
    (1100, 100, 55, false),
  )
  expect Press { ..press_at(time), finger: Spot { x, y } }.repeats(first) == is_repeat
  expect not press_at(time, means: :key).repeats(first)
}
