fn press_at(time: Int, means: Means = :pointer) -> Press {
  Press { means, began_at: time, acted_at: time + 60 }
}

test "a pause runs from the end of one press to the beginning of the next" {
  (cause, move, pause) = each(
    (Cause.froze, Move.freeze, 250),
    (Cause.froze, Move.go_on, 250),
    (Cause.began_swing, Move.freeze, 500),
    (Cause.closed_dialog, Move.freeze, 500),
    (Cause.put_back, Move.unfreeze, 500),
    (Cause.asked, Move.remove, 500),
  )
  var pauses = Pauses()
  expect pauses.allow(move, press_at(0))
  pauses.begin(cause, press_at(940))
  for means in [Means.pointer, :key] {
    expect not pauses.allow(move, press_at(900, means: means))
    expect not pauses.allow(move, press_at(999 + pause, means: means))
    expect pauses.allow(move, press_at(1000 + pause, means: means))
  }
}
