test "a point on the wall is its own shadow" (x: i16, y: i16) {
  expect cast(lamp, Point { x, y, z: 0 }) == Spot { x, y }
}

test "a shadow is doubled halfway to the lamp, and doubled again at three quarters" {
  expect cast(lamp, Point { x: 11_100, y: 8_700, z: 15_000 }) == Spot { x: 11_200, y: 8_400 }
  expect cast(lamp, Point { x: 11_100, y: 8_700, z: 22_500 }) == Spot { x: 11_400, y: 7_800 }
}

test "moving the light to the right moves the shadow to the left" {
  point = Point { x: 0, y: 0, z: 100 }
  expect cast(Point { x: 50, y: 0, z: 200 }, point) == Spot { x: -50, y: 0 }
}
