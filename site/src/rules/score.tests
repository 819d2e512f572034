fn strip(from: Int, to: Int) -> Set<Square> {
  Set.of(List.filled_by(to - from, i => Square { column: from + i, row: 0 }))
}

fn score_of(shadows: [Set<Square>]) -> Int { tally(strip(0, 200), darkness(shadows)).score() }

test "overlapping shadow counts once, inside the outline and outside it" {
  found = tally(strip(0, 200), darkness([strip(-20, 60), strip(-10, 100), strip(-20, 60)]))
  expect found == Tally { outline: 200, filled: 100, spilled: 20 }
  expect (found.earned(), found.lost(), found.score()) == (50, 5, 45)
}

test "only an exact fit scores 100" {
  expect score_of([strip(0, 120), strip(80, 200)]) == 100
  expect score_of([strip(0, 199)]) == 99
  expect score_of([strip(0, 201)]) == 99
}

test "a lit wall scores nothing, and so does blotting out the lamp" {
  expect score_of([]) == 0
  expect score_of([strip(-1000, 1000)]) == 0
}

expect [0, 49, 50, 74, 75, 89, 90, 100].map(stars) == [0, 0, 1, 1, 2, 2, 3, 3]
