// These measure the paths that the page really draws, and share no code with its scoring.
import test_tabs
import ../helpers { figures, freeze_after, open_game, path_of, polygons }

with test_tabs

// Where a level line crosses the polygon's edges.
fn crossings(corners: [(F64, F64)], y: F64) -> List<F64> {
  var found = List<F64>()
  for i, (x1, y1) in corners {
    (x2, y2) = corners[(i + 1) % corners.size]
    if (y1 <= y) != (y2 <= y) { found.push(x1 + (x2 - x1) * (y - y1) / (y2 - y1)) }
  }

  found
}

// The square centimeters that a path fills, found a row at a time.
fn scan(path: Str) -> Set<(Int, Int)> {
  var filled = Set<(Int, Int)>()
  for corners in polygons(path) {
    for row in -100..250 {
      [left, right] = crossings(corners, F64(row) * 10.0 + 5.0).sorted() else continue
      for column in (left / 10.0).round().to_int_clamped()..(right / 10.0).round()
          .to_int_clamped() {
        filled.add((column, row))
      }
    }
  }

  filled
}

test "the figures of a sloppy game match the areas that are drawn" {
  tab = open_game()
  freeze_after(tab, each(1s, 4200ms), count: 7)
  (outline, dark) = (scan(path_of(tab, ".outline .area")), scan(path_of(tab, ".frozen-shadow")))
  earned = 100 * dark.intersection(outline).size / outline.size
  lost = (50 * dark.difference(outline).size).ceil_div(outline.size)
  expect 0 < lost < earned < 100
  expect figures(tab) == ["+{earned}", "−{lost}", "{earned - lost}"]
}
