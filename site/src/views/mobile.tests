// These compare the mobile that the page draws with the shadow that it draws, and share no code
// with the casting of either.
import test_tabs { BrowserTab, css, wait }
import ../helpers { freeze_after, freeze_in_place, open_game, path_of, polygons }

with test_tabs

// The paths of this part of each thing on the mobile, in the order that they're drawn.
fn hanging(tab: BrowserTab, part: Str) -> List<Text> {
  List.filled_by(
    tab.count(css(".hanging")),
    i => path_of(tab, ".hanging:nth-of-type({i + 1}) {part}"),
  )
}

// For each shape, the directions of the two rays from the bulb that just graze it.
fn grazing_rays(path: Str, bulb: (F64, F64)) -> List<(F64, F64)> {
  polygons(path).map(corners => {
    angles = corners.map(((x, y)) => (y - bulb.1).atan2(x - bulb.0)).sorted()
    (angles[0], angles[angles.size - 1])
  })
}

fn are_same_rays(a: (F64, F64), b: (F64, F64)) -> Bool {
  a.0.is_near(b.0, 0.001) and a.1.is_near(b.1, 0.001)
}

// A ray that grazes a solid goes on to graze its shadow, and it's straight from wherever it's seen.
fn expect_mobile_casts_shadow(tab: BrowserTab, bulb: (F64, F64)) {
  var shadow = path_of(tab, ".frozen-shadow")
  if tab.count(css(".swinging-shadow")) > 0 { shadow += path_of(tab, ".swinging-shadow") }
  shadows = grazing_rays(shadow, bulb)
  solids = grazing_rays(hanging(tab, ".ink").join(""), bulb)
  expect solids.size == shadows.size and solids.size > 0
  expect solids.all(solid => shadows.any(cast => are_same_rays(solid, cast)))
  expect shadows.all(cast => solids.any(solid => are_same_rays(solid, cast)))
}

test "all through a sloppy game, the mobile casts the shadow beside it, from either viewpoint" {
  (width, bulb) = each((1280, (-1300.0, 1020.0)), (390, (440.0, 2400.0)))
  tab = open_game()
  tab.resize(width, 800)
  for i in 0..8 {
    wait(600ms + 400ms * i)
    expect_mobile_casts_shadow(tab, bulb)
    tab.click("Freeze")
  }

  expect tab.count(css(".hanging")) == 8
  expect_mobile_casts_shadow(tab, bulb)
  tab.click("Unfreeze")
  wait(1s)
  expect_mobile_casts_shadow(tab, bulb)
}

test "a frozen thing, its thread and the thread's shadow stay just where they were" {
  tab = open_game()
  wait(1s)
  seen = (hanging(tab, ".ink")[0], hanging(tab, ".thread")[0], path_of(tab, ".thread-shadow"))
  tab.click("Freeze")
  wait(1s)
  expect hanging(tab, ".ink")[0] == seen.0 and hanging(tab, ".thread")[0] == seen.1
  expect path_of(tab, ".wire-shadow + .thread-shadow") == seen.2
}

test "a thing's colors fill the shapes that are inked" {
  tab = open_game()
  wait(1s)

  // The thread and the ink come first.
  painted = List.filled_by(
    tab.count(css(".hanging .paint")),
    i => path_of(tab, ".hanging .paint:nth-of-type({i + 3})"),
  )
  expect painted.join("") == path_of(tab, ".hanging .ink")

  // The woolly sock has a cream heel, toe and cuff, and eleven stripes in two greens.
  expect ["#fff3dc", "#62b356", "#4c9a47"].map(
    color => tab.count(css(".hanging .paint[fill='{color}']"))
  ) == [3, 6, 5]
}

// The knots' rays all start at the bulb, so the farther that a knot is along its ray, the nearer it
// is to the wall.
test "the frozen things are drawn from the wall outward" {
  tab = open_game()
  var knots = List<(F64, Text)>()
  for i in 0..5 {
    wait(600ms + 700ms * i)
    thread = hanging(tab, ".thread")[i]
    shadow = path_of(tab, ".hint + .thread-shadow")
    along = (polygons(thread)[0][1].0 + 1300.0) / (polygons(shadow)[0][1].0 + 1300.0)
    knots.push((along, thread))
    tab.click("Freeze")
  }

  expect hanging(tab, ".thread")[..5] == knots.sorted_by(knot => -knot.0).map(knot => knot.1)
}

test "the whole outline and the mobile that casts it are in the picture, from either viewpoint" {
  tab = open_game()
  freeze_in_place(tab, 8)
  for width in [1280, 390] {
    tab.resize(width, 800)
    frame = tab.attribute(css(".bedroom"), "viewBox") else ""
    [left, top, across, down] =
      frame.split(' ').list().filter_map(word => word.to_float()) else panic("bad frame {frame}")
    for corners in polygons(path_of(tab, ".outline .area") + hanging(tab, ".ink").join("")) {
      expect corners.all(((x, y)) => left < x < left + across and top < y < top + down)
    }
  }
}

test "every wire has a shadow, and neither moves as things are frozen" {
  tab = open_game()
  (wires, shadow) = (path_of(tab, ".wires"), path_of(tab, ".wire-shadow"))
  expect [wires, shadow].all(path => path.bytes.count(letter => letter == 'Q') == 8)
  freeze_after(tab, 1s, count: 2)
  expect path_of(tab, ".wires") == wires and path_of(tab, ".wire-shadow") == shadow
}
