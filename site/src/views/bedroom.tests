import test_tabs { css, wait }
import ../helpers { open_game, path_of }

with test_tabs

test "each thing that casts a shadow hangs on the mobile" {
  tab = open_game()
  for count in 1..=3 {
    expect tab.count(css(".hanging")) == count and tab.count(css(".thread-shadow")) == count
    wait(1s)
    tab.click("Freeze")
  }
}

test "turning a phone moves the lamp and the mobile in the picture, but not the shadow" {
  tab = open_game()
  wait(1s)
  tab.click("Freeze")
  (shadow, wires) = (path_of(tab, ".frozen-shadow"), path_of(tab, ".wires"))
  expect tab.attribute(css(".bedside"), "transform") == "translate(-1300,1020)"
  tab.resize(390, 800)
  expect tab.attribute(css(".bedside"), "transform") == "translate(440,2400)"
  expect path_of(tab, ".frozen-shadow") == shadow and path_of(tab, ".wires") != wires
}

fn last_point(text: Str) -> (F64, F64) {
  (_, some(pair)) =
    text.replace("(", " ").replace(")", "").cut_last(' ') else panic("no point in {text}")
  [x, y] =
    pair.split(',').list().filter_map(word => word.to_float()) else panic("bad point in {text}")
  (x, y)
}

// A ray of light is straight from wherever it's seen.
test "in the picture, the bulb, a knot and its shadow are always in line" {
  tab = open_game()
  (bulb_x, bulb_y) = last_point(tab.attribute(css(".bedside"), "transform") else "")
  for _ in 0..12 {
    wait(900ms)
    (knot_x, knot_y) = last_point(path_of(tab, ".thread"))
    (shadow_x, shadow_y) = last_point(path_of(tab, ".thread-shadow"))
    along = (knot_x - bulb_x) / (shadow_x - bulb_x)
    expect 0.0 < along < 1.0 and knot_y.is_near(bulb_y + along * (shadow_y - bulb_y), 0.5)
  }
}

// Whether a point is within the bounds of a path's corners.
fn surrounds(path: Str, point: (F64, F64)) -> Bool {
  corners = path
    .replace("M", " ")
    .replace("Z", "")
    .trim()
    .split(' ')
    .list()
    .map(pair => last_point(" {pair}"))
  corners.any(it => it.0 < point.0)
    and corners.any(it => it.0 > point.0)
    and corners.any(it => it.1 < point.1)
    and corners.any(it => it.1 > point.1)
}

test "a thing stays on the end of its thread, and so does its shadow" {
  tab = open_game()
  for _ in 0..12 {
    wait(900ms)
    expect surrounds(path_of(tab, ".hanging .ink"), last_point(path_of(tab, ".thread")))
    expect surrounds(path_of(tab, ".swinging-shadow"), last_point(path_of(tab, ".thread-shadow")))
  }
}

test "the shadow that's marked as well placed is the part inside the outline" {
  tab = open_game()
  tab.click("Freeze")
  expect path_of(tab, ".well-placed") == path_of(tab, ".frozen-shadow")
  expect tab.attribute(css(".well-placed"), "clip-path") == "url(#inside-outline)"
  expect path_of(tab, "#inside-outline path") == path_of(tab, ".outline .area")
}
