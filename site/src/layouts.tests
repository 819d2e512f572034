// What's in view in each layout of site/layouts.css, with text of 16 pixels. test/large_text.py
// tries larger text, and the two layouts that only that leads to.
import test_tabs { BoundingBox, BrowserTab, css, wait }
import ./helpers {
  expect_in_reach, expect_in_view, freeze_after, freeze_in_place, gains_shown, is_inside, open_game,
  open_phone, says, thing_at,
}
import ./monster_helpers { address_for, open_monster, open_with_monsters, remove_button, the_three }

with test_tabs

// These lie on each side of every size at which a layout begins, in windows from 320 by 320 up.
const widths: List<Int> = [320, 479, 480, 512, 513, 639, 640, 666, 667, 992, 993]
const heights: List<Int> = [320, 330, 352, 353, 384, 385, 448, 449, 480, 481, 608, 609, 800]

fn open_device(is_touch: Bool) -> BrowserTab {
  if is_touch { open_phone(390, 800) } else { open_game() }
}

// The game.

test "in a window of any shape, the outline, the words, the score and the buttons are in sight" {
  set_time_limit(4m)
  is_touch = each(false, true)
  tab = open_device(is_touch)
  tab.visit("/?dare=42-900-15")
  for width in widths {
    for height in heights {
      tab.resize(width, height)

      // README.md gives this limit: here a line that wraps pushes Freeze 8 pixels out of sight.
      overhang = if is_touch and width == 320 and height == 320 { 8 } else { 0 }
      expect_in_view(tab, width, height + overhang)
      expect not tab.bounding_box(css(".buttons")).overlaps(tab.bounding_box(css(".scoreboard dl")))
    }
  }
}

// The roadrunner has the most things.
test "in a window of any shape, a finger can reach every thing, and each gain fits its button" {
  set_time_limit(4m)
  tab = open_device(each(false, true))
  frozen = "720,720,720,720,720,720,720,720,720"
  tab.store(:local, "album", `{"best":{"roadrunner":{"points":20,"frozen":[` + frozen + "]}}}")
  tab.click("Creatures")
  tab.click("Touch up the roadrunner")
  wait(600ms)
  is_redoing = each(false, true)
  if is_redoing { tab.click(thing_at(1)) }
  expect gains_shown(tab).size == if is_redoing { 0 } else { 9 }
  for width in widths {
    for height in heights {
      tab.resize(width, height)
      expect_in_reach(tab, ".tray button, .buttons .ghost", width, height)
      expect not tab.overflows_horizontally(css("html"))
      expect not tab.overflows_horizontally(css(".caption"))
      if is_redoing { continue }
      buttons = tab.bounding_boxes(css(".tray button"))
      for i, label in tab.bounding_boxes(css(".gain")) { expect is_inside(label, buttons[i]) }
    }
  }
}

test "on a short touch screen, Freeze narrows to leave the score whole and clear" {
  set_time_limit(120s)
  (width, freeze_width) = each((640, 166.0), (666, 192.0), (667, 200.0))
  tab = open_phone(width, 360)
  freeze_after(tab, 400ms, count: 2)
  expect not tab.overflows_horizontally(css("html"))
    and tab.bounding_box(css("html")).height <= 360.0
  expect_in_view(tab, width, 360)
  window = BoundingBox { x: 0.0, y: 0.0, width: F64(width), height: 360.0 }
  for part in tab.bounding_boxes(css(".scoreboard > *")) {
    expect is_inside(part, window) and not part.overlaps(tab.bounding_box(css(".buttons")))
  }

  expect tab.bounding_box("Freeze").width.round() == freeze_width
}

test "at 568 by 320, the outline and the buttons are in view all through a game" {
  set_time_limit(120s)
  tab = open_game()
  tab.resize(568, 320)
  for _ in 0..8 {
    expect_in_view(tab, 568, 320)
    freeze_after(tab, 400ms)
  }

  wait(2s)
  expect tab.texts(css("#main-button")) == ["Next: Snail"]
  expect_in_view(tab, 568, 320)
}

test "a damaged link says so on a phone that's held sideways" {
  tab = open_game("/?dare=42-900-15")
  tab.resize(844, 390)
  expect tab.is_visible("“That link got tangled. Make me a dragon instead!”")
}

test "a wide name leaves the game in view, in a window of any shape" {
  set_time_limit(4m)
  text = each("W".repeat(15), "W".repeat(20), "🦖".repeat(20))
  tab = open_game(address_for(text))
  for is_over in [false, true] {
    if is_over {
      freeze_in_place(tab, 3)
      freeze_after(tab, 2s, count: 4)
      expect says(tab, "It's my {text}! It's only a bit wonky.")
    }

    for width in [320, 480, 513, 640, 993] {
      for height in [320, 449, 481, 609] {
        tab.resize(width, height)
        expect_in_view(tab, width, height)
      }
    }
  }
}

// The dialogs.

test "a wide name fits its dialog, its tile and the question on a narrow screen" {
  set_time_limit(120s)
  tab = open_with_monsters(the_three)
  tab.resize(320, 568)
  open_monster(tab, 2)
  tab.type("Name", "W".repeat(20))
  expect not tab.overflows_horizontally(css("dialog"))
  tab.click("Close")
  tab.click("Creatures")
  expect not tab.overflows_horizontally(css("dialog"))
  tiles = tab.bounding_boxes(css(".monster .tile > svg"))
  expect tiles[0].y == tiles[1].y and tiles[0].width == tiles[1].width
  tab.click(remove_button(2))
  expect not tab.overflows_horizontally(css("dialog:not(.gallery)"))
}

test "the heading, the field and the buttons show together on a phone that's held sideways" {
  set_time_limit(120s)
  tab = open_with_monsters(the_three)
  tab.resize(568, each(320, 384, 385))
  open_monster(tab, 2)
  wait(1s)
  frame = tab.bounding_box(css("dialog"))
  for target in [css("dialog h2"), "Name", "Copy link"] {
    box = tab.bounding_box(target)
    expect frame.y <= box.y and box.y + box.height <= frame.y + frame.height
  }
}
