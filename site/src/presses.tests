import test_tabs { BrowserTab, css, open_blank_tab, wait }
import ./helpers { freeze_after, frozen_count, path_of, thing_at }

with test_tabs

const tap_length = 80ms

fn open_phone(width: Int, height: Int) -> BrowserTab {
  tab = open_blank_tab()
  tab.add_touch_screen()
  tab.set_frame_rate(5)
  tab.resize(width, height)
  tab.store(:local, "settings", `{"has_sound":false}`)
  tab.visit("/")
  tab
}

// Taps beside the dialog, just where the target is. The finger is up for `gap`, and taps again.
fn tap_through(tab: BrowserTab, target: Str, gap: Duration) {
  (frame, box) = (tab.bounding_box(css("dialog")), tab.bounding_box(target))
  (x, y) = (box.x + box.width / 2.0, box.y + box.height / 2.0)
  tab.finger_down(css("dialog"), x - frame.x, y - frame.y)
  wait(tap_length)
  tab.finger_up()
  wait(gap)
  tab.finger_down(target, box.width / 2.0, box.height / 2.0)
  wait(tap_length)
  tab.finger_up()
}

test "a slow double tap that closes Creatures leaves the game alone, and a later tap counts" {
  set_time_limit(120s)
  (width, height, target, gap, left) = each(
    (390, 800, css(".buttons > :last-child"), 450ms, 0),
    (390, 800, css(".buttons > :first-child"), 480ms, 6),
    (932, 430, thing_at(2), 480ms, 6),
  )
  tab = open_phone(width, height)
  freeze_after(tab, 300ms, count: 7)
  shadow = path_of(tab, ".frozen-shadow")
  for pause in [gap, 800ms] {
    expect frozen_count(tab) == 7 and path_of(tab, ".frozen-shadow") == shadow
    wait(1s)
    tab.tap("Creatures")
    wait(1s)
    tap_through(tab, target, pause)
    expect tab.count(css("dialog")) == 0
  }

  expect frozen_count(tab) == left and tab.is_visible("Redoing: comb") == (width == 932)
}
