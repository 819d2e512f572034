#!/usr/bin/env python3
"""Looks for words and buttons that are cut off or overlap, with the browser's text made larger.

A page test can't change that setting, which also moves every width and height in a media query.
"""
import sys

sys.dont_write_bytecode = True
from driver import CREATURES, click_each, evaluate, new_browser, press_main_button_until, saves, serve

# Each is the size of the text, and the window's width and height. The layouts change at sizes that
# are counted in the text's own, so these lie beside several of those, and on the smallest windows.
SCREENS = [(24, 390, 800), (24, 320, 568), (24, 568, 320), (24, 932, 430), (24, 528, 936), (24, 1280, 800)]
SCREENS += [(size, 320, height) for size in [16, 17, 18, 20, 22] for height in [320, 568, 800]]
SCREENS += [(24, width, height) for width in [320, 479, 480, 720, 769, 960] for height in [320, 480, 673, 913]]

# These have a mouse, and a scroll bar that takes up room.
DESKTOPS = [(24, 320, 568), (24, 480, 320), (24, 720, 320), (24, 960, 320), (24, 1280, 800)]

BESTS = {
    "rabbit": {"points": 100, "frozen": [3900, 2900, 4200, 3200, 2200, 3500, 2500, 3800]},
    "roadrunner": {"points": 20, "frozen": [720] * 9},
}
MONSTERS = [{"seed": seed, "marks": [1, 2, 3, 4, 5, 6, 7], "name": "Great Grumpy Gobbler"} for seed in range(7)]

FAULTS = """(width => {
  const root = [...document.querySelectorAll('dialog')].at(-1) ?? document.querySelector('main')
  const faults = [], parts = []
  const shows = it => it.checkVisibility({ opacityProperty: true })
  for (const it of root.querySelectorAll('button, input, .stage, .stars')) {
    if (shows(it)) parts.push({ owner: it, name: it.ariaLabel || it.textContent || it.className, box: it.getBoundingClientRect() })
  }

  const texts = document.createTreeWalker(root, NodeFilter.SHOW_TEXT), range = new Range()
  for (let text; (text = texts.nextNode()); ) {
    if (!text.data.trim() || !shows(text.parentElement)) continue
    range.selectNode(text)

    // A line's box has room above and below its letters.
    for (const { x, y, width, height } of range.getClientRects()) {
      const box = new DOMRect(x, y + 0.2 * height, width, 0.6 * height)
      if (width > 8) parts.push({ owner: text, name: text.data, box })
    }
  }

  const past = (inner, outer, near, far) => inner[near] < outer[near] - 1 || inner[far] > outer[far] + 1
  for (const [i, { owner, name, box }] of parts.entries()) {
    if (past(box, { left: 0, right: width }, 'left', 'right')) faults.push(`"${name}" leaves the window`)
    for (let around = owner.parentElement; root.contains(around); around = around.parentElement) {
      const { overflowX, overflowY } = getComputedStyle(around), frame = around.getBoundingClientRect()
      const isButton = around.matches('button')
      if ((isButton || overflowX != 'visible') && past(box, frame, 'left', 'right')
        || (isButton || overflowY == 'hidden') && past(box, frame, 'top', 'bottom')) faults.push(`"${name}" is cut off`)
    }

    for (const other of parts.slice(0, i)) {
      const across = Math.min(box.right, other.box.right) - Math.max(box.left, other.box.left)
      const down = Math.min(box.bottom, other.box.bottom) - Math.max(box.top, other.box.top)
      if (across > 1 && down > 1 && !other.owner.contains(owner)) faults.push(`"${name}" overlaps "${other.name}"`)
    }
  }

  for (const it of [document.documentElement, root, ...root.querySelectorAll('#name')]) {
    if (it.scrollWidth > Math.min(it.clientWidth, width)) faults.push(`<${it.localName}> is ${it.scrollWidth} wide`)
  }
  return [...new Set(faults)]
})"""


def look(tab, scene):
    evaluate(tab, "document.getAnimations().forEach(it => it.effect.target.closest('dialog') && it.finish())")
    for is_phone, (size, width, height) in [(False, it) for it in DESKTOPS] + [(True, it) for it in SCREENS]:
        tab("Emulation.setTouchEmulationEnabled", enabled=is_phone)
        tab("Page.setFontSizes", fontSizes={"standard": size})
        tab("Emulation.setDeviceMetricsOverride", width=width, height=height, deviceScaleFactor=1, mobile=is_phone)
        if faults := evaluate(tab, f"{FAULTS}({width})"):
            wrong.append(f"{scene}, with text of {size} at {width} by {height}: {'; '.join(faults[:4])}")


def freeze_until(tab, count):
    frozen = f"document.querySelectorAll('.tray .frozen').length == {count}"
    press_main_button_until(tab, frozen, f"{count} things didn't freeze")


wrong = []
with new_browser() as browser:
    tab = browser.open(serve(), saves(BESTS, MONSTERS))
    for count in [2, 8]:
        freeze_until(tab, count)
        look(tab, f"a dragon with {count} things")

    # The roadrunner has the most things, and the longest name.
    click_each(tab, CREATURES, ".creature:nth-child(3) .touch-up")
    look(tab, "the game before the roadrunner")
    click_each(tab, CREATURES, ".creature:nth-child(4) .touch-up")
    look(tab, "the roadrunner's gains")
    longest = "[...document.querySelectorAll('.tray svg')].sort((a, b) => b.ariaLabel.length - a.ariaLabel.length)[0]"
    evaluate(tab, f"{longest}.closest('button').click()")
    look(tab, "a redo")

    click_each(tab, CREATURES)
    look(tab, "Creatures")
    click_each(tab, ".remove")
    look(tab, "the question")
    click_each(tab, ".confirm-buttons button", ".monster .tile")
    look(tab, "the share dialog")
    click_each(tab, "dialog footer > :nth-child(2)")
    freeze_until(tab, 7)
    look(tab, "a dare")
sys.exit("\n".join(wrong) or 0)
