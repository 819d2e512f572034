#!/usr/bin/env python3
"""Checks that the first freeze is heard, under Chromium's rule for when a page may make a sound."""
import sys

sys.dont_write_bytecode = True
from driver import becomes_true, click, key, new_browser, serve, tap

# These are in pixels, in a window of 390 by 800.
WALL = {"x": 200, "y": 300}
SOUND = {"x": 362, "y": 25}
FREEZE = {"x": 195, "y": 762}

# This runs before the page, and notes the audio context that plays each tone.
LISTENER = """
const start = OscillatorNode.prototype.start
OscillatorNode.prototype.start = function (time) {
  window.speaker = this.context
  start.call(this, time)
}
"""

PRESSES = {
    "a tap on the wall": tap(WALL),
    "a tap on Freeze": tap(FREEZE),
    "a click on the wall": click(WALL),
    "a click on Freeze": click(FREEZE),
    "Space": key(" "),
}

address = serve()
wrong = []
with new_browser() as browser:
    for name, press in PRESSES.items():
        tab = browser.open(address, LISTENER)
        press(tab)
        if not becomes_true(tab, "!!document.querySelector('.tray .frozen')"):
            wrong.append(f"{name} froze nothing")
        elif not becomes_true(tab, "window.speaker?.state == 'running'"):
            wrong.append(f"{name} made no sound")
        tab("Page.navigate", url="about:blank")

    tab = browser.open(address, LISTENER)
    tap(SOUND)(tab)
    tap(WALL)(tab)
    if not becomes_true(tab, "!!document.querySelector('.tray .frozen') && !window.speaker"):
        wrong.append("with the sound off, a tap didn't freeze a thing in silence")
sys.exit("\n".join(wrong) or 0)
