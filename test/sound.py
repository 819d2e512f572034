#!/usr/bin/env python3
"""Checks that the first freeze is heard, under Chromium's rule for when a page may make a sound."""
import sys
import tempfile

sys.dont_write_bytecode = True
from driver import Chromium, becomes_true, serve

# These are in pixels, in a window of 390 by 800.
WALL = {"x": 200, "y": 300}
SOUND = {"x": 362, "y": 25}
FREEZE = {"x": 195, "y": 762}

# This runs before the page, and notes the audio context that plays each tone.
LISTENER = """
const start = OscillatorNode.prototype.start
OscillatorNode.prototype.start = function (time) {
  window.speaker = this.context
  start.call(this, time)
}
"""


def tap(place):
    return "Input.dispatchTouchEvent", [
        {"type": "touchStart", "touchPoints": [place]},
        {"type": "touchEnd", "touchPoints": []},
    ]


def click(place):
    kinds = ["mousePressed", "mouseReleased"]
    return "Input.dispatchMouseEvent", [
        {"type": kind, "button": "left", "clickCount": 1, **place} for kind in kinds
    ]


def press(tab, method, events):
    for event in events:
        tab(method, **event)


PRESSES = {
    "a tap on the wall": tap(WALL),
    "a tap on Freeze": tap(FREEZE),
    "a click on the wall": click(WALL),
    "a click on Freeze": click(FREEZE),
    "Space": ("Input.dispatchKeyEvent", [{"type": kind, "key": " "} for kind in ["keyDown", "keyUp"]]),
}

address = serve()
wrong = []
with tempfile.TemporaryDirectory(ignore_cleanup_errors=True) as profile:
    browser = Chromium(profile)
    try:
        for name, (method, events) in PRESSES.items():
            tab = browser.open(address, LISTENER)
            press(tab, method, events)
            if not becomes_true(tab, "!!document.querySelector('.tray .frozen')"):
                wrong.append(f"{name} froze nothing")
            elif not becomes_true(tab, "window.speaker?.state == 'running'"):
                wrong.append(f"{name} made no sound")
            tab("Page.navigate", url="about:blank")

        tab = browser.open(address, LISTENER)
        press(tab, *tap(SOUND))
        press(tab, *tap(WALL))
        if not becomes_true(tab, "!!document.querySelector('.tray .frozen') && !window.speaker"):
            wrong.append("with the sound off, a tap didn't freeze a thing in silence")
    finally:
        browser.close()
sys.exit("\n".join(wrong) or 0)
