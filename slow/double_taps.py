#!/usr/bin/env python3
"""Taps Freeze and the picture twice, with the processor slowed down."""
import itertools
import os
import sys
import time

sys.dont_write_bytecode = True
sys.path.insert(0, os.path.join(os.path.dirname(__file__), "..", "test"))
from driver import MAIN_BUTTON, evaluate, middle_of, new_browser, serve

GAMES = 10
HOLD = 0.04
SETTLED = "new Promise(done => setTimeout(() => requestAnimationFrame(done), 300))"


def tap_twice(tab, place, gap):
    """Like a finger, this doesn't wait for the page to take the first tap."""
    start = time.time()
    for delay, points in [(0, [place]), (HOLD, []), (gap, [place]), (gap + HOLD, [])]:
        time.sleep(max(0, start + delay - time.time()))
        kind = "touchStart" if points else "touchEnd"
        is_last = delay > gap
        tab("Input.dispatchTouchEvent", waits=is_last, type=kind, touchPoints=points, timestamp=start + delay)


wrong = []
with new_browser() as browser:
    address = serve()

    # A fast machine keeps up with the taps even when it's slowed eightfold.
    for rate, target in itertools.product([8, 14], [MAIN_BUTTON, ".stage"]):
        for gap, wanted in [(0.18, 1), (0.4, 2)]:
            counts = []
            for _ in range(GAMES):
                tab = browser.open(address)
                place = middle_of(tab, target)
                tab("Emulation.setCPUThrottlingRate", rate=rate)
                tap_twice(tab, place, gap)
                evaluate(tab, SETTLED)
                counts.append(evaluate(tab, "document.querySelectorAll('.tray .frozen').length"))
                tab("Page.close")
            if counts != [wanted] * GAMES:
                wrong.append(f"slowed {rate} times, taps on {target} {gap} s apart froze {counts}, not {wanted}")
sys.exit("\n".join(wrong) or 0)
