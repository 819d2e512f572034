#!/usr/bin/env python3
"""Checks that each pause goes by when the player pressed, and not by when the page heard of it.

A slow device is late by any amount, which a page test can't be. So each press here carries its own
time. A second press that's too quick arrives long after the first, and one that's late enough
arrives right behind it.
"""
import sys
import time
from concurrent.futures import ThreadPoolExecutor

sys.dont_write_bytecode = True
from driver import (
    CREATURES, MAIN_BUTTON, becomes_true, click, click_each, evaluate, expect, key, new_browser, saves, serve, tap,
    wait_until_drawn,
)

MARGIN = 0.05
HOLD = 0.08
BESTS = {"dragon": {"points": 85, "frozen": [3900, 720, 4200, 3200, 2200, 3500, 2500, 3800]}}
MONSTERS = [{"seed": 42, "marks": [1, 2, 3, 4, 5, 6, 7]}]
FIGURES = "['.tray .frozen', '.monster', 'dialog'].map(it => document.querySelectorAll(it).length)"

CLOSE = "dialog [aria-label=Close]"
UNDO, START_OVER = ".buttons > :first-child", ".buttons > :last-child"

# These are in pixels. With no monsters, Creatures ends above Start over.
OUTSIDE, ON_START_OVER = {"x": 4, "y": 300}, {"x": 330, "y": 762}

FINISHED = [CREATURES, ".touch-up"]

# Each has what's clicked beforehand, the two presses, and the pause between them in seconds.
CASES = {
    "Freeze, by touch": ([], tap(MAIN_BUTTON), tap(MAIN_BUTTON), 0.25),
    "the picture, by mouse": ([], click(".stage"), click(".stage"), 0.25),
    "Space, then Enter": ([], key(" "), key("Enter", focus=MAIN_BUTTON), 0.25),
    "Start over, then Space": (FINISHED, tap(START_OVER), key(" "), 0.5),
    "Next, then Freeze": (FINISHED, tap(MAIN_BUTTON), tap(MAIN_BUTTON), 0.5),
    "a thing, then the picture": (FINISHED, tap("#thing-1"), tap(".stage"), 0.5),
    "a tile, then Freeze": ([CREATURES], tap(".tile"), tap(MAIN_BUTTON), 0.5),
    "Close, then the picture": ([CREATURES], tap(CLOSE), tap(".stage"), 0.5),
    "outside a dialog, then the picture": ([CREATURES], tap(OUTSIDE), tap(".stage"), 0.5),
    "Escape, then Space": ([CREATURES, ".monster .tile"], key("Escape"), key(" "), 0.5),
    "outside a dialog, then Start over": ([*FINISHED, CREATURES], tap(OUTSIDE), tap(START_OVER), 0.5),
    "Escape, then a thing": ([*FINISHED, CREATURES], key("Escape"), tap("#thing-1"), 0.5),
    "Keep it, then a tile": ([CREATURES, ".remove"], tap(".confirm-buttons button"), tap(".tile"), 0.5),
    "Put back, then Unfreeze": ([*FINISHED, "#thing-1"], tap(UNDO), tap(UNDO), 0.5),
    "Remove, then yes": ([CREATURES], tap(".remove"), tap(".confirm .danger"), 0.5),
    "Remove, then yes by key": ([CREATURES], tap(".remove"), key("Enter", focus=".confirm .danger"), 0.5),
}


def second_press_counts(tab, clicks, first, second, gap, delay):
    click_each(tab, *clicks)
    start = time.time() + 0.6
    becomes_true(tab, f"!document.querySelector('{MAIN_BUTTON}').disabled")
    time.sleep(max(0, start + gap - time.time()))
    first(tab, timestamp=start)
    wait_until_drawn(tab)
    before = evaluate(tab, FIGURES)
    time.sleep(delay)
    second(tab, timestamp=start + gap)
    wait_until_drawn(tab)
    return evaluate(tab, FIGURES) != before


def second_tap_counts_when_busy(tab, gap):
    """A page that's stuck hears both fingers land before it gets either click."""
    click_each(tab, *FINISHED, CREATURES)
    start = time.time() + 0.6
    time.sleep(0.7 + gap + 2 * HOLD)
    tab("Runtime.evaluate", waits=False, expression="for (end = Date.now() + 500; Date.now() < end; );")
    time.sleep(0.1)
    for delay, points in [(0, 1), (HOLD, 0), (HOLD + gap, 1), (2 * HOLD + gap, 0)]:
        kind = "touchStart" if points else "touchEnd"
        touch = {"type": kind, "touchPoints": [ON_START_OVER] * points, "timestamp": start + delay}
        tab("Input.dispatchTouchEvent", waits=delay > HOLD + gap, **touch)
    expect(tab, "!document.querySelector('dialog')", "a tap outside the dialog didn't close it")
    wait_until_drawn(tab)
    return evaluate(tab, FIGURES)[0] == 0


def check(should_count):
    wrong, verdict = [], "was ignored" if should_count else "counted"
    with new_browser() as browser:
        for name, (clicks, first, second, pause) in CASES.items():
            gap, delay = (pause + MARGIN, 0) if should_count else (pause - MARGIN, pause + MARGIN)
            tab = browser.open(address, saves(BESTS, MONSTERS))
            if second_press_counts(tab, clicks, first, second, gap, delay) != should_count:
                wrong.append(f"{name}: a press after {gap:.2f} s {verdict}")
            tab("Page.close")

        gap = 0.5 + MARGIN if should_count else 0.5 - MARGIN
        if second_tap_counts_when_busy(browser.open(address, saves(BESTS)), gap) != should_count:
            wrong.append(f"on a busy page, a tap after {gap:.2f} s {verdict}")
    return wrong


address = serve()
with ThreadPoolExecutor() as pool:
    sys.exit("\n".join(sum(pool.map(check, [False, True]), [])) or 0)
