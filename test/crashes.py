#!/usr/bin/env python3
"""Kills Chromium a second after a game, and looks at what the next visit has."""
import contextlib
import json
import sys
import tempfile
import time

sys.dont_write_bytecode = True
from driver import Chromium, becomes_true, click_each, evaluate, serve

CREATURES = "header button"
BESTS = "[...document.querySelectorAll('.tile small')].slice(0, 2).map(it => it.textContent)"
GAME = "[document.querySelector('.score').textContent, document.querySelector('.frozen-shadow').getAttribute('d')]"

# This freezes each thing: at once, or on the frame where it's in place.
PLAY = """new Promise(function look(done) {
  const path = selector => document.querySelector(selector)?.getAttribute('d')
  if (!path('.swinging-shadow')) return done()
  if (%s || path('.swinging-shadow') == path('.hint .area')) document.querySelector('#main-button').click()
  requestAnimationFrame(() => look(done))
})"""


@contextlib.contextmanager
def visit(profile, first_script=""):
    """Each visit ends in a crash."""
    browser = Chromium(profile)
    try:
        yield browser.open(address, first_script, is_stranger=False)
        time.sleep(1)
    finally:
        browser.kill()


def expect_bests(tab, wanted):
    click_each(tab, CREATURES)
    if not becomes_true(tab, f"{BESTS}.join() == {json.dumps(','.join(wanted))}"):
        sys.exit(f"The bests are {evaluate(tab, BESTS)}, and should be {wanted}")


address = serve()
with tempfile.TemporaryDirectory(ignore_cleanup_errors=True) as profile:
    with visit(profile) as tab:
        evaluate(tab, PLAY % "true")
        points, shadow = evaluate(tab, GAME)
    with visit(profile) as tab:
        expect_bests(tab, [f"Best {points}", "Not made yet"])
        click_each(tab, ".touch-up")
        if evaluate(tab, GAME) != [points, shadow]:
            sys.exit("Touch up didn't open the shadow that was made")

# The release before this one saved its bests like so. They may not have reached the disk yet.
OLD_ALBUM = {
    "dragon": {"points": 100, "frozen": [3900, 2900, 4200, 3200, 2200, 3500, 2500, 3800]},
    "snail": {"points": 80, "frozen": [3900, 720, 4200, 3200, 2200, 3500]},
}
SAVE = f"localStorage.album = '{json.dumps({'best': OLD_ALBUM})}'"

for is_on_disk in [True, False]:
    with tempfile.TemporaryDirectory(ignore_cleanup_errors=True) as profile:
        if is_on_disk:
            browser = Chromium(profile)
            browser.open(address, SAVE, is_stranger=False)
            browser.call("Browser.close", waits=False)
            browser.process.wait()
        with visit(profile, "" if is_on_disk else SAVE) as tab:
            expect_bests(tab, ["Best 100", "Best 80"])
            click_each(tab, ".tile")
            evaluate(tab, PLAY % "true")
            click_each(tab, CREATURES, ".creature:nth-child(2) .touch-up", "#thing-1")
            evaluate(tab, PLAY % "false")
        for _ in range(2):
            with visit(profile) as tab:
                expect_bests(tab, ["Best 100", "Best 100"])
