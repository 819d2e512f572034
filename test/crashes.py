#!/usr/bin/env python3
"""Kills Chromium a second after a game, and looks at what the next visit has."""
import contextlib
import json
import sys
import time

sys.dont_write_bytecode = True
from driver import CREATURES, Chromium, becomes_true, click_each, evaluate, new_profile, saves, serve

BESTS = "[...document.querySelectorAll('.tile small')].slice(0, 2).map(it => it.textContent)"
GAME = "[document.querySelector('.score').textContent, document.querySelector('.frozen-shadow').getAttribute('d')]"

# This freezes each thing: at once, or on the frame where it's in place.
PLAY = """new Promise(function look(done) {
  const path = selector => document.querySelector(selector)?.getAttribute('d')
  if (!path('.swinging-shadow')) return done()
  if (%s || path('.swinging-shadow') == path('.hint .area')) document.querySelector('#main-button').click()
  requestAnimationFrame(() => look(done))
})"""


@contextlib.contextmanager
def visit(profile, first_script=""):
    """Each visit ends in a crash."""
    browser = Chromium(profile)
    try:
        yield browser.open(address, first_script, is_stranger=False)
        time.sleep(1)
    finally:
        browser.kill()


def expect_bests(tab, wanted):
    click_each(tab, CREATURES)
    if not becomes_true(tab, f"{BESTS}.join() == {json.dumps(','.join(wanted))}"):
        sys.exit(f"The bests are {evaluate(tab, BESTS)}, and should be {wanted}")


address = serve()
with new_profile() as profile:
    with visit(profile) as tab:
        evaluate(tab, PLAY % "true")
        points, shadow = evaluate(tab, GAME)
    with visit(profile) as tab:
        expect_bests(tab, [f"Best {points}", "Not made yet"])
        click_each(tab, ".touch-up")
        if evaluate(tab, GAME) != [points, shadow]:
            sys.exit("Touch up didn't open the shadow that was made")

# Releases from before `album_backup` saved the bests in `album` alone. They may not be on disk yet.
OLD_BESTS = {
    "dragon": {"points": 100, "frozen": [3900, 2900, 4200, 3200, 2200, 3500, 2500, 3800]},
    "snail": {"points": 80, "frozen": [3900, 720, 4200, 3200, 2200, 3500]},
}
SAVE = saves(OLD_BESTS)

for is_on_disk in [True, False]:
    with new_profile() as profile:
        if is_on_disk:
            browser = Chromium(profile)
            browser.open(address, SAVE, is_stranger=False)
            browser.call("Browser.close", waits=False)
            browser.process.wait()
        with visit(profile, "" if is_on_disk else SAVE) as tab:
            expect_bests(tab, ["Best 100", "Best 80"])
            click_each(tab, ".tile")
            evaluate(tab, PLAY % "true")
            click_each(tab, CREATURES, ".creature:nth-child(2) .touch-up", "#thing-1")
            evaluate(tab, PLAY % "false")
        for _ in range(2):
            with visit(profile) as tab:
                expect_bests(tab, ["Best 100", "Best 100"])
