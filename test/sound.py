#!/usr/bin/env python3
"""Checks that the first freeze is heard, under Chromium's rule for when a page may make a sound."""
import functools
import http.server
import itertools
import json
import os
import subprocess
import sys
import tempfile
import threading
import time

# These are in pixels, in a window of 390 by 800.
WALL = {"x": 200, "y": 300}
SOUND = {"x": 362, "y": 25}
FREEZE = {"x": 195, "y": 762}

# This runs before the page, and notes the audio context that plays each tone.
LISTENER = """
const start = OscillatorNode.prototype.start
OscillatorNode.prototype.start = function (time) {
  window.speaker = this.context
  start.call(this, time)
}
"""


class Chromium:
    """Speaks the DevTools protocol, which Chromium takes on file descriptors 3 and 4."""

    def __init__(self, profile):
        program = os.environ.get("CHROME") or os.environ.get("CHROME_PATH") or "chromium"
        flags = ["--headless", "--disable-background-networking"]
        flags += ["--remote-debugging-pipe", f"--user-data-dir={profile}"]

        # The page tests go by this too, and `stet test --no-browser-sandbox` sets it for scripts.
        if os.environ.get("STET_NO_BROWSER_SANDBOX") == "1":
            flags.append("--no-sandbox")
        command = ["sh", "-c", 'exec "$0" "$@" 3<&0 4>&1 >/dev/null 2>&1', program, *flags]
        self.process = subprocess.Popen(command, stdin=subprocess.PIPE, stdout=subprocess.PIPE)
        self.numbers = itertools.count(1)

    def call(self, method, session=None, **params):
        request = {"id": next(self.numbers), "method": method, "params": params}
        if session:
            request["sessionId"] = session
        self.process.stdin.write(json.dumps(request).encode() + b"\0")
        self.process.stdin.flush()
        while (reply := self.receive()).get("id") != request["id"]:
            pass
        if "error" in reply:
            sys.exit(f"{method} failed: {reply['error']}")
        return reply["result"]

    def receive(self):
        message = bytearray()
        while (byte := self.process.stdout.read(1)) != b"\0":
            if not byte:
                sys.exit("Chromium has gone")
            message += byte
        return json.loads(message)

    def open(self, address):
        """Opens the page for someone who has never touched it, and returns that tab's `call`."""
        visitor = self.call("Target.createBrowserContext")
        target = self.call("Target.createTarget", url="about:blank", **visitor)
        session = self.call("Target.attachToTarget", flatten=True, **target)["sessionId"]
        tab = functools.partial(self.call, session=session)
        tab("Page.enable")
        tab("Emulation.setDeviceMetricsOverride", width=390, height=800, deviceScaleFactor=1, mobile=True)
        tab("Emulation.setTouchEmulationEnabled", enabled=True)
        tab("Page.addScriptToEvaluateOnNewDocument", source=LISTENER)
        tab("Page.navigate", url=address)
        if not becomes_true(tab, "!!document.querySelector('.swinging-shadow')"):
            sys.exit("The page didn't load")

        # Input is dropped until something has been painted.
        painted = "new Promise(done => requestAnimationFrame(() => requestAnimationFrame(done)))"
        tab("Runtime.evaluate", expression=painted, awaitPromise=True)
        return tab

    def close(self):
        self.process.terminate()
        self.process.wait()


def becomes_true(tab, expression):
    for _ in range(150):
        if tab("Runtime.evaluate", expression=expression)["result"].get("value") is True:
            return True
        time.sleep(0.1)
    return False


def tap(place):
    return "Input.dispatchTouchEvent", [
        {"type": "touchStart", "touchPoints": [place]},
        {"type": "touchEnd", "touchPoints": []},
    ]


def click(place):
    kinds = ["mousePressed", "mouseReleased"]
    return "Input.dispatchMouseEvent", [
        {"type": kind, "button": "left", "clickCount": 1, **place} for kind in kinds
    ]


def press(tab, method, events):
    for event in events:
        tab(method, **event)


PRESSES = {
    "a tap on the wall": tap(WALL),
    "a tap on Freeze": tap(FREEZE),
    "a click on the wall": click(WALL),
    "a click on Freeze": click(FREEZE),
    "Space": ("Input.dispatchKeyEvent", [{"type": kind, "key": " "} for kind in ["keyDown", "keyUp"]]),
}


class QuietFiles(http.server.SimpleHTTPRequestHandler):
    def log_message(self, *_):
        pass


files = functools.partial(QuietFiles, directory=os.environ["SITE"])
server = http.server.ThreadingHTTPServer(("127.0.0.1", 0), files)
threading.Thread(target=server.serve_forever, daemon=True).start()
address = f"http://127.0.0.1:{server.server_port}/"
wrong = []
with tempfile.TemporaryDirectory(ignore_cleanup_errors=True) as profile:
    browser = Chromium(profile)
    try:
        for name, (method, events) in PRESSES.items():
            tab = browser.open(address)
            press(tab, method, events)
            if not becomes_true(tab, "!!document.querySelector('.tray .frozen')"):
                wrong.append(f"{name} froze nothing")
            elif not becomes_true(tab, "window.speaker?.state == 'running'"):
                wrong.append(f"{name} made no sound")
            tab("Page.navigate", url="about:blank")

        tab = browser.open(address)
        press(tab, *tap(SOUND))
        press(tab, *tap(WALL))
        if not becomes_true(tab, "!!document.querySelector('.tray .frozen') && !window.speaker"):
            wrong.append("with the sound off, a tap didn't freeze a thing in silence")
    finally:
        browser.close()
sys.exit("\n".join(wrong) or 0)
