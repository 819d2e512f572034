"""Serves the built page, and drives it in Chromium, for the scripts beside this file."""
import contextlib
import functools
import http.server
import itertools
import json
import os
import signal
import subprocess
import sys
import tempfile
import threading
import time

CREATURES, MAIN_BUTTON = "header button", "#main-button"
NAME_FIELD = "document.querySelector('#name')"


class Chromium:
    """Speaks the DevTools protocol, which Chromium takes on file descriptors 3 and 4."""

    def __init__(self, profile):
        program = os.environ.get("CHROME") or os.environ.get("CHROME_PATH") or "chromium"
        flags = ["--headless", "--disable-background-networking"]
        flags += ["--remote-debugging-pipe", f"--user-data-dir={profile}"]

        # The page tests go by this too, and `stet test --no-browser-sandbox` sets it for scripts.
        if os.environ.get("STET_NO_BROWSER_SANDBOX") == "1":
            flags.append("--no-sandbox")
        command = ["sh", "-c", 'exec "$0" "$@" 3<&0 4>&1 >/dev/null 2>&1', program, *flags]
        pipe = subprocess.PIPE
        self.process = subprocess.Popen(command, stdin=pipe, stdout=pipe, start_new_session=True)
        self.numbers = itertools.count(1)

    def call(self, method, session=None, waits=True, **params):
        request = {"id": next(self.numbers), "method": method, "params": params}
        if session:
            request["sessionId"] = session
        self.process.stdin.write(json.dumps(request).encode() + b"\0")
        self.process.stdin.flush()
        if not waits:
            return None
        while (reply := self.receive()).get("id") != request["id"]:
            pass
        if "error" in reply:
            sys.exit(f"{method} failed: {reply['error']}")
        return reply["result"]

    def receive(self):
        message = bytearray()
        while (byte := self.process.stdout.read(1)) != b"\0":
            if not byte:
                sys.exit("Chromium has gone")
            message += byte
        return json.loads(message)

    def open(self, address, first_script="", is_stranger=True):
        """Returns a new tab's `call`. A stranger has never touched the page, and saves nothing on disk."""
        visitor = self.call("Target.createBrowserContext") if is_stranger else {"newWindow": True}
        target = self.call("Target.createTarget", url="about:blank", **visitor)
        session = self.call("Target.attachToTarget", flatten=True, **target)["sessionId"]
        tab = functools.partial(self.call, session=session)
        tab("Page.enable")
        tab("Emulation.setDeviceMetricsOverride", width=390, height=800, deviceScaleFactor=1, mobile=True)
        tab("Emulation.setTouchEmulationEnabled", enabled=True)
        tab("Page.addScriptToEvaluateOnNewDocument", source=first_script)
        tab("Page.navigate", url=address)
        expect(tab, "!!document.querySelector('.swinging-shadow')", "The page didn't load")

        # Input is dropped until something has been painted.
        wait_until_drawn(tab)
        return tab

    def kill(self):
        """Ends all of this browser's processes at once, as a crash of the device would."""
        os.killpg(self.process.pid, signal.SIGKILL)
        self.process.wait()

    def close(self):
        self.process.terminate()
        self.process.wait()


def new_profile():
    return tempfile.TemporaryDirectory(ignore_cleanup_errors=True)


@contextlib.contextmanager
def new_browser():
    """Starts Chromium with a profile of its own, and closes it afterward."""
    with new_profile() as profile, contextlib.closing(Chromium(profile)) as browser:
        yield browser


def saves(bests=None, monsters=None):
    """Returns a first script that puts these in the browser, where the page keeps them."""
    slots = {
        "album": bests and {"best": bests},
        "stet-account/:unsent/scrapbook": monsters and {"monsters": monsters},
    }
    return "\n".join(f"localStorage['{key}'] = {json.dumps(json.dumps(it))}" for key, it in slots.items() if it)


def evaluate(tab, expression):
    reply = tab("Runtime.evaluate", expression=expression, awaitPromise=True, returnByValue=True)
    if "exceptionDetails" in reply:
        sys.exit(f"{expression} failed: {reply['result'].get('description')}")
    return reply["result"].get("value")


def becomes_true(tab, expression):
    for _ in range(150):
        if tab("Runtime.evaluate", expression=expression)["result"].get("value") is True:
            return True
        time.sleep(0.1)
    return False


def expect(tab, expression, problem):
    if not becomes_true(tab, expression):
        sys.exit(problem)


def wait_until_drawn(tab):
    evaluate(tab, "new Promise(done => requestAnimationFrame(() => requestAnimationFrame(done)))")


def click_each(tab, *selectors):
    """Clicks as a screen reader would, with no pointer."""
    for selector in selectors:
        found = f"document.querySelector({json.dumps(selector)})"
        expect(tab, f"!!{found}", f"{selector} didn't appear")
        evaluate(tab, f"{found}.click()")


def press_main_button_until(tab, expression, problem):
    expect(tab, f"{expression} || document.querySelector('{MAIN_BUTTON}').click()", problem)


def invent(tab):
    """The main button freezes each thing, and then opens the dialog that shares the monster."""
    click_each(tab, CREATURES, ".invent")
    press_main_button_until(tab, f"!!{NAME_FIELD}", "The dialog didn't open")


def type_name(tab, text):
    evaluate(tab, f"{NAME_FIELD}.focus(); {NAME_FIELD}.select()")
    tab("Input.insertText", text=text)


def middle_of(tab, selector):
    """Scrolls to an element, if that's needed, and returns the place to press it."""
    found = f"document.querySelector({json.dumps(selector)})"
    box = evaluate(tab, f"{found}.scrollIntoViewIfNeeded(); {found}.getBoundingClientRect().toJSON()")
    return {"x": box["x"] + box["width"] / 2, "y": box["y"] + box["height"] / 2}


# Each of the next three returns a real press, which is made by `press(tab)`, or by
# `press(tab, timestamp=…)` if it carries its own time. A target is a selector or a place.


def tap(target):
    def press(tab, **when):
        tab("Input.dispatchTouchEvent", type="touchStart", touchPoints=[place_of(tab, target)], **when)
        tab("Input.dispatchTouchEvent", type="touchEnd", touchPoints=[], **when)

    return press


def click(target):
    def press(tab, **when):
        place = place_of(tab, target)
        for kind in ["mousePressed", "mouseReleased"]:
            tab("Input.dispatchMouseEvent", type=kind, button="left", clickCount=1, **place, **when)

    return press


def key(name, focus=None):
    code, text = {" ": (32, " "), "Enter": (13, "\r"), "Escape": (27, "")}[name]

    def press(tab, **when):
        if focus:
            evaluate(tab, f"document.querySelector({json.dumps(focus)}).focus()")
        for kind in ["keyDown", "keyUp"]:
            tab("Input.dispatchKeyEvent", type=kind, key=name, text=text, windowsVirtualKeyCode=code, **when)

    return press


def place_of(tab, target):
    return middle_of(tab, target) if isinstance(target, str) else target


class QuietFiles(http.server.SimpleHTTPRequestHandler):
    def log_message(self, *_):
        pass


def serve():
    """Returns the page's address."""
    files = functools.partial(QuietFiles, directory=os.environ["SITE"])
    server = http.server.ThreadingHTTPServer(("127.0.0.1", 0), files)
    threading.Thread(target=server.serve_forever, daemon=True).start()
    return f"http://127.0.0.1:{server.server_port}/"
