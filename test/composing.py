#!/usr/bin/env python3
"""Names a monster through Chromium's input method, which a page test can't drive."""
import json
import sys
import tempfile

sys.dont_write_bytecode = True
from driver import Chromium, becomes_true, serve

FIELD = "document.querySelector('#name')"
HEADING = "document.querySelector('dialog h2')"


def expect(tab, expression, problem):
    if not becomes_true(tab, expression):
        sys.exit(problem)


def click(tab, selector):
    found = f"document.querySelector('{selector}')"
    expect(tab, f"!!{found}", f"{selector} didn't appear")
    tab("Runtime.evaluate", expression=f"{found}.click()")


def compose(tab, letters):
    for size in range(1, len(letters) + 1):
        tab("Input.imeSetComposition", text=letters[:size], selectionStart=size, selectionEnd=size)


def expect_field(tab, text, caret):
    holds = f"{FIELD}.value == {json.dumps(text)} && {FIELD}.selectionEnd == {caret}"
    expect(tab, holds, f"the field should hold {text}, with its caret at {caret}")


with tempfile.TemporaryDirectory(ignore_cleanup_errors=True) as profile:
    browser = Chromium(profile)
    try:
        tab = browser.open(serve())
        click(tab, "header button")
        click(tab, ".invent")

        # The main button freezes each thing, and then opens the dialog.
        press = "document.querySelector('#main-button').click()"
        expect(tab, f"!!{FIELD} || {press}", "the dialog didn't open")
        tab("Runtime.evaluate", expression=f"{FIELD}.focus(); {FIELD}.select()")
        start = "大" * 16
        tab("Input.insertText", text=f"{start}!")
        tab("Runtime.evaluate", expression=f"{FIELD}.setSelectionRange(16, 16)")

        # The letters don't fit, but the two characters that they make do.
        compose(tab, "konglong")
        expect_field(tab, f"{start}konglong!", 24)
        tab("Input.insertText", text="恐龙")
        expect_field(tab, f"{start}恐龙!", 18)

        # There's room for just one of these.
        compose(tab, "guaiwu")
        tab("Input.insertText", text="怪物")
        expect_field(tab, f"{start}恐龙怪!", 19)
        heading = json.dumps(f"Who else can make the {start}恐龙怪!?")
        expect(tab, f"{HEADING}.textContent == {heading}", "the heading doesn't have the name")
    finally:
        browser.close()
