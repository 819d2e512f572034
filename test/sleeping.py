#!/usr/bin/env python3
"""Names and removes a monster while the tab that has it on the wall is asleep, as on a phone."""
import sys
import tempfile
import time

sys.dont_write_bytecode = True
from driver import Chromium, becomes_true, click_each, evaluate, serve

CREATURES, CLOSE = "header button", "dialog footer button"
FIELD = "document.querySelector('#name')"
SPEECH = "document.querySelector('.speech').textContent"


def name(tab, text):
    evaluate(tab, f"{FIELD}.focus(); {FIELD}.select()")
    tab("Input.insertText", text=text)
    click_each(tab, CLOSE)


address = serve()
with tempfile.TemporaryDirectory(ignore_cleanup_errors=True) as profile:
    browser = Chromium(profile)
    try:
        first = browser.open(address, is_stranger=False)
        click_each(first, CREATURES, ".invent")

        # The main button freezes each thing, and then opens the dialog.
        becomes_true(first, f"!!{FIELD} || document.querySelector('#main-button').click()")
        name(first, "Al")
        first("Page.setWebLifecycleState", state="frozen")

        second = browser.open(address, is_stranger=False)
        click_each(second, CREATURES, ".monster .tile", "#name")
        name(second, "Cy")
        click_each(second, CREATURES, ".remove")
        time.sleep(1)
        click_each(second, ".confirm .danger")
        if not becomes_true(second, "!document.querySelector('.monster')"):
            sys.exit("The monster wasn't removed")

        time.sleep(1)
        first("Page.setWebLifecycleState", state="active")
        if not becomes_true(first, f"{SPEECH}.includes('the Cy!')"):
            sys.exit(f"The child says {evaluate(first, SPEECH)}, and should call it Cy")
    finally:
        browser.close()
