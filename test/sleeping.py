#!/usr/bin/env python3
"""Names and removes a monster while the tab that has it on the wall is asleep, as on a phone."""
import sys
import time

sys.dont_write_bytecode = True
from driver import CREATURES, becomes_true, click_each, evaluate, expect, invent, new_browser, serve, type_name

CLOSE = "dialog footer button"
SPEECH = "document.querySelector('.speech').textContent"

address = serve()
with new_browser() as browser:
    first = browser.open(address, is_stranger=False)
    invent(first)
    type_name(first, "Al")
    click_each(first, CLOSE)
    first("Page.setWebLifecycleState", state="frozen")

    second = browser.open(address, is_stranger=False)
    click_each(second, CREATURES, ".monster .tile", "#name")
    type_name(second, "Cy")
    click_each(second, CLOSE)
    click_each(second, CREATURES, ".remove")
    time.sleep(1)
    click_each(second, ".confirm .danger")
    expect(second, "!document.querySelector('.monster')", "The monster wasn't removed")

    time.sleep(1)
    first("Page.setWebLifecycleState", state="active")
    if not becomes_true(first, f"{SPEECH}.includes('the Cy!')"):
        sys.exit(f"The child says {evaluate(first, SPEECH)}, and should call it Cy")
