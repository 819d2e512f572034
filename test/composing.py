#!/usr/bin/env python3
"""Names a monster through Chromium's input method, which a page test can't drive."""
import json
import sys

sys.dont_write_bytecode = True
from driver import NAME_FIELD, evaluate, expect, invent, new_browser, serve, type_name

HEADING = "document.querySelector('dialog h2')"


def compose(tab, letters):
    for size in range(1, len(letters) + 1):
        tab("Input.imeSetComposition", text=letters[:size], selectionStart=size, selectionEnd=size)


def expect_field(tab, text, caret):
    holds = f"{NAME_FIELD}.value == {json.dumps(text)} && {NAME_FIELD}.selectionEnd == {caret}"
    expect(tab, holds, f"the field should hold {text}, with its caret at {caret}")


with new_browser() as browser:
    tab = browser.open(serve())
    invent(tab)
    start = "大" * 16
    type_name(tab, f"{start}!")
    evaluate(tab, f"{NAME_FIELD}.setSelectionRange(16, 16)")

    # The letters don't fit, but the two characters that they make do.
    compose(tab, "konglong")
    expect_field(tab, f"{start}konglong!", 24)
    tab("Input.insertText", text="恐龙")
    expect_field(tab, f"{start}恐龙!", 18)

    # There's room for just one of these.
    compose(tab, "guaiwu")
    tab("Input.insertText", text="怪物")
    expect_field(tab, f"{start}恐龙怪!", 19)
    heading = json.dumps(f"Who else can make the {start}恐龙怪!?")
    expect(tab, f"{HEADING}.textContent == {heading}", "the heading doesn't have the name")
