#!/usr/bin/env python3
"""Looks at the wall's real colors in Chromium, which a page test can't see in an SVG."""
import json
import re
import struct
import subprocess
import sys
import zlib

# The dragon's body is frozen in place, and the rest far from theirs. The first picture is taken
# while the front leg swings.
BEGIN = "tab = open_game(); freeze_in_place(tab, 1); freeze_after(tab, 2s, count: 4)"
BOX = 'tab.bounding_box(css(".bedroom"))'
GAMES = {
    "colors-playing": f"{BEGIN}; wait(1s)",
    "colors-over": f"{BEGIN}; freeze_after(tab, 2s, count: 3); wait(2s)",
}

# These are in millimeters on the wall.
FRAME = (-1620, -170, 4270, 2070)
BODY = (1100, 1020)
SPILLED_TAIL = (648, 621)
SWINGING_LEG = (1290, 1200)
FRONT_FOOT = (1540, 1410)
SNOUT = (1990, 420)
ABOVE_SNOUT = (1990, 280)


def read_png(path):
    """Returns rows of (red, green, blue)."""
    with open(path, "rb") as file:
        data = file.read()
    width, height, depth, kind = struct.unpack(">IIBB", data[16:26])
    step = {(8, 2): 3, (8, 6): 4}[depth, kind]
    at, packed = 8, b""
    while at < len(data):
        size, name = struct.unpack(">I4s", data[at : at + 8])
        if name == b"IDAT":
            packed += data[at + 8 : at + 8 + size]
        at += size + 12

    raw, stride = zlib.decompress(packed), 1 + width * step
    rows, above = [], bytearray((width + 1) * step)
    for start in range(0, height * stride, stride):
        row = bytearray(step) + raw[start + 1 : start + stride]
        for i in range(step, len(row)):
            row[i] = (row[i] + predict(raw[start], row[i - step], above[i], above[i - step])) % 256
        rows.append([tuple(row[i : i + 3]) for i in range(step, len(row), step)])
        above = row
    return rows


def predict(method, left, up, corner):
    if method == 4:
        return min(left, up, corner, key=lambda it: abs(left + up - corner - it))
    return (0, left, up, (left + up) // 2)[method]


def photograph(name):
    """Plays a game, and returns a function from a place on the wall to its color."""
    line = f'{GAMES[name]}; tab.screenshot("{name}"); {BOX}'
    command = ["stet", "eval", "site/src/app.stet", "--json", "--for", "4m", line]
    run = subprocess.run(command, stdout=subprocess.PIPE, text=True)
    if run.returncode != 0:
        sys.exit(f"The game couldn't be played: {run.stdout}")
    box = json.loads(run.stdout)["lines"][0]["cases"][0]["results"][0]
    left, top, width, height = map(float, re.findall(r"[\d.]+", box))
    rows = read_png(f"tmp/screenshots/{name}.png")
    scale = min(width / FRAME[2], height / FRAME[3])

    def color_at(place):
        x = left + width / 2 + (place[0] - FRAME[0] - FRAME[2] / 2) * scale
        y = top + height / 2 + (place[1] - FRAME[1] - FRAME[3] / 2) * scale
        return rows[int(y)][int(x)]

    return color_at


def shade(color):
    red, green, blue = color
    if max(color) < 64:
        return "dark"
    if max(color) < 128:
        return "dim"
    if red > 2 * max(green, blue):
        return "red"
    return "green" if green > red - 12 else "lit"


def outline_marks(color_at):
    """Whether the snout is darker than the wall above it, and has a still darker line around it."""
    wall, inside = sum(color_at(ABOVE_SNOUT)), sum(color_at(SNOUT))
    edge = min(sum(color_at((SNOUT[0], y))) for y in range(ABOVE_SNOUT[1], SNOUT[1]))
    return inside < wall - 10, edge < inside - 60


playing, over = photograph("colors-playing"), photograph("colors-over")
checks = [
    ("the bare wall", shade(playing(ABOVE_SNOUT)), "lit"),
    ("the unfilled outline", shade(playing(SNOUT)), "lit"),
    ("the outline's tint and line", outline_marks(playing), (True, True)),
    ("the hint", shade(playing(FRONT_FOOT)), "green"),
    ("the swinging shadow", shade(playing(SWINGING_LEG)), "dim"),
    ("shadow inside the outline", shade(playing(BODY)), "dark"),
    ("spill", shade(playing(SPILLED_TAIL)), "red"),
    ("at the end, the outline's tint and line", outline_marks(over), (False, False)),
    ("at the end, shadow inside the outline", shade(over(BODY)), "dark"),
    ("at the end, spill", shade(over(SPILLED_TAIL)), "dark"),
]
wrong = [f"{what}: {seen}, and should be {wanted}" for what, seen, wanted in checks if seen != wanted]
sys.exit("\n".join(wrong) or 0)
