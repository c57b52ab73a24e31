#!/usr/bin/env python3
"""Takes pictures of written tickets in Chromium, and measures how well each ring stands out.

A page test can't read the pixels of an SVG, so this is a script. The pictures are left in
tmp/screenshots.
"""
import itertools
import json
import math
import re
import struct
import subprocess
import sys
import zlib
from multiprocessing import Pool

# In centimeters. A ring's line is within REACH of its radius, and the ground is sampled just beyond.
RADIUS, REACH, BESIDE = 18, 0.75, 1.5
LEAST_CONTRAST = 3
WINDOWS = [(1280, 800), (390, 800), (667, 375)]


def spot(x, y):
    return {"x": x, "y": y}


def plate(dish, x, y):
    return {"plate": [dish, spot(x, y)]}


def lamp(x, y):
    return {"lamp": spot(x, y)}


def streak(liquid, left, right, y):
    return {"streak": [liquid, spot(left, y), spot(right, y)]}


def over(liquid=None):
    """A filled ring and an empty one on the liquid, one on the towel, and one across plates."""
    return [
        lamp(22, 22), plate("peas", 22, 22),
        lamp(22, 63),
        lamp(85, 42), {"towel": spot(85, 42)},
        lamp(160, 42), plate("peas", 142, 42), plate("custard", 169, 26), plate("ravioli", 169, 58),
    ] + [streak(liquid, 0, 200, y) for y in range(3, 85, 7) if liquid]


LAYOUTS = {
    "puddle": [plate("custard", 30, 42), lamp(120, 42)]
    + [streak("sauce", 98, 142, y) for y in [22, 28, 34, 40, 46, 52, 58, 62]],
    "steel": over(),
    "water": over("water"),
    "oil": over("oil"),
    "sauce": over("sauce"),
}


def take_pictures(name, things, window):
    """Returns the picture's name and the steel's box in it, while writing and then in play."""
    saved = json.dumps({"title": "Rings", "recipe": {"layout": {"things": things}, "stars": 0}})
    names = [f"rings-{name}-{window[0]}-{mode}" for mode in ["writing", "play"]]
    steel = 'tab.bounding_box(css(`rect[fill="url(#steel)"]`))'
    steps = [
        f'tab = open_tab("/"); tab.resize{window}; tab.store(:local, "special", `{saved}`)',
        'tab.click(css(".title", text: "Rings"))',
        f'tab.screenshot("{names[0]}"); writing = {steel}; tab.click("Cook it")',
        f'expect tab.is_visible("Edit"); tab.screenshot("{names[1]}"); (writing, {steel})',
    ]
    printed = subprocess.run(
        ["stet", "eval", "site/src/app.stet"],
        input="; ".join(steps), capture_output=True, text=True,
    )
    boxes = re.findall(r"\{ x: (.*?), y: (.*?), width: (.*?), height: (.*?) \}", printed.stdout)
    assert len(boxes) == 2, printed.stdout + printed.stderr
    return zip(names, [[float(number) for number in box] for box in boxes])


def paeth(left, above, corner):
    if above == corner:  # This is most of a picture, and much quicker.
        return left
    guess = left + above - corner
    return min(left, above, corner, key=lambda value: abs(guess - value))


def read_png(path):
    """Returns a function from a pixel's x and y to its red, green and blue."""
    with open(path, "rb") as file:
        data = file.read()
    width, height, bits, kind = struct.unpack(">IIBB", data[16:26])
    assert bits == 8 and kind in (2, 6)
    packed, at = b"", 8
    while at < len(data):
        size, tag = struct.unpack(">I4s", data[at:at + 8])
        if tag == b"IDAT":
            packed += data[at + 8:at + 8 + size]
        at += size + 12

    raw, step = zlib.decompress(packed), 3 if kind == 2 else 4
    stride = width * step + 1
    filters = [
        lambda left, above, corner: 0,
        lambda left, above, corner: left,
        lambda left, above, corner: above,
        lambda left, above, corner: (left + above) // 2,
        paeth,
    ]

    # A row and a column of zeros come first, as the filters expect.
    rows = [bytearray(step + stride)]
    for y in range(height):
        guess, above = filters[raw[y * stride]], rows[-1]
        row = bytearray(step) + raw[y * stride + 1:(y + 1) * stride]
        for i in range(step, len(row)):
            row[i] = (row[i] + guess(row[i - step], above[i], above[i - step])) % 256
        rows.append(row)

    return lambda x, y: tuple(rows[y + 1][(x + 1) * step:(x + 1) * step + 3])


def luminance(color):
    red, green, blue = [
        part / 12.92 if part <= 0.04045 else ((part + 0.055) / 1.055) ** 2.4
        for part in [byte / 255 for byte in color]
    ]
    return 0.2126 * red + 0.7152 * green + 0.0722 * blue


def contrast(one, other):
    darker, lighter = sorted([luminance(one), luminance(other)])
    return (lighter + 0.05) / (darker + 0.05)


def faintest_stretch(pixel, steel, center):
    """Cuts a ring into stretches of two dashes, and returns the least contrast that any has."""
    left, top, width, height = steel

    def color(degrees, radius):
        x = center["x"] + radius * math.cos(math.radians(degrees))
        y = center["y"] + radius * math.sin(math.radians(degrees))
        across, down = (x / 200, y / 85) if width > height else (y / 85, 1 - x / 200)
        return pixel(int(left + across * width), int(top + down * height))

    def best(start, side):
        return max(
            contrast(color(degrees, RADIUS + REACH * step / 5), color(degrees, RADIUS + side))
            for degrees in range(start, start + 12)
            for step in range(-5, 6)
        )

    return min(best(start, side) for start in range(0, 360, 12) for side in [-BESIDE, BESIDE])


def measure(name, window):
    """Returns each of the two pictures' names, with the contrast of each ring in it."""
    things, found = LAYOUTS[name], []
    for picture, steel in take_pictures(name, things, window):
        pixel = read_png(f"tmp/screenshots/{picture}.png")
        centers = [thing["lamp"] for thing in things if "lamp" in thing]
        found.append((picture, [faintest_stretch(pixel, steel, center) for center in centers]))
    return found


if __name__ == "__main__":
    with Pool(3) as pool:
        found = sum(pool.starmap(measure, itertools.product(LAYOUTS, WINDOWS)), [])
    for picture, ratios in found:
        print(picture, *[f"{ratio:.1f}" for ratio in ratios])
    if any(ratio < LEAST_CONTRAST for _, ratios in found for ratio in ratios):
        sys.exit(f"Some stretch of a ring has a contrast of under {LEAST_CONTRAST} to 1.")
