#!/usr/bin/env python3
"""Looks at the built site with forced colors, light and dark, which a page test can't turn on."""
import itertools
import json
import math
import os
import pathlib
import sys

sys.dont_write_bytecode = True
from support.chromium import open_tab

PIXELS = (pathlib.Path(__file__).parent / "support/pixels.js").read_text()
LEAST_CONTRAST = 4.5

# Two marks can be told apart if this share of their pixels clearly differ.
LEAST_DIFFERENCE = 0.1

# What's marked, how to unmark it, and the share of it that has to change. On something as large as
# a card, a thick edge will do, and on a square, a corner.
MARKS = [
    ("[aria-pressed=true]", "aria-pressed", "false", 0.03),
    (".span", "hidden", "", 0.5),
    (".call.closed", "class", "closed", LEAST_DIFFERENCE),
    (".days .best", "class", "best", LEAST_DIFFERENCE),
    (".days .possible:not(.best)", "class", "possible", LEAST_DIFFERENCE),
    (".days .skipped", "class", "skipped", 0.03),
]


def open_example(tab):
    tab.visit()
    tab.run(PIXELS)

    # Her routes are drawn over the streets' names, in any colors.
    tab.run("document.styleSheets[0].insertRule('.trip-line, .carry-line, .halo { visibility: hidden }')")


def call(tab, function, *arguments):
    return tab.run(f"{function}(...{json.dumps(arguments)})")


def take_picture(tab, boxes):
    """Takes one that covers all the boxes, and returns its number."""
    x, y = (math.floor(min(box[edge] for box in boxes)) for edge in ["left", "top"])
    right, bottom = (math.ceil(max(box[edge] for box in boxes)) for edge in ["right", "bottom"])
    clip = {"x": x, "y": y, "width": right - x, "height": bottom - y, "scale": 1}
    tab.run("Promise.allSettled(document.getAnimations().map(each => each.finished))")
    return call(tab, "addPicture", tab.send("Page.captureScreenshot", clip=clip, optimizeForSpeed=True)["data"], x, y)


def faults_in_answer(tab):
    open_example(tab)
    picture = take_picture(tab, [call(tab, "boxOf", "main")])
    texts = call(tab, "texts", picture)
    for wanted in ["Mill Flowers", "Carry the box up to 1.22 km", "Collect Tue 17:47", "Boots"]:
        if min(contrast for text, contrast in texts if text == wanted) < LEAST_CONTRAST:
            yield f'"{wanted}" can\'t be read'

    track = call(tab, "boxOf", "[data-day=monday]")
    at = lambda hour: {"x": track["x"] + track["width"] * hour / 24, "y": track["y"] + 3, "width": 1, "height": 1}
    bar = [hour for hour in range(1, 24) if call(tab, "difference", picture, at(hour + 0.5), picture, at(2))]
    if bar != list(range(9, 18)):
        yield f"Monday's bar covers the hours {bar}"

    closed, opened = (call(tab, "boxOf", f"[data-day=monday] .call{kind}") for kind in [".closed", ":not(.closed)"])
    middle = lambda box: {"x": box["x"] + 3, "y": box["y"] + 3, "width": 7, "height": 7}
    if call(tab, "difference", picture, middle(closed), picture, middle(opened)) < LEAST_DIFFERENCE:
        yield "Monday's two dots look the same"


def click(tab, selector):
    call(tab, "fire", selector, "click")


def fill(tab, selector, text):
    call(tab, "fire", selector, "input", text)


def hover(tab, selector):
    tab.send("DOM.enable")
    tab.send("CSS.enable")
    root = tab.send("DOM.getDocument")["root"]["nodeId"]
    for node in tab.send("DOM.querySelectorAll", nodeId=root, selector=selector)["nodeIds"]:
        tab.send("CSS.forcePseudoState", nodeId=node, forcedPseudoClasses=["hover"])


def scenes(tab):
    """Goes through states of the page that between them have every kind of text and mark."""
    open_example(tab)
    yield "the example"
    click(tab, "[aria-label='It might come on Sunday']")
    click(tab, ".parcel [type=checkbox]")
    fill(tab, "#earliest", "2027-01-10")
    fill(tab, ".days-off label:first-child input", "2027-01-12")
    fill(tab, ".days-off label:last-child input", "2027-01-13")
    click(tab, ".days-off form button")
    click(tab, "[aria-label='Mill Flowers on the map']")
    yield "dates and days off"
    click(tab, ".nearest")
    fill(tab, "[aria-label='Length in cm']", "0")
    fill(tab, "#needed-by", "1999-01-01")
    yield "a point that's ruled out, and warnings"
    click(tab, "[aria-label='Clear Earliest date']")
    click(tab, "[aria-label='Station Lockers on the map']")
    click(tab, "[aria-label='Edit Choir']")
    yield "a locker, and an open trip"
    hover(tab, "button")
    yield "every button under the pointer"
    tab.run("localStorage.clear()")


def faults_in_scene(tab):
    assert tab.run("document.documentElement.scrollHeight <= innerHeight"), "the picture would be cut off"
    picture = take_picture(tab, [call(tab, "boxOf", "main")])
    for text, contrast in call(tab, "texts", picture):
        if contrast < LEAST_CONTRAST:
            yield f'"{text}" has a contrast of {contrast:.1f}'

    # Within a key, each swatch has to differ from every other, and from the blank after the key.
    for key in call(tab, "swatches"):
        for (name, box), (other_name, other_box) in itertools.combinations(key, 2):
            if call(tab, "difference", picture, box, picture, other_box) < LEAST_DIFFERENCE:
                yield f'the key\'s "{name}" looks like "{other_name}"'

    # Each mark, and whatever is chosen, has to look different once it's drawn as if it weren't.
    for selector, attribute, value, least in MARKS:
        marks = call(tab, "redraw", selector, attribute, value)
        if not marks:
            continue
        without = take_picture(tab, [box for _, box in marks])
        tab.run("putBack()")
        for name, box in marks:
            if call(tab, "difference", picture, box, without, box) < least:
                yield f'{selector} doesn\'t show on "{name}"'


def main():
    faults = []
    with open_tab(os.environ["SITE"]) as tab:
        tab.send("Emulation.setDeviceMetricsOverride", width=1440, height=2600, deviceScaleFactor=2, mobile=False)
        for scheme in ["light", "dark"]:
            features = {"forced-colors": "active", "prefers-color-scheme": scheme}
            tab.send("Emulation.setEmulatedMedia", features=[{"name": n, "value": v} for n, v in features.items()])
            faults += [f"{scheme}: {fault}" for fault in faults_in_answer(tab)]
            for scene in scenes(tab):
                faults += [f"{scheme}, {scene}: {fault}" for fault in faults_in_scene(tab)]
    sys.exit("\n".join(faults) or None)


main()
