#!/usr/bin/env python3
"""Looks at the built site with forced colors, light and dark, which a page test can't turn on."""
import json
import os
import pathlib
import sys

sys.dont_write_bytecode = True
from support.chromium import open_tab

PIXELS = (pathlib.Path(__file__).parent / "support/pixels.js").read_text()
LEAST_CONTRAST = 4.5

# Two marks can be told apart if this share of their pixels clearly differ.
LEAST_DIFFERENCE = 0.1


def open_example(tab):
    tab.visit()
    tab.run(PIXELS)


def call(tab, function, *arguments):
    return tab.run(f"{function}(...{json.dumps(arguments)})")


def take_picture(tab):
    tab.run("Promise.allSettled(document.getAnimations().map(each => each.finished))")
    return call(tab, "addPicture", tab.send("Page.captureScreenshot", optimizeForSpeed=True)["data"])


def faults_in_answer(tab):
    open_example(tab)
    picture = take_picture(tab)
    texts = call(tab, "texts", picture)
    for wanted in ["Mill Flowers", "Carry the box up to 1.22 km", "Collect Tue 17:47", "Boots"]:
        if min(contrast for text, contrast in texts if text == wanted) < LEAST_CONTRAST:
            yield f'"{wanted}" can\'t be read'

    track = call(tab, "boxOf", "[data-day=monday]")
    at = lambda hour: {"x": track["x"] + track["width"] * hour / 24, "y": track["y"] + 3, "width": 1, "height": 1}
    bar = [hour for hour in range(1, 24) if call(tab, "difference", picture, at(hour + 0.5), picture, at(2))]
    if bar != list(range(9, 18)):
        yield f"Monday's bar covers the hours {bar}"

    closed, opened = (call(tab, "boxOf", f"[data-day=monday] .call{kind}") for kind in [".closed", ":not(.closed)"])
    middle = lambda box: {"x": box["x"] + 3, "y": box["y"] + 3, "width": 7, "height": 7}
    if call(tab, "difference", picture, middle(closed), picture, middle(opened)) < LEAST_DIFFERENCE:
        yield "Monday's two dots look the same"


def main():
    faults = []
    with open_tab(os.environ["SITE"]) as tab:
        tab.send("Emulation.setDeviceMetricsOverride", width=1440, height=2200, deviceScaleFactor=2, mobile=False)
        for scheme in ["light", "dark"]:
            features = {"forced-colors": "active", "prefers-color-scheme": scheme}
            tab.send("Emulation.setEmulatedMedia", features=[{"name": n, "value": v} for n, v in features.items()])
            faults += [f"{scheme}: {fault}" for fault in faults_in_answer(tab)]
    sys.exit("\n".join(faults) or None)


main()
