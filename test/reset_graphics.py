#!/usr/bin/env python3
"""Resets Chromium's graphics under the built site, and compares pictures of the map.

A page test can't do this. It's in real time, so each step waits, up to a generous limit.
"""
import sys, time
import chromium

# Only canvases that are on a GPU can be lost. This one is drawn in software.
FLAGS = ["--enable-gpu", "--use-gl=angle", "--use-angle=swiftshader", "--enable-unsafe-swiftshader",
         "--ignore-gpu-blocklist", "--enable-gpu-rasterization", "--disable-gpu-process-crash-limit"]

WATCH = """
window.restored = 0;
addEventListener("contextrestored", () => restored++, true);
"""


def picture(tab):
    tab.run("document.querySelectorAll('.toast button').forEach(it => it.click())")
    tab.run("document.activeElement.blur()")
    size = {"width": tab.run("map.clientWidth"), "height": tab.run("map.clientHeight")}
    return tab.send("Page.captureScreenshot", clip={"x": 0, "y": 0, "scale": 1, **size}).get("data")


def settled_picture(tab):
    earlier = picture(tab)
    while True:
        time.sleep(0.8)  # A new voice's toast comes after 0.6 seconds.
        if (latest := picture(tab)) and latest == earlier:
            return latest
        earlier = latest


def expect_picture(tab, what, expected):
    deadline = time.monotonic() + chromium.PATIENCE_SECONDS
    while picture(tab) != expected:
        if time.monotonic() > deadline:
            sys.exit(f"The map is wrong {what}.")
        time.sleep(0.1)


def reset(tab):
    tab.run("restored = 0")
    tab.send("Browser.crashGpuProcess")
    tab.wait_for("the graphics to come back", "restored > 0")


def open_county(tab, address):
    tab.run("window.is_old = true")
    tab.send("Page.navigate", url=address)
    tab.wait_for("a new page", "!window.is_old")
    tab.click("Play without sound")


def mark_the_map(tab):
    tab.click("Sketch its territory")
    tab.run("map.dispatchEvent(new KeyboardEvent('keydown', { key: ' ', bubbles: true }))")
    for name in ["Done", "Woods", "Plan a reserve", "Found it"]:
        tab.click(name)


def press(*names):
    return lambda tab: [tab.click(name) for name in names]


ONWARD = {
    "in 1963": press("A year later"),
    "zoomed in": press("Zoom in", "Zoom in"),
    "in county 2": press("Another county", "Go there"),
}


def check(tab, address):
    # The ring and the insects then keep still.
    tab.send("Emulation.setEmulatedMedia",
             features=[{"name": "prefers-reduced-motion", "value": "reduce"}])
    tab.visit(address, WATCH)
    tab.click("Play without sound")
    mark_the_map(tab)
    open_county(tab, f"{address}?county=1")
    at_first, onward = settled_picture(tab), {}
    for where, go in ONWARD.items():
        go(tab)
        onward[where] = settled_picture(tab)

    open_county(tab, f"{address}?county=1")
    expect_picture(tab, "after a reload", at_first)
    reset(tab)
    expect_picture(tab, "after a reset", at_first)
    for where, go in ONWARD.items():
        go(tab)
        expect_picture(tab, f"{where}, after a reset", onward[where])


chromium.play(check, FLAGS)
