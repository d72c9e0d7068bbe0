#!/usr/bin/env python3
"""Resets Chromium's graphics under the built site, and compares pictures of the map.

A page test can't do this. It's in real time, so each step waits, up to a generous limit.
"""
import sys, time
import chromium

IS_THOROUGH = "--thorough" in sys.argv

# Only canvases that are on a GPU can be lost. This one is drawn in software.
FLAGS = ["--enable-gpu", "--use-gl=angle", "--use-angle=swiftshader", "--enable-unsafe-swiftshader",
         "--ignore-gpu-blocklist", "--enable-gpu-rasterization", "--disable-gpu-process-crash-limit"]

# A canvas of the script's own tells when the graphics have gone, and when they're back.
WATCH = """
window.graphics = "as they were";
window.witness = new OffscreenCanvas(512, 512);
witness.oncontextlost = () => graphics = "gone";
witness.oncontextrestored = () => graphics = "back";
window.probe = () => { witness.getContext("2d").fillRect(0, 0, 1, 1); return graphics; };
createImageBitmap((probe(), witness));
"""

# A browser may keep some canvases off the GPU. Then no element hears of the reset.
SPARE_THE_ELEMENTS = """
const getContext = HTMLCanvasElement.prototype.getContext;
HTMLCanvasElement.prototype.getContext = function (kind) {
  return getContext.call(this, kind, { willReadFrequently: true });
};
"""

# The most that any color of any pixel differs between two pictures, out of 255.
DIFFERENCE = """async (...pictures) => {
  const [one, other] = await Promise.all(pictures.map(async png => {
    const image = await createImageBitmap(new Blob([Uint8Array.from(atob(png), c => c.charCodeAt())]));
    const pen = new OffscreenCanvas(image.width, image.height)
      .getContext("2d", { willReadFrequently: true });
    pen.drawImage(image, 0, 0);
    return pen.getImageData(0, 0, image.width, image.height).data;
  }));
  return one.reduce((most, value, i) => Math.max(most, Math.abs(value - other[i])), 0);
}"""

# Even with no reset, Chromium rounds some pixels differently when it paints only part of a picture.
ROUNDING = 4


def picture(tab):
    tab.run("document.querySelectorAll('.toast button').forEach(it => it.click())")
    tab.run("document.activeElement.blur()")
    size = {"width": tab.run("map.clientWidth"), "height": tab.run("map.clientHeight")}
    return tab.send("Page.captureScreenshot", clip={"x": 0, "y": 0, "scale": 1, **size}).get("data")


def settled_picture(tab):
    earlier = picture(tab)
    while True:
        time.sleep(0.8)  # A new voice's toast comes after 0.6 seconds.
        if (latest := picture(tab)) and latest == earlier:
            return latest
        earlier = latest


def expect_picture(tab, what, expected):
    deadline = time.monotonic() + chromium.PATIENCE_SECONDS
    while True:
        difference = tab.run(f"({DIFFERENCE})('{picture(tab)}', '{expected}')")
        if difference is not None and difference <= ROUNDING:
            return
        if time.monotonic() > deadline:
            sys.exit(f"The map is wrong {what}, by {difference} in 255.")
        time.sleep(0.1)


def reset(tab, meanwhile=lambda tab: None):
    tab.run(WATCH)
    tab.send("Browser.crashGpuProcess")
    tab.wait_for("the graphics to go", "probe() !== 'as they were'")
    meanwhile(tab)
    tab.wait_for("the graphics to come back", "probe() === 'back'")


def open_county_1(tab, address):
    tab.run("window.is_old = true")
    tab.send("Page.navigate", url=f"{address}?county=1")
    tab.wait_for("a new page", "!window.is_old")
    tab.click("Play without sound")


def mark_the_map(tab):
    tab.click("Sketch its territory")
    tab.run("map.dispatchEvent(new KeyboardEvent('keydown', { key: ' ', bubbles: true }))")
    for name in ["Done", "Woods", "Plan a reserve", "Found it"]:
        tab.click(name)


def press(*names):
    return lambda tab: [tab.click(name) for name in names]


# She begins far off, with a brood singing. Each view is reached from the one before.
TOUR = {
    "at first": press(),
    "in 1963": press("A year later"),
    "zoomed in, where it's silent": press("Zoom in", "Zoom in"),
    "zoomed out again": press("Zoom out", "Zoom out"),
    "in county 2": press("Another county", "Go there"),
}


def check_tour(tab, address):
    """However the resets fall, each view has to look as it does when there are none."""
    expected = {}
    open_county_1(tab, address)
    for where, go in TOUR.items():
        go(tab)
        expected[where] = settled_picture(tab)

    open_county_1(tab, address)
    for where, go in TOUR.items():
        go(tab)
        expect_picture(tab, f"{where}, as she comes to it", expected[where])
        reset(tab)
        expect_picture(tab, f"{where}, after a reset", expected[where])

    if not IS_THOROUGH:
        return
    open_county_1(tab, address)
    for where, go in TOUR.items():
        reset(tab, meanwhile=go)
        expect_picture(tab, f"{where}, when she came to it during a reset", expected[where])


def check(tab, address):
    # The ring and the insects then keep still.
    tab.send("Emulation.setEmulatedMedia",
             features=[{"name": "prefers-reduced-motion", "value": "reduce"}])
    tab.send("Page.navigate", url=address)
    tab.click("Play without sound")
    mark_the_map(tab)
    check_tour(tab, address)
    if IS_THOROUGH:
        tab.send("Page.addScriptToEvaluateOnNewDocument", source=SPARE_THE_ELEMENTS)
        check_tour(tab, address)


chromium.play(check, FLAGS)
