"""A tab on a device of any size, for the scripts that check what the page looks like."""
from . import chromium


class Device(chromium.Tab):
    scripts = ["device.js"]
    preferences = {"pace": "brisk"}

    def set_screen(self, width, height, font=16, scale=1):
        self.call("Emulation.setDeviceMetricsOverride", width=width, height=height, deviceScaleFactor=scale, mobile=False)
        self.call("Emulation.setScrollbarsHidden", hidden=True)
        self.call("Page.setFontSizes", fontSizes={"standard": font})
        self.ask("settle")

    def tap(self, x, y):
        self.call("Input.dispatchTouchEvent", type="touchStart", touchPoints=[{"x": x, "y": y}])
        self.call("Input.dispatchTouchEvent", type="touchEnd", touchPoints=[])
        self.ask("settle")

    def box(self, target):
        return self.run(f"named({target!r})?.getBoundingClientRect().toJSON()")


def screens(tab):
    """Goes from one thing that the page can show to the next, and yields each one's name."""
    # A browser has nowhere to break this address.
    tab.origin = tab.origin.replace("127.0.0.1", "ajigsawforlisteningwithaverylongname.localhost")
    tab.visit("nothing", showing="form")
    tab.run("localStorage.clear()")
    yield "a broken link"
    tab.visit("sixteen-virtuoso-999", showing="form")
    yield "the first screen"
    tab.click("Start listening")
    yield "the bench"
    tab.press_keys("l")
    yield "the bench with the lamp lit"
    tab.click("#piece-nightingale")
    tab.press_keys("k t Escape s x w")
    yield "a piece that's nearby"
    tab.run("isClipboardRefused = true")
    tab.click("Share")
    yield "Share's link"
    for button in ["Help", "Sound and speech"]:
        tab.press_keys("t")
        tab.click(button)
        yield button
        tab.press_keys("Escape")
    tab.press_keys("t")
    tab.click("New puzzle")
    yield "the first screen with a verdict"
    tab.click("Start listening")
    yield "the question about giving up"
    tab.click("Keep it")
    tab.click("Back to my puzzle")
    tab.finish()
    yield "the closing screen"
