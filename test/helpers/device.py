"""A tab on a device of any size, for the scripts that check what the page looks like."""
import json

from . import chromium

KEY_NUMBERS = {"Tab": 9, "Enter": 13, "Escape": 27, "ArrowUp": 38, "ArrowRight": 39}


class Device(chromium.Tab):
    scripts = ["device.js"]

    def __init__(self, *arguments):
        super().__init__(*arguments)
        self.visit("four-gentle-1", showing="form")

    def ask(self, function, *arguments):
        """Calls one of the loaded scripts' functions."""
        return self.run(f"{function}(...{json.dumps(arguments)})")

    def set_screen(self, width, height, font=16, scale=1):
        self.call("Emulation.setDeviceMetricsOverride", width=width, height=height, deviceScaleFactor=scale, mobile=False)
        self.call("Emulation.setScrollbarsHidden", hidden=True)
        self.call("Page.setFontSizes", fontSizes={"standard": font})
        self.ask("settle")

    def start(self, puzzle="four-gentle-1"):
        self.run("localStorage.clear(); localStorage.preferences = JSON.stringify({ pace: 'brisk' })")
        self.visit(puzzle, showing="form")
        self.click("Start listening")

    def click(self, target):
        """Clicks a button wherever it is, without scrolling to it."""
        self.run(f"named({target!r}).click(); settle()")

    def tap(self, x, y):
        self.call("Input.dispatchTouchEvent", type="touchStart", touchPoints=[{"x": x, "y": y}])
        self.call("Input.dispatchTouchEvent", type="touchEnd", touchPoints=[])
        self.ask("settle")

    def press(self, keys):
        for key in keys.split():
            text = {"Enter": "\r"}.get(key, key if len(key) == 1 else "")
            number = KEY_NUMBERS.get(key, 0)
            self.call("Input.dispatchKeyEvent", type="keyDown", key=key, text=text, windowsVirtualKeyCode=number)
            self.call("Input.dispatchKeyEvent", type="keyUp", key=key, windowsVirtualKeyCode=number)
            self.ask("pause")
        self.ask("settle")

    def finish(self):
        """Plays to the closing screen."""
        while not self.run("named('.finale') !== null"):
            self.press("h ArrowUp t Escape")

    def box(self, target):
        return self.run(f"named({target!r})?.getBoundingClientRect().toJSON()")

    def message(self):
        return self.run("named('#message').textContent")


def screens(tab):
    """Goes from one thing that the page can show to the next, and yields each one's name."""
    # A browser has nowhere to break this address.
    tab.origin = tab.origin.replace("127.0.0.1", "ajigsawforlisteningwithaverylongname.localhost")
    tab.visit("nothing", showing="form")
    tab.run("localStorage.clear()")
    yield "a broken link"
    tab.visit("sixteen-virtuoso-999", showing="form")
    yield "the first screen"
    tab.click("Start listening")
    yield "the bench"
    tab.press("l")
    yield "the bench with the lamp lit"
    tab.click("#piece-nightingale")
    tab.press("k t Escape s x w")
    yield "a piece that's nearby"
    tab.run("isClipboardRefused = true")
    tab.click("Share")
    yield "Share's link"
    for button in ["Help", "Sound and speech"]:
        tab.press("t")
        tab.click(button)
        yield button
        tab.press("Escape")
    tab.press("t")
    tab.click("New puzzle")
    yield "the first screen with a verdict"
    tab.click("Start listening")
    yield "the question about giving up"
    tab.click("Keep it")
    tab.click("Back to my puzzle")
    tab.finish()
    yield "the closing screen"
