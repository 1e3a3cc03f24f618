#!/usr/bin/env python3
"""Opens each screen and dialog of the built page in Chromium, with the browser's font enlarged."""
import chromium
from device import Device


class Reader(Device):
    scripts = [*Device.scripts, "large_text.js"]


def screens(tab):
    """Goes from one thing that the page can show to the next, and yields each one's name."""
    tab.visit("sixteen-virtuoso-999", showing="form")
    yield "the first screen"
    tab.click("Start listening")
    yield "the bench"
    tab.press("l")
    yield "the bench with the lamp lit"
    tab.run("isClipboardRefused = true")
    tab.click("Share")
    yield "Share's link"
    for button in ["Help", "Sound and speech"]:
        tab.click(button)
        yield button
        tab.press("Escape")
    tab.click("New puzzle")
    tab.click("Start listening")
    yield "the question about giving up"
    tab.click("Keep it")
    tab.click("Back to my puzzle")
    tab.finish()
    yield "the closing screen"


def check_every_screen(tab):
    for screen in screens(tab):
        for font in [24, 32]:
            for width in [320, 360, 390]:
                tab.set_screen(width, 664, font)
                scroll = tab.ask("sidewaysScroll")
                assert scroll == 0, f"{screen} scrolls sideways by {scroll}, at a width of {width} and a font of {font}"


with chromium.open_tab(Reader) as opened:
    check_every_screen(opened)
