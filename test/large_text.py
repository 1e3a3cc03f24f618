#!/usr/bin/env python3
"""Opens each screen and dialog of the built page in Chromium, with the browser's font enlarged."""
import random

import chromium
from device import Device


class Reader(Device):
    scripts = [*Device.scripts, "large_text.js"]


def screens(tab):
    """Goes from one thing that the page can show to the next, and yields each one's name."""
    # A browser has nowhere to break this address.
    tab.origin = tab.origin.replace("127.0.0.1", "ajigsawforlisteningwithaverylongname.localhost")
    tab.visit("nothing", showing="form")
    yield "a broken link"
    tab.visit("sixteen-virtuoso-999", showing="form")
    yield "the first screen"
    tab.click("Start listening")
    yield "the bench"
    tab.press("l")
    yield "the bench with the lamp lit"
    tab.click("#piece-nightingale")
    tab.press("k t Escape s x w")
    yield "a piece that's nearby"
    tab.run("isClipboardRefused = true")
    tab.click("Share")
    yield "Share's link"
    for button in ["Help", "Sound and speech"]:
        tab.press("t")
        tab.click(button)
        yield button
        tab.press("Escape")
    tab.press("t")
    tab.click("New puzzle")
    yield "the first screen with a verdict"
    tab.click("Start listening")
    yield "the question about giving up"
    tab.click("Keep it")
    tab.click("Back to my puzzle")
    tab.finish()
    yield "the closing screen"


def expect_a_fit(tab, screen, width, font):
    tab.set_screen(width, 664, font)
    what = f"{screen}, at a width of {width} and a font of {font}"
    assert tab.ask("sidewaysScroll") == 0, f"{what}: it scrolls sideways by {tab.ask('sidewaysScroll')}"
    assert not tab.ask("spoiledTexts"), f"{what}: {tab.ask('spoiledTexts')}"


def check_every_screen(tab):
    draw = random.Random(1)
    for screen in screens(tab):
        expect_a_fit(tab, screen, 320, 16)
        usual_sizes = tab.ask("fontSizes")
        for font in [24, 32]:
            for width in [320, 360, 390]:
                expect_a_fit(tab, screen, width, font)
                sizes = [size * 16 / font for size in tab.ask("fontSizes")]
                assert all(abs(a - b) < 0.01 for a, b in zip(sizes, usual_sizes, strict=True)), f"{screen} shrinks its text"
        for _ in range(10):
            expect_a_fit(tab, screen, round(320 * 6 ** draw.random()), draw.randint(16, 32))


def check_what_opens_shows_its_beginning(tab):
    tab.set_screen(320, 568, font=32)
    for button in ["Help", "Sound and speech", "New puzzle"]:
        for keys in ["", "s t", "s s t"]:
            tab.start()
            tab.press(keys)
            tab.click(button)
            assert tab.ask("showsItsBeginning"), f"{button} after {keys!r} opens part of the way down"
    tab.click("Start listening")
    assert tab.ask("showsItsBeginning"), "the question about giving up opens part of the way down"


with chromium.open_tab(Reader) as opened:
    check_every_screen(opened)
    check_what_opens_shows_its_beginning(opened)
