#!/usr/bin/env python3
"""Opens each screen and dialog of the built page in Chromium, with the browser's font enlarged."""
import random

from helpers import chromium
from helpers.device import Device, screens


class Reader(Device):
    scripts = [*Device.scripts, "large_text.js"]


def expect_a_fit(tab, screen, width, font):
    tab.set_screen(width, 664, font)
    what = f"{screen}, at a width of {width} and a font of {font}"
    assert tab.ask("sidewaysScroll") == 0, f"{what}: it scrolls sideways by {tab.ask('sidewaysScroll')}"
    assert not tab.ask("spoiledTexts"), f"{what}: {tab.ask('spoiledTexts')}"


def check_every_screen(tab):
    draw = random.Random(1)
    for screen in screens(tab):
        expect_a_fit(tab, screen, 320, 16)
        usual_sizes = tab.ask("fontSizes")
        for font in [24, 32]:
            for width in [320, 360, 390]:
                expect_a_fit(tab, screen, width, font)
                sizes = [size * 16 / font for size in tab.ask("fontSizes")]
                assert all(abs(a - b) < 0.01 for a, b in zip(sizes, usual_sizes, strict=True)), f"{screen} shrinks its text"
        for _ in range(10):
            expect_a_fit(tab, screen, round(320 * 6 ** draw.random()), draw.randint(16, 32))


def check_what_opens_shows_its_beginning(tab):
    tab.set_screen(320, 568, font=32)
    for button in ["Help", "Sound and speech", "New puzzle"]:
        for keys in ["", "s t", "s s t"]:
            tab.start()
            tab.press_keys(keys)
            tab.click(button)
            assert tab.ask("showsItsBeginning"), f"{button} after {keys!r} opens part of the way down"
    tab.click("Start listening")
    assert tab.ask("showsItsBeginning"), "the question about giving up opens part of the way down"


with chromium.open_tab(Reader) as opened:
    check_every_screen(opened)
    check_what_opens_shows_its_beginning(opened)
