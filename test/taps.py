#!/usr/bin/env python3
"""Taps the built page at random in Chromium, on many screens, and looks for each answer."""
import random

from helpers import chromium
from helpers.phone import Phone

# Each has a width, a height and a font.
SCREENS = [
    (320, 568, 16), (360, 640, 16), (390, 664, 16), (390, 844, 16), (844, 568, 16), (820, 1180, 16),
    (1280, 568, 16), (1280, 800, 16), (900, 2000, 16), (320, 568, 32), (390, 664, 24),
]
PICKED = "[data-picked]"


def expect_in_sight(phone, room, what):
    """All of the message shows, or else it has taken the room, and starts at its beginning."""
    lines = phone.ask("linesInSight")
    assert lines[0], f"{what}: the message is out of sight"
    if not all(lines):
        assert phone.box("#message")["height"] > room - 32, f"{what}: the message is cut short"
        assert phone.ask("showsTheLastLine"), f"{what}: the message's end can't be reached"


def tap_at_random(phone, draw, height, what):
    what += ", " + phone.ask("pickControl", draw.random())
    is_button = phone.run(f"named({PICKED!r}).matches('button')")

    # A player who has finished with one message can scroll to anything that it was over.
    phone.run("scrollBy(0, scrollY < 5 ? 5 : -5); frame()")
    phone.ask("scrollToShow", PICKED, draw.choice([0, 1, draw.random()]))
    assert not phone.ask("isUnderMessage", PICKED), f"{what}: it's under the last message"

    was = phone.tap_on(PICKED)
    phone.ask("endOfTry")
    if not phone.ask("hasNewMessage"):
        return

    # A join may have taken it away.
    now = phone.box(PICKED)
    expect_in_sight(phone, max(now["top"], height - now["bottom"]) if now else height / 2, what)
    if now:
        assert abs(now["y"] - was["y"]) < 1, f"{what}: it moved from {was['y']} to {now['y']}"
        assert not phone.ask("isUnderMessage", PICKED), f"{what}: it's under its answer"
        focus = PICKED if is_button else "#bench"
        assert phone.run(f"document.activeElement === named({focus!r})"), f"{what}: the focus has moved"


def check_whatever_is_tapped(phone):
    draw = random.Random(1)
    for width, height, font in SCREENS:
        phone.set_screen(width, height, font)
        puzzle = draw.choice(["four-gentle-1", "nine-keen-42", "sixteen-virtuoso-999"])
        what = f"{puzzle} at {width} by {height}, font {font}"
        phone.start(puzzle)
        expect_in_sight(phone, height / 2, f"{what}, the greeting")
        phone.press_keys("l")
        phone.ask("hasNewMessage")
        for step in range(16):
            if step == 12 and puzzle == "four-gentle-1":
                phone.finish()
                phone.ask("hasNewMessage")
            tap_at_random(phone, draw, height, f"{what}, step {step}")


def check_keys_leave_the_edges_in_sight(phone):
    draw = random.Random(2)
    for width, height, font in SCREENS:
        phone.set_screen(width, height, font)
        phone.start("sixteen-virtuoso-999")
        for key in "l3dw":
            phone.ask("scrollToShow", ".seam", draw.uniform(0.2, 0.8))
            phone.press_keys(key)
            what = f"{key} at {width} by {height}, font {font}"
            expect_in_sight(phone, max(phone.box(".upper .strip")["top"], height - phone.box(".lower .strip")["bottom"]), what)
            assert not any(phone.ask("isUnderMessage", edge) for edge in [".upper .strip", ".lower .strip"]), what
            assert phone.run("document.activeElement.id") == "bench", what


with chromium.open_tab(Phone) as opened:
    check_whatever_is_tapped(opened)
    check_keys_leave_the_edges_in_sight(opened)
