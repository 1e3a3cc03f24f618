#!/usr/bin/env python3
"""Taps the built page in Chromium, and looks for each answer on the screen."""
import random

import chromium
from device import Device

# Each has a width, a height and a font.
SCREENS = [
    (320, 568, 16), (360, 640, 16), (390, 664, 16), (390, 844, 16), (844, 568, 16), (820, 1180, 16),
    (1280, 568, 16), (1280, 800, 16), (900, 2000, 16), (320, 568, 32), (390, 664, 24),
]
PICKED = "[data-picked]"


class Phone(Device):
    scripts = [*Device.scripts, "messages.js"]

    def tap_on(self, target):
        box = self.box(target)
        self.tap(box["x"] + box["width"] / 2, box["y"] + box["height"] / 2)
        return box

    def wait_for(self, words):
        self.run(f"(async () => {{ while (named('#message').textContent !== {words!r}) await frame(); await settle() }})()")


def expect_answer(phone, button, words):
    was = phone.tap_on(button)
    phone.wait_for(words)
    assert all(phone.ask("linesInSight")), f"the answer to {button} is out of sight"
    assert abs(phone.box(button)["y"] - was["y"]) < 1, f"{button} has moved"
    assert phone.ask("isUncovered", button), f"{button} is covered"
    assert phone.run(f"document.activeElement === named({button!r})"), f"{button} has lost the focus"


def check_share_and_the_board(phone):
    phone.set_screen(390, 664)
    phone.start()
    phone.ask("scrollToShow", "h1", 1)
    expect_answer(phone, "Share", "The link is copied. A friend who opens it gets the very same pieces.")
    phone.run("isClipboardRefused = true")
    expect_answer(phone, "Share", f"Send a friend this link, for the very same pieces: {phone.origin}/?puzzle=four-gentle-1")
    phone.ask("scrollToShow", "Describe the board", 1)
    board = "Birds on 2 wires, as the sun comes up over the hills. Row 1: Puffin, empty. Row 2: empty, empty."
    expect_answer(phone, "Describe the board", board)


def check_a_try_and_a_hint(phone):
    phone.set_screen(320, 568)
    phone.start()
    phone.ask("scrollToShow", "Try together", 1)
    expect_answer(phone, "Try together", "No fit. Collides at steps 4 and 5. Gaps at steps 1 and 3.")
    phone.ask("scrollToShow", "Hint", 1)
    expect_answer(phone, "Hint", "Magpie belongs here. Turn it until it answers.")


def expect_in_sight(phone, room, what):
    """All of the message shows, or else it has taken the room, and starts at its beginning."""
    lines = phone.ask("linesInSight")
    assert lines[0], f"{what}: the message is out of sight"
    if not all(lines):
        assert phone.box("#message")["height"] > room - 32, f"{what}: the message is cut short"
        assert phone.ask("showsTheLastLine"), f"{what}: the message's end can't be reached"


def tap_at_random(phone, draw, height, what):
    what += ", " + phone.ask("pickControl", draw.random())
    is_button = phone.run(f"named({PICKED!r}).matches('button')")

    # A player who has finished with one message can scroll to anything that it was over.
    phone.run("scrollBy(0, scrollY < 5 ? 5 : -5); frame()")
    phone.ask("scrollToShow", PICKED, draw.choice([0, 1, draw.random()]))
    assert not phone.ask("isUnderMessage", PICKED), f"{what}: it's under the last message"

    was = phone.tap_on(PICKED)
    phone.ask("endOfTry")
    if not phone.ask("hasNewMessage"):
        return

    # A join may have taken it away.
    now = phone.box(PICKED)
    expect_in_sight(phone, max(now["top"], height - now["bottom"]) if now else height / 2, what)
    if now:
        assert abs(now["y"] - was["y"]) < 1, f"{what}: it moved from {was['y']} to {now['y']}"
        assert not phone.ask("isUnderMessage", PICKED), f"{what}: it's under its answer"
        focus = PICKED if is_button else "#bench"
        assert phone.run(f"document.activeElement === named({focus!r})"), f"{what}: the focus has moved"


def check_whatever_is_tapped(phone):
    draw = random.Random(1)
    for width, height, font in SCREENS:
        phone.set_screen(width, height, font)
        puzzle = draw.choice(["four-gentle-1", "nine-keen-42", "sixteen-virtuoso-999"])
        what = f"{puzzle} at {width} by {height}, font {font}"
        phone.start(puzzle)
        expect_in_sight(phone, height / 2, f"{what}, the greeting")
        phone.press("l")
        phone.ask("hasNewMessage")
        for step in range(16):
            if step == 12 and puzzle == "four-gentle-1":
                phone.finish()
                phone.ask("hasNewMessage")
            tap_at_random(phone, draw, height, f"{what}, step {step}")


def check_keys_leave_the_edges_in_sight(phone):
    draw = random.Random(2)
    for width, height, font in SCREENS:
        phone.set_screen(width, height, font)
        phone.start("sixteen-virtuoso-999")
        for key in "l3dw":
            phone.ask("scrollToShow", ".seam", draw.uniform(0.2, 0.8))
            phone.press(key)
            what = f"{key} at {width} by {height}, font {font}"
            expect_in_sight(phone, max(phone.box(".upper .strip")["top"], height - phone.box(".lower .strip")["bottom"]), what)
            assert not any(phone.ask("isUnderMessage", edge) for edge in [".upper .strip", ".lower .strip"]), what
            assert phone.run("document.activeElement.id") == "bench", what


def check_putting_it_back(phone):
    def is_pinned():
        return phone.run("named('[data-pinned]') !== null")

    phone.set_screen(390, 664)
    phone.start()
    phone.ask("scrollToShow", "h1", 1)
    phone.tap_on("Share")
    phone.run("getSelection().selectAllChildren(named('#message'))")
    phone.click("#message")
    assert is_pinned(), "the link went away as it was selected"
    phone.run("getSelection().empty()")
    phone.tap_on("#message")
    assert not is_pinned(), "a tap didn't put the message back"

    phone.tap_on("Share")
    for _ in range(16):
        phone.press("Tab")
        assert not phone.run("named('button:focus') && isUnderMessage('button:focus')"), "Tab led under the message"

    phone.ask("scrollToShow", "h1", 1)
    phone.run("addEventListener('scroll', () => named('Try together').click(), { once: true })")
    phone.call("Input.synthesizeScrollGesture", x=20, y=110, yDistance=-100, speed=40)
    phone.ask("endOfTry")
    assert phone.message().startswith("No fit")
    assert all(phone.ask("linesInSight")), "a verdict that came during a scroll is out of sight"


def check_a_long_message(phone):
    phone.set_screen(320, 568, font=32)
    phone.start("sixteen-virtuoso-999")
    phone.ask("scrollToShow", "Describe the board", 0.6)
    phone.tap_on("Describe the board")
    for kind, y in [("touchStart", 200), ("touchMove", 150), ("touchMove", 100), ("touchMove", 100)]:
        phone.call("Input.dispatchTouchEvent", type=kind, touchPoints=[{"x": 160, "y": y}])
        phone.ask("settle")
    assert phone.run("named('[data-pinned]').scrollTop") > 0, "a finger can't scroll the message"
    phone.call("Input.dispatchTouchEvent", type="touchCancel", touchPoints=[])
    phone.click("Describe the board")
    assert phone.ask("linesInSight")[0], "the next message doesn't start at its beginning"


def check_a_verdict_scrolls_nothing(phone):
    """With less motion, the edges are back in their places by the time that the verdict is drawn."""
    phone.call("Emulation.setEmulatedMedia", features=[{"name": "prefers-reduced-motion", "value": "reduce"}])
    phone.set_screen(320, 568)
    phone.start()
    was = phone.run("scrollY")
    phone.press("t Escape")
    assert phone.run("scrollY") == was > 0


with chromium.open_tab(Phone) as opened:
    check_whatever_is_tapped(opened)
    check_keys_leave_the_edges_in_sight(opened)
    check_share_and_the_board(opened)
    check_a_try_and_a_hint(opened)
    check_putting_it_back(opened)
    check_a_long_message(opened)
    check_a_verdict_scrolls_nothing(opened)
