#!/usr/bin/env python3
"""Taps the built page in Chromium, and looks for each answer on the screen."""
from helpers import chromium
from helpers.phone import Phone

COPIED = "The link is copied. A friend who opens it gets the very same pieces."


def expect_answer(phone, button, words):
    was = phone.tap_on(button)
    phone.wait_for(words)
    assert all(phone.ask("linesInSight")), f"the answer to {button} is out of sight"
    assert abs(phone.box(button)["y"] - was["y"]) < 1, f"{button} has moved"
    assert phone.ask("isUncovered", button), f"{button} is covered"
    assert phone.run(f"document.activeElement === named({button!r})"), f"{button} has lost the focus"


def check_share_and_the_board(phone):
    phone.set_screen(390, 664)
    phone.start()
    phone.ask("scrollToShow", "h1", 1)
    expect_answer(phone, "Share", COPIED)
    phone.run("isClipboardRefused = true")
    expect_answer(phone, "Share", f"Send a friend this link, for the very same pieces: {phone.origin}/?puzzle=four-gentle-1")
    phone.ask("scrollToShow", "Describe the board", 1)
    board = "Birds on 2 wires, as the sun comes up over the hills. Row 1: Puffin, empty. Row 2: empty, empty."
    expect_answer(phone, "Describe the board", board)


def check_a_try_and_a_hint(phone):
    phone.set_screen(320, 568)
    phone.start()
    phone.ask("scrollToShow", "Try together", 1)
    expect_answer(phone, "Try together", "No fit. Collides at steps 4 and 5. Gaps at steps 1 and 3.")
    phone.ask("scrollToShow", "Hint", 1)
    expect_answer(phone, "Hint", "Magpie belongs here. Turn it until it answers.")


def pinned_to(phone):
    """The side of the screen that the message is pinned to, or None if it's in its place."""
    return phone.run("named('#message').dataset.pinned")


def check_putting_it_back(phone):
    phone.set_screen(390, 664)
    phone.start()
    phone.ask("scrollToShow", "h1", 1)
    phone.tap_on("Share")
    phone.run("getSelection().selectAllChildren(named('#message'))")
    phone.click("#message")
    assert pinned_to(phone), "the link went away as it was selected"
    phone.run("getSelection().empty()")
    phone.tap_on("#message")
    assert not pinned_to(phone), "a tap didn't put the message back"

    phone.tap_on("Share")
    for _ in range(16):
        phone.press_keys("Tab")
        assert not phone.run("named('button:focus') && isUnderMessage('button:focus')"), "Tab led under the message"

    phone.ask("scrollToShow", "h1", 1)
    phone.run("addEventListener('scroll', () => named('Try together').click(), { once: true })")
    phone.call("Input.synthesizeScrollGesture", x=20, y=110, yDistance=-100, speed=40)
    phone.ask("endOfTry")
    assert phone.message().startswith("No fit")
    assert all(phone.ask("linesInSight")), "a verdict that came during a scroll is out of sight"


def check_a_screen_that_changes_size(phone):
    def share_from_the_top():
        phone.run("scrollTo(0, 0); settle()")
        expect_answer(phone, "Share", COPIED)
        assert pinned_to(phone) == "bottom"

    def is_in_its_place():
        return not pinned_to(phone) and phone.box("#message")["top"] >= phone.box("#bench")["bottom"]

    phone.set_screen(390, 664)
    phone.start()
    share_from_the_top()
    phone.set_screen(390, 568)
    phone.ask("settle")
    assert all(phone.ask("linesInSight")), "a smaller screen hid some of the message"
    phone.run("scrollBy(0, 20); settle()")
    assert is_in_its_place(), "a scroll didn't put the message back"

    share_from_the_top()
    phone.set_screen(1280, 800)
    phone.ask("settle")
    assert is_in_its_place(), "the message stayed pinned on a screen with room for it"
    assert phone.run("document.activeElement === named('Share')"), "Share has lost the focus"


def check_a_long_message(phone):
    phone.set_screen(320, 568, font=32)
    phone.start("sixteen-virtuoso-999")
    phone.ask("scrollToShow", "Describe the board", 0.6)
    phone.tap_on("Describe the board")
    for kind, y in [("touchStart", 200), ("touchMove", 150), ("touchMove", 100), ("touchMove", 100)]:
        phone.call("Input.dispatchTouchEvent", type=kind, touchPoints=[{"x": 160, "y": y}])
        phone.ask("settle")
    assert phone.run("named('[data-pinned]').scrollTop") > 0, "a finger can't scroll the message"
    phone.call("Input.dispatchTouchEvent", type="touchCancel", touchPoints=[])
    phone.click("Describe the board")
    assert phone.ask("linesInSight")[0], "the next message doesn't start at its beginning"


def check_a_verdict_scrolls_nothing(phone):
    """With less motion, the edges are back in their places by the time that the verdict is drawn."""
    phone.call("Emulation.setEmulatedMedia", features=[{"name": "prefers-reduced-motion", "value": "reduce"}])
    phone.set_screen(320, 568)
    phone.start()
    was = phone.run("scrollY")
    phone.press_keys("t Escape")
    assert phone.run("scrollY") == was > 0


with chromium.open_tab(Phone) as opened:
    check_share_and_the_board(opened)
    check_a_try_and_a_hint(opened)
    check_putting_it_back(opened)
    check_a_screen_that_changes_size(opened)
    check_a_long_message(opened)
    check_a_verdict_scrolls_nothing(opened)
