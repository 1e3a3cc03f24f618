#!/usr/bin/env python3
"""Taps the built page in Chromium, and looks for each answer on the screen."""
import chromium
from device import Device


class Phone(Device):
    scripts = [*Device.scripts, "messages.js"]

    def tap_on(self, target):
        box = self.box(target)
        self.tap(box["x"] + box["width"] / 2, box["y"] + box["height"] / 2)
        return box

    def wait_for(self, words):
        self.run(f"(async () => {{ while (named('#message').textContent !== {words!r}) await frame(); await settle() }})()")


def expect_answer(phone, button, words):
    was = phone.tap_on(button)
    phone.wait_for(words)
    assert all(phone.ask("linesInSight")), f"the answer to {button} is out of sight"
    assert abs(phone.box(button)["y"] - was["y"]) < 1, f"{button} has moved"
    assert phone.ask("isUncovered", button), f"{button} is covered"
    assert phone.run(f"document.activeElement === named({button!r})"), f"{button} has lost the focus"


def check_share_and_the_board(phone):
    phone.set_screen(390, 664)
    phone.start()
    phone.ask("scrollToShow", "h1", 1)
    expect_answer(phone, "Share", "The link is copied. A friend who opens it gets the very same pieces.")
    phone.run("isClipboardRefused = true")
    expect_answer(phone, "Share", f"Send a friend this link, for the very same pieces: {phone.origin}/?puzzle=four-gentle-1")
    phone.ask("scrollToShow", "Describe the board", 1)
    board = "Birds on 2 wires, as the sun comes up over the hills. Row 1: Puffin, empty. Row 2: empty, empty."
    expect_answer(phone, "Describe the board", board)


def check_a_try_and_a_hint(phone):
    phone.set_screen(320, 568)
    phone.start()
    phone.ask("scrollToShow", "Try together", 1)
    expect_answer(phone, "Try together", "No fit. Collides at steps 4 and 5. Gaps at steps 1 and 3.")
    phone.ask("scrollToShow", "Hint", 1)
    expect_answer(phone, "Hint", "Magpie belongs here. Turn it until it answers.")


with chromium.open_tab(Phone) as opened:
    check_share_and_the_board(opened)
    check_a_try_and_a_hint(opened)
