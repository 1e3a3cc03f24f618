#!/usr/bin/env python3
"""Plays the built page in Chromium, on keyboards other than the US one.

The page's own tests can say what a key types, but not where on the keyboard it is.
"""
import json
import random
import string
import types

from helpers import chromium

# What each place types on a US keyboard, without Shift and with it.
US = {
    **{f"Key{letter}": letter.lower() + letter for letter in string.ascii_uppercase},
    **{f"Digit{digit}": f"{digit}{sign}" for digit, sign in enumerate(")!@#$%^&*(")},
    **{f"Numpad{digit}": digit for digit in string.digits},
    **dict(Backquote="`~", Minus="-_", Equal="=+", BracketLeft="[{", BracketRight="]}", Backslash="\\|"),
    **dict(Semicolon=";:", Quote="'\"", Comma=",<", Period=".>", Slash="/?", NumpadDecimal="."),
}
US_KEYS = [(typed, place, *shift) for place in US for typed, shift in zip(US[place], [[], ["shift"]])]

# A key that types one of these goes by that, wherever it is.
OWN = string.ascii_letters + string.digits + ",.?"

# These include digits of other scripts, letters whose other case is ASCII, a combining mark, a
# character that's two UTF-16 units, and the two letters that one Arabic key types.
OTHERS = [*"жЖφשéßıİ٣२ก§ि𞤢", "لا", *(sign for sign in string.punctuation if sign not in OWN)]


class Keyboard(chromium.Tab):
    scripts = ["other_keyboards.js"]

    def look(self):
        return types.SimpleNamespace(**self.run("look()"))

    def answer_to(self, typed, place, *modifiers, is_held=False):
        """All that the page does about a key."""
        if len(typed) > 1 and not typed.isascii():
            return self.fire(key=typed, code=place, shiftKey="shift" in modifiers)
        self.press(typed, place, *modifiers, is_held=is_held)
        return self.look()

    def fire(self, **key):
        """Makes a key's event by hand, since DevTools can't hold AltGr or type two letters at once."""
        event = json.dumps({**key, "bubbles": True, "cancelable": True})
        self.run(f"document.activeElement.dispatchEvent(new KeyboardEvent('keydown', {event})); pause()")
        return self.look()

    def escape(self):
        after = self.answer_to("Escape", "Escape")
        assert not after.has_help
        return after


def flute(*heights):
    """The oscillators that play these steps of the open edge. Each note has its octave above it."""
    scale = [59, 62, 64, 67, 69, 71, 74, 76, 79]
    return [scale[4 + height] + overtone for height in heights for overtone in (0, 12)]


def check_russian(tab):
    tab.start()
    for typed in "аА":
        heard = tab.answer_to(typed, "KeyF").pitches
        assert heard[-10:] == flute(-4, 0, -1, 4, 1), f"{typed} in F's place played {heard}"
    said = [tab.answer_to(*key).message for key in [("ю", "Period"), ("ю", "Period"), ("б", "Comma")]]
    assert said == ["Step 1.", "Step 2.", "Step 1."], said
    tab.answer_to("е", "KeyT")
    assert tab.escape().message == "No fit. Collides at steps 4 and 5. Gaps at steps 1 and 3."
    with_ctrl = tab.answer_to("а", "KeyF", "ctrl")
    assert not with_ctrl.is_taken and not with_ctrl.pitches

    tab.start("nine-keen-42")
    for key in [("р", "KeyH"), ("ArrowUp", "ArrowUp"), ("е", "KeyT")]:
        tab.answer_to(*key)
    assert tab.escape().message.startswith("Joined! Thrush")
    assert tab.answer_to("У", "KeyE", "shift").message == "Below Jay, row 2, column 1."
    assert tab.answer_to("у", "KeyE").message == "Right of Thrush, row 1, column 3."


def check_the_search_in_russian(tab):
    tab.start()
    fresh = tab.look()
    wanted = tab.answer_to("a", "KeyA")
    assert wanted.pitches and (wanted.message, wanted.game) == (fresh.message, fresh.game)
    assert tab.answer_to("ф", "KeyA") == wanted
    keys = [("ы", "KeyS"), ("ч", "KeyX"), ("Ы", "KeyS", "shift"), ("Ч", "KeyX", "shift")]
    said = [tab.answer_to(*key).message for key in keys]
    assert said == [
        "1 of 3. Cardinal, edge 4.",
        "Ruled out. 1 of 2. Magpie, edge 4.",
        "2 of 2. Oriole, edge 2.",
        "Marks cleared. 3 candidates.",
    ], said


def check_a_whole_puzzle_in_russian(tab):
    tab.start()
    for _ in range(12):
        for key in [("р", "KeyH"), ("ArrowUp", "ArrowUp"), ("е", "KeyT")]:
            tab.answer_to(*key)
        tab.escape()
    tab.visit("four-gentle-1", showing=".workshop")
    assert tab.look().message == "The puzzle is complete. To hear its tune, press M or the Play your tune button."
    tab.click("Play your tune")
    tune = tab.look().pitches
    assert tune and tab.answer_to("m", "KeyM").pitches == tune and tab.answer_to("ь", "KeyM").pitches == tune


def check_french(tab):
    tab.start()
    assert tab.answer_to("é", "Digit2").pitches == flute(0)
    assert tab.answer_to("2", "Digit2", "shift").pitches == flute(0)
    assert tab.answer_to("-", "Digit6").message == "These edges have 5 steps."
    assert tab.answer_to(",", "KeyM").message == "Step 1."
    assert tab.answer_to("m", "Semicolon").message == "There's no tune yet. Each join adds a phrase."


def check_dvorak_and_us(tab):
    tab.start()
    untouched = tab.look()
    assert tab.answer_to("y", "KeyT") == untouched and tab.answer_to("!", "Digit1", "shift") == untouched
    assert tab.answer_to("g", "KeyU") == untouched
    taken_back = tab.answer_to("u", "KeyF")
    assert (taken_back.message, taken_back.pitches, taken_back.game) == ("Nothing to take back.", [], untouched.game)
    assert tab.answer_to("f", "KeyY").pitches[-10:] == flute(-4, 0, -1, 4, 1)
    assert tab.answer_to(".", "KeyE").message == "Step 1."


def play(tab, keys):
    """All that the page does about each key. Escape then settles a try, or closes the help."""
    tab.start("nine-virtuoso-1")
    for key in keys:
        first, then = tab.answer_to(*key), tab.escape()
        yield first.is_taken, first.has_help, first.pitches + then.pitches, then.message, then.game


def check_any_keyboard_plays_as_the_us_one_does(tab):
    draw = random.Random(1)
    for _ in range(3):
        keys = draw.sample(US_KEYS, len(US_KEYS))
        wanted = list(play(tab, keys))
        relabeled = [(draw.choice(OTHERS), *rest) for _, *rest in keys]
        moved = [(typed, draw.choice(list(US)) if typed in OWN else place, *shift) for typed, place, *shift in keys]
        for keyboard in [moved, relabeled]:
            for key, us_key, done, us_done in zip(keyboard, keys, play(tab, keyboard), wanted):
                assert done == us_done, f"{key} doesn't do what {us_key} does"


def check_what_never_goes_by_its_place(tab):
    tab.start()
    untouched = tab.look()
    for place in US:
        for modifier in ["ctrl", "alt", "meta"]:
            assert tab.answer_to("ж", place, modifier) == untouched, f"{modifier} with {place} did something"
        for name in ["Dead", "Unidentified", "F2"]:
            assert tab.answer_to(name, place) == untouched, f"{name} at {place} did something"
        assert tab.fire(key="ę", code=place, modifierAltGraph=True) == untouched, f"AltGr with {place} did something"

    assert not tab.answer_to("а", "KeyF", is_held=True).pitches and not tab.answer_to("é", "Digit2", is_held=True).pitches
    assert tab.answer_to("ArrowRight", "KeyF").message == "Magpie, edge 1."

    tab.visit("six-keen-2", showing="form")
    tab.run("document.querySelector('[inputmode]').select()")
    assert not any(tab.answer_to(*key).has_help for key in [("é", "Digit2"), ("§", "Slash", "shift")])
    assert tab.run("document.activeElement.value") == "é§"


with chromium.open_tab(Keyboard) as opened:
    check_what_never_goes_by_its_place(opened)
    check_any_keyboard_plays_as_the_us_one_does(opened)
    check_dvorak_and_us(opened)
    check_russian(opened)
    check_the_search_in_russian(opened)
    check_a_whole_puzzle_in_russian(opened)
    check_french(opened)
