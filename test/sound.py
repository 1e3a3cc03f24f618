#!/usr/bin/env python3
"""Records the built page's synthesizer in Chromium, and measures what a listener would hear.

The page's tests stop at the scores that it plays. This checks that those become the right sound,
at the right time.
"""
import array
import base64
import cmath
import math
import time

from helpers import chromium

RATE = 22050
STEP = 0.3
SILENCE = 0.001


class Recorder(chromium.Tab):
    scripts = ["sound.js"]
    preferences = {"volume": 100}

    def let_pass(self, seconds):
        """Moves the audio clock on. The page looks at that four times a second."""
        self.run(f"now += {seconds}")
        time.sleep(0.4)

    def cue(self, seconds):
        """Notes what's shown and said at this moment, and then lets time pass."""
        start = self.run("now")
        cue = {"start": start, "end": start + seconds, "message": self.message(), "utterances": self.run("utterances")}
        self.let_pass(seconds)
        return cue

    def join(self):
        """Makes a try that fits, and lets its sound end before its verdict comes."""
        before = self.message()
        self.press_keys("t")
        self.run("now += 3")
        while self.message() == before:
            self.ask("settle")

    def samples(self):
        """Ends the recording."""
        return array.array("f", base64.b64decode(self.ask("recording")))


def between(samples, start, end):
    return samples[int(start * RATE) : int(end * RATE)]


def steps_from(samples, start):
    """The middle of each of an edge's five steps."""
    return [between(samples, start + n * STEP + 0.09, start + n * STEP + 0.27) for n in range(5)]


def pitch(samples):
    """The MIDI note that's strongest."""

    def strength(note):
        turn = -2j * math.pi * 440 * 2 ** ((note - 69) / 12) / RATE
        return abs(sum(sample * cmath.exp(turn * n) for n, sample in enumerate(samples)))

    return max(range(55, 85), key=strength)


def loudness(samples):
    return math.sqrt(sum(sample * sample for sample in samples) / len(samples))


def roughness(samples):
    """How far the level swings back up. A note that holds steady or dies away has none."""
    window = RATE // 200
    levels = [max(map(abs, samples[n : n + window])) for n in range(0, len(samples) - window, window)]
    return sum(max(0, later - earlier) for earlier, later in zip(levels, levels[1:])) / max(levels)


def record_voices(tab):
    """Three of the examples, at 0, 2 and 4 seconds, and a finished tune from 10."""
    tab.open_afresh("four-virtuoso-1")
    for example in ["Bumps rise, hollows fall", "A wrong edge is rough", "The right edge is smooth"]:
        tab.click(f"Hear it: {example}")
        tab.let_pass(2)

    tab.click("Start listening")
    tab.finish()
    tab.run("now = 10")
    tab.press_keys("m")
    for _ in range(12):
        tab.let_pass(1)
    return tab.samples()


def check_voices(tab):
    samples = record_voices(tab)
    pitches = [pitch(step) for step in steps_from(samples, 0)]
    assert pitches == [74, 79, 69, 59, 67], f"the bump and the hollow were sung as {pitches}"

    wrong = [roughness(step) for step in steps_from(samples, 2)]
    assert min(wrong[0], wrong[2], wrong[4]) > 1, f"a gap or a collision was smooth: {wrong}"
    assert max(wrong[1], wrong[3]) < 0.2, f"a step that meets was rough: {wrong}"

    right = [roughness(step) for step in steps_from(samples, 4)]
    assert max(right) < 0.2, f"a fit was rough: {right}"

    tune = [loudness(between(samples, second, second + 1)) for second in range(10, 20)]
    assert min(tune) > 0.02, f"the tune dropped out: {tune}"

    peak = max(map(abs, samples))
    assert peak < 1, f"the sound clips at full volume: {peak}"


def record_waits(tab, narration):
    """In Gentle no. 1, Magpie joins by its edge 4, then Oriole by its edge 1, and Cardinal by its edge 3."""
    tab.start(narration=narration)
    cues = {}
    for key, name, seconds in [
        ("ArrowRight", "edge", 4),
        (".", "step", 1),
        ("ArrowUp", "edge before Escape", 0.25),
        ("Escape", "edge after Escape", 4),
        ("ArrowUp", "edge before a move", 0.25),
        ("w", "edge after a move", 4),
        ("ArrowUp", "edge that's sounding", 1.6),
        ("Escape", "edge that's cut off", 3),
    ]:
        tab.press_keys(key)
        cues[name] = tab.cue(seconds)

    tab.join()
    cues["phrase"] = tab.cue(16)
    tab.join()
    cues["phrase before Escape"] = tab.cue(1)
    tab.press_keys("Escape")
    cues["phrase after Escape"] = tab.cue(15)
    tab.press_keys("ArrowUp ArrowUp")
    tab.join()
    cues["tune"] = tab.cue(12)
    return tab.samples(), cues


def check_waits(tab, narration, seconds_per_letter):
    samples, cues = record_waits(tab, narration)
    assert cues["tune"]["end"] <= len(samples) / RATE, "the scene outlasted the recording"

    def first_sound(name, after=0):
        """How long after a cue there's first a sound, or None if there's none before the next."""
        part = between(samples, cues[name]["start"] + after, cues[name]["end"])
        return next((after + n / RATE for n, sample in enumerate(part) if abs(sample) > SILENCE), None)

    for name, opening in [
        ("edge", "Magpie, edge 1."),
        ("edge that's sounding", "Magpie, edge 4."),
        ("phrase", "Joined! Magpie"),
        ("tune", "Joined! Cardinal"),
        ("step", "Step 1."),
    ]:
        message, heard = cues[name]["message"], first_sound(name)
        assert message.startswith(opening), f"the {name} came with {message!r}"
        due = 0 if name == "step" else len(message) * seconds_per_letter
        # The page starts each score 30 ms ahead of the audio clock.
        assert heard and 0.03 <= round(heard - due, 3) < 0.04, f"{narration}: the {name} began at {heard}, not {due}"
        spoken = cues[name]["utterances"]
        assert spoken == ([message] if narration == "aloud" else []), f"{narration}: the voice said {spoken}"

    # An edge's wait is short, so the browser has its first notes already. A phrase's is too long for that.
    assert cues["phrase before Escape"]["message"].startswith("Joined! Oriole")
    for dropped in ["edge {} Escape", "edge {} a move", "phrase {} Escape"]:
        for name in map(dropped.format, ["before", "after"]):
            assert first_sound(name) is None, f"{narration}: the {name} was heard at {first_sound(name)}"

    fading = first_sound("edge that's cut off")
    assert fading is not None and fading < 0.01, f"{narration}: there was nothing for Escape to cut off"
    assert first_sound("edge that's cut off", after=0.1) is None, f"{narration}: Escape left the edge sounding"
    assert not cues["phrase after Escape"]["utterances"], "Escape left the voice speaking"


def check_taking_back_in_russian(tab):
    tab.start(narration="screen_reader")
    tab.press_keys("s s Escape")
    tab.let_pass(1)
    tab.press("г", "KeyU")
    cues = {"key": tab.cue(4)}
    tab.click("Take back")
    cues["button"] = tab.cue(4)
    samples = tab.samples()
    for name, message in [("key", "Taken back. Cardinal, edge 4."), ("button", "Taken back. Cardinal, edge 1.")]:
        assert cues[name]["message"] == message, f"the {name} said {cues[name]['message']!r}"
        part = between(samples, cues[name]["start"], cues[name]["end"])
        heard = next(n / RATE for n, sample in enumerate(part) if abs(sample) > SILENCE)
        assert 0.03 <= round(heard - 29 * 0.040, 3) < 0.04, f"the {name}'s melody began at {heard}"


with chromium.open_tab(Recorder) as opened:
    check_voices(opened)
    check_waits(opened, "screen_reader", 0.040)
    check_waits(opened, "aloud", 0.075)
    check_taking_back_in_russian(opened)
