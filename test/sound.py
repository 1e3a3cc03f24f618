#!/usr/bin/env python3
"""Records the built page's synthesizer in Chromium, and measures what a listener would hear.

The page's tests stop at the scores that it plays. This checks that those become the right sound,
at the right time.
"""
import array
import cmath
import http.server
import json
import math
import os
import pathlib
import queue
import re
import shutil
import signal
import subprocess
import tempfile
import threading
import urllib.parse

RATE = 22050
STEP = 0.3
SILENCE = 0.001
SITE = pathlib.Path(os.environ["SITE"])
recordings = queue.Queue()


class Handler(http.server.SimpleHTTPRequestHandler):
    def __init__(self, *arguments):
        super().__init__(*arguments, directory=SITE)

    def do_GET(self):
        if not self.path.startswith("/?"):
            return super().do_GET()
        page = (SITE / "index.html").read_text()
        page = re.sub(r"<meta http-equiv=.Content-Security-Policy[^>]*>", "", page, flags=re.I)
        recorder = pathlib.Path(__file__).with_name("helpers").joinpath("sound.js").read_text()
        self.reply(page.replace("<title>", f"<script>{recorder}</script><title>", 1))

    def do_POST(self):
        samples = array.array("f", self.rfile.read(int(self.headers["Content-Length"])))
        recordings.put((samples, json.loads(urllib.parse.unquote(self.path[1:]))))
        self.reply("")

    def reply(self, html):
        self.send_response(200)
        self.send_header("Content-Type", "text/html; charset=utf-8")
        self.end_headers()
        self.wfile.write(html.encode())

    def log_message(self, *_):
        pass


def record(chromium, **query):
    """Plays one of sound.js's scenes, and returns its samples and its cues."""
    server = http.server.ThreadingHTTPServer(("127.0.0.1", 0), Handler)
    threading.Thread(target=server.serve_forever, daemon=True).start()
    address = f"http://127.0.0.1:{server.server_port}/?{urllib.parse.urlencode(query)}"
    with tempfile.TemporaryDirectory(ignore_cleanup_errors=True) as profile:
        flags = ["--headless", "--no-sandbox", "--disable-background-networking"]
        browser = subprocess.Popen(
            [chromium, *flags, f"--user-data-dir={profile}", address],
            stderr=subprocess.DEVNULL,
            start_new_session=True,
        )
        try:
            return recordings.get(timeout=120)
        finally:
            os.killpg(browser.pid, signal.SIGKILL)
            browser.wait()


def between(samples, start, end):
    return samples[int(start * RATE) : int(end * RATE)]


def steps_from(samples, start):
    """The middle of each of an edge's five steps."""
    return [between(samples, start + n * STEP + 0.09, start + n * STEP + 0.27) for n in range(5)]


def pitch(samples):
    """The MIDI note that's strongest."""

    def strength(note):
        turn = -2j * math.pi * 440 * 2 ** ((note - 69) / 12) / RATE
        return abs(sum(sample * cmath.exp(turn * n) for n, sample in enumerate(samples)))

    return max(range(55, 85), key=strength)


def loudness(samples):
    return math.sqrt(sum(sample * sample for sample in samples) / len(samples))


def roughness(samples):
    """How far the level swings back up. A note that holds steady or dies away has none."""
    window = RATE // 200
    levels = [max(map(abs, samples[n : n + window])) for n in range(0, len(samples) - window, window)]
    return sum(max(0, later - earlier) for earlier, later in zip(levels, levels[1:])) / max(levels)


def check_voices(chromium):
    samples, _ = record(chromium, scene="voices", puzzle="four-virtuoso-1", narration="on_screen", seconds=24)
    pitches = [pitch(step) for step in steps_from(samples, 0)]
    assert pitches == [74, 79, 69, 59, 67], f"the bump and the hollow were sung as {pitches}"

    wrong = [roughness(step) for step in steps_from(samples, 2)]
    assert min(wrong[0], wrong[2], wrong[4]) > 1, f"a gap or a collision was smooth: {wrong}"
    assert max(wrong[1], wrong[3]) < 0.2, f"a step that meets was rough: {wrong}"

    right = [roughness(step) for step in steps_from(samples, 4)]
    assert max(right) < 0.2, f"a fit was rough: {right}"

    tune = [loudness(between(samples, second, second + 1)) for second in range(10, 20)]
    assert min(tune) > 0.02, f"the tune dropped out: {tune}"

    peak = max(map(abs, samples))
    assert peak < 1, f"the sound clips at full volume: {peak}"


def check_waits(chromium, narration, seconds_per_letter):
    samples, cues = record(chromium, scene="waits", puzzle="four-gentle-1", narration=narration, seconds=72)
    assert cues["tune"]["end"] <= len(samples) / RATE, "the scene outlasted the recording"

    def first_sound(name, after=0):
        """How long after a cue there's first a sound, or None if there's none before the next."""
        part = between(samples, cues[name]["start"] + after, cues[name]["end"])
        return next((after + n / RATE for n, sample in enumerate(part) if abs(sample) > SILENCE), None)

    for name, opening in [
        ("edge", "Magpie, edge 1."),
        ("edge that's sounding", "Magpie, edge 4."),
        ("phrase", "Joined! Magpie"),
        ("tune", "Joined! Cardinal"),
        ("step", "Step 1."),
    ]:
        message, heard = cues[name]["message"], first_sound(name)
        assert message.startswith(opening), f"the {name} came with {message!r}"
        due = 0 if name == "step" else len(message) * seconds_per_letter
        # The page starts each score 30 ms ahead of the audio clock.
        assert heard and 0.03 <= round(heard - due, 3) < 0.04, f"{narration}: the {name} began at {heard}, not {due}"
        spoken = cues[name]["utterances"]
        assert spoken == ([message] if narration == "aloud" else []), f"{narration}: the voice said {spoken}"

    # An edge's wait is short, so the browser has its first notes already. A phrase's is too long for that.
    assert cues["phrase before Escape"]["message"].startswith("Joined! Oriole")
    for dropped in ["edge {} Escape", "edge {} a move", "phrase {} Escape"]:
        for name in map(dropped.format, ["before", "after"]):
            assert first_sound(name) is None, f"{narration}: the {name} was heard at {first_sound(name)}"

    fading = first_sound("edge that's cut off")
    assert fading is not None and fading < 0.01, f"{narration}: there was nothing for Escape to cut off"
    assert first_sound("edge that's cut off", after=0.1) is None, f"{narration}: Escape left the edge sounding"
    assert not cues["phrase after Escape"]["utterances"], "Escape left the voice speaking"


def check_taking_back_in_russian(chromium):
    samples, cues = record(chromium, scene="slip", puzzle="four-gentle-1", narration="screen_reader", seconds=10)
    for name, message in [("key", "Taken back. Cardinal, edge 4."), ("button", "Taken back. Cardinal, edge 1.")]:
        assert cues[name]["message"] == message, f"the {name} said {cues[name]['message']!r}"
        part = between(samples, cues[name]["start"], cues[name]["end"])
        heard = next(n / RATE for n, sample in enumerate(part) if abs(sample) > SILENCE)
        assert 0.03 <= round(heard - 29 * 0.040, 3) < 0.04, f"the {name}'s melody began at {heard}"


names = [os.environ.get("CHROME_PATH", ""), "chromium", "chromium-browser", "google-chrome"]
found = next(filter(None, map(shutil.which, names)), None)
if found:
    check_voices(found)
    check_waits(found, "screen_reader", 0.040)
    check_waits(found, "aloud", 0.075)
    check_taking_back_in_russian(found)
else:
    pathlib.Path(os.environ["SKIP_FILE"]).write_text("Chromium isn't installed.")
