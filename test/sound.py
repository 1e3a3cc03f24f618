#!/usr/bin/env python3
"""Records the built page's synthesizer in Chromium, and measures what a listener would hear.

The page's tests stop at the scores that it plays. This checks that those become the right sound.
"""
import array
import cmath
import http.server
import math
import os
import pathlib
import queue
import re
import shutil
import signal
import subprocess
import tempfile
import threading

RATE = 22050
STEP = 0.3
SITE = pathlib.Path(os.environ["SITE"])
recordings = queue.Queue()


class Handler(http.server.SimpleHTTPRequestHandler):
    def __init__(self, *arguments):
        super().__init__(*arguments, directory=SITE)

    def do_GET(self):
        if not self.path.startswith("/?"):
            return super().do_GET()
        page = (SITE / "index.html").read_text()
        page = re.sub(r"<meta http-equiv=.Content-Security-Policy[^>]*>", "", page, flags=re.I)
        recorder = pathlib.Path(__file__).with_name("record.js").read_text()
        self.reply(page.replace("<title>", f"<script>{recorder}</script><title>", 1))

    def do_POST(self):
        recordings.put(array.array("f", self.rfile.read(int(self.headers["Content-Length"]))))
        self.reply("")

    def reply(self, html):
        self.send_response(200)
        self.send_header("Content-Type", "text/html; charset=utf-8")
        self.end_headers()
        self.wfile.write(html.encode())

    def log_message(self, *_):
        pass


def record(chromium):
    server = http.server.ThreadingHTTPServer(("127.0.0.1", 0), Handler)
    threading.Thread(target=server.serve_forever, daemon=True).start()
    address = f"http://127.0.0.1:{server.server_port}/?puzzle=four-virtuoso-1"
    with tempfile.TemporaryDirectory(ignore_cleanup_errors=True) as profile:
        flags = ["--headless", "--no-sandbox", "--disable-background-networking"]
        browser = subprocess.Popen(
            [chromium, *flags, f"--user-data-dir={profile}", address],
            stderr=subprocess.DEVNULL,
            start_new_session=True,
        )
        try:
            return recordings.get(timeout=120)
        finally:
            os.killpg(browser.pid, signal.SIGKILL)
            browser.wait()


def between(samples, start, end):
    return samples[int(start * RATE) : int(end * RATE)]


def steps_from(samples, start):
    """The middle of each of an edge's five steps."""
    return [between(samples, start + n * STEP + 0.09, start + n * STEP + 0.27) for n in range(5)]


def pitch(samples):
    """The MIDI note that's strongest."""

    def strength(note):
        turn = -2j * math.pi * 440 * 2 ** ((note - 69) / 12) / RATE
        return abs(sum(sample * cmath.exp(turn * n) for n, sample in enumerate(samples)))

    return max(range(55, 85), key=strength)


def loudness(samples):
    return math.sqrt(sum(sample * sample for sample in samples) / len(samples))


def roughness(samples):
    """How far the level swings back up. A note that holds steady or dies away has none."""
    window = RATE // 200
    levels = [max(map(abs, samples[n : n + window])) for n in range(0, len(samples) - window, window)]
    return sum(max(0, later - earlier) for earlier, later in zip(levels, levels[1:])) / max(levels)


def check(samples):
    pitches = [pitch(step) for step in steps_from(samples, 0)]
    assert pitches == [74, 79, 69, 59, 67], f"the bump and the hollow were sung as {pitches}"

    wrong = [roughness(step) for step in steps_from(samples, 2)]
    assert min(wrong[0], wrong[2], wrong[4]) > 1, f"a gap or a collision was smooth: {wrong}"
    assert max(wrong[1], wrong[3]) < 0.2, f"a step that meets was rough: {wrong}"

    right = [roughness(step) for step in steps_from(samples, 4)]
    assert max(right) < 0.2, f"a fit was rough: {right}"

    tune = [loudness(between(samples, second, second + 1)) for second in range(10, 20)]
    assert min(tune) > 0.02, f"the tune dropped out: {tune}"

    peak = max(map(abs, samples))
    assert peak < 1, f"the sound clips at full volume: {peak}"


names = [os.environ.get("CHROME_PATH", ""), "chromium", "chromium-browser", "google-chrome"]
found = next(filter(None, map(shutil.which, names)), None)
if found:
    check(record(found))
else:
    pathlib.Path(os.environ["SKIP_FILE"]).write_text("Chromium isn't installed.")
