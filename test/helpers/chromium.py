"""Opens the built page in Chromium, for the checks in the folder above."""
import contextlib
import http.server
import itertools
import json
import os
import pathlib
import shutil
import signal
import subprocess
import sys
import tempfile
import threading

MODIFIERS = {"alt": 1, "ctrl": 2, "meta": 4, "shift": 8}

# The browser acts on a key, as by closing a dialog, only if it's given the key's number.
KEY_NUMBERS = {"Tab": 9, "Enter": 13, "Escape": 27, "ArrowUp": 38, "ArrowRight": 39}


class Handler(http.server.SimpleHTTPRequestHandler):
    def __init__(self, *arguments):
        super().__init__(*arguments, directory=os.environ["SITE"])

    def log_message(self, *_):
        pass


class Tab:
    """A tab that's driven by Chromium's DevTools protocol."""

    # The files beside this one that are loaded ahead of the page.
    scripts = []

    # The settings that a puzzle is opened with, as the page saves them.
    preferences = {}

    def __init__(self, requests, replies, origin):
        self.requests, self.replies, self.origin = requests, replies, origin
        self.ids, self.session, self.unread = itertools.count(1), {}, b""
        target = self.call("Target.createTarget", url="about:blank")
        self.session = self.call("Target.attachToTarget", **target, flatten=True)
        self.call("Page.enable")
        for name in ["chromium.js", *self.scripts]:
            self.call("Page.addScriptToEvaluateOnNewDocument", source=pathlib.Path(__file__).with_name(name).read_text())

        # A blank tab has no storage to clear.
        self.visit("four-gentle-1", showing="form")

    def call(self, method, **params):
        number = next(self.ids)
        request = {"id": number, "method": method, "params": params, **self.session}
        os.write(self.requests, json.dumps(request).encode() + b"\0")
        while True:
            while b"\0" not in self.unread:
                self.unread += os.read(self.replies, 65536) or sys.exit("Chromium has gone.")
            line, self.unread = self.unread.split(b"\0", 1)
            reply = json.loads(line)
            if reply.get("id") == number:
                assert "error" not in reply and "exceptionDetails" not in reply["result"], reply
                return reply["result"]

    def run(self, script):
        return self.call("Runtime.evaluate", expression=script, awaitPromise=True, returnByValue=True)["result"].get("value")

    def ask(self, function, *arguments):
        """Calls one of the loaded scripts' functions."""
        return self.run(f"{function}(...{json.dumps(arguments)})")

    def visit(self, puzzle, showing):
        self.call("Page.navigate", url=f"{self.origin}/?puzzle={puzzle}")
        self.run(f"find({showing!r}).then(() => true)")

    def open_afresh(self, puzzle, **preferences):
        """Opens a puzzle's link with no game saved."""
        saved = json.dumps({**self.preferences, **preferences})
        self.run(f"localStorage.clear(); localStorage.preferences = {saved!r}")
        self.visit(puzzle, showing="form")

    def start(self, puzzle="four-gentle-1", **preferences):
        self.open_afresh(puzzle, **preferences)
        self.click("Start listening")

    def click(self, target):
        """Clicks a button wherever it is, without scrolling to it."""
        self.run(f"named({target!r}).click(); settle()")

    def press(self, typed, place="", *modifiers, is_held=False):
        """Presses the key that's at `place` on a US keyboard, and which types `typed` on this one."""
        key = {
            "key": typed,
            "code": place,
            "modifiers": sum(MODIFIERS[name] for name in modifiers),
            "windowsVirtualKeyCode": KEY_NUMBERS.get(typed, 0),
        }
        is_character = len(typed) == 1 and set(modifiers) <= {"shift"}
        text = typed if is_character else {"Enter": "\r"}.get(typed, "")
        self.call("Input.dispatchKeyEvent", type="keyDown", text=text, autoRepeat=is_held, **key)
        self.call("Input.dispatchKeyEvent", type="keyUp", **key)
        self.ask("pause")

    def press_keys(self, keys):
        """Presses each in turn, and waits for the page to be drawn."""
        for key in keys.split():
            self.press(key)
        self.ask("settle")

    def finish(self):
        """Plays to the closing screen."""
        while not self.run("named('.finale') !== null"):
            self.press_keys("h ArrowUp t Escape")

    def message(self):
        return self.run("named('#message').textContent")


def installed():
    """The path of Chromium. If there's none, this ends the script as skipped."""
    names = [os.environ.get("CHROME_PATH", ""), "chromium", "chromium-browser", "google-chrome"]
    found = next(filter(None, map(shutil.which, names)), None)
    if not found:
        pathlib.Path(os.environ["SKIP_FILE"]).write_text("Chromium isn't installed.")
        sys.exit()
    return found


@contextlib.contextmanager
def open_tab(kind):
    chromium = installed()
    server = http.server.ThreadingHTTPServer(("127.0.0.1", 0), Handler)
    threading.Thread(target=server.serve_forever, daemon=True).start()
    flags = ["--headless", "--no-sandbox", "--disable-background-networking", "--remote-debugging-pipe"]
    with tempfile.TemporaryDirectory(ignore_cleanup_errors=True) as profile:
        # Chromium reads requests from descriptor 3, and replies on 4.
        browser = subprocess.Popen(
            ["sh", "-c", 'exec "$@" 3<&0 4>&1 >&2', "sh", chromium, *flags, f"--user-data-dir={profile}"],
            stdin=subprocess.PIPE,
            stdout=subprocess.PIPE,
            stderr=subprocess.DEVNULL,
            start_new_session=True,
        )
        signal.signal(signal.SIGALRM, lambda *_: sys.exit("The page has stopped answering."))
        signal.alarm(300)
        try:
            yield kind(browser.stdin.fileno(), browser.stdout.fileno(), f"http://127.0.0.1:{server.server_port}")
        finally:
            os.killpg(browser.pid, signal.SIGKILL)
            browser.wait()
