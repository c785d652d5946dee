"""Serves the built site to the scripts beside this file, and drives Chromium through its DevTools."""
import base64
import functools
import http.server
import itertools
import json
import os
import shutil
import signal
import subprocess
import sys
import tempfile
import threading
import time
import unittest

KEYS = {"L": "ArrowLeft", "R": "ArrowRight", "U": "ArrowUp", "D": "ArrowDown", "B": "d", "F": "d", "*": "Enter"}


class Host(http.server.SimpleHTTPRequestHandler):
    def __init__(self, *args):
        super().__init__(*args, directory=os.environ["SITE"])

    def log_message(self, *args):
        pass


@functools.cache
def serve(host):
    """Runs a server until the script ends, and returns its address."""
    server = http.server.ThreadingHTTPServer(("127.0.0.1", 0), host)
    threading.Thread(target=server.serve_forever, daemon=True).start()
    return f"http://127.0.0.1:{server.server_port}"


def command(profile):
    """The command that starts Chromium, with its profile in this folder."""
    chromium = os.environ.get("CHROME_PATH") or os.environ.get("CHROME") or shutil.which("chromium")
    if not chromium:
        sys.exit("This needs Chromium, on PATH or in CHROME_PATH.")

    # Chromium keeps its sandbox, unless the page tests run without one too.
    flags = ["--no-sandbox"] if os.environ.get("STET_NO_BROWSER_SANDBOX") else []
    return [chromium, *flags, "--headless", "--disable-background-networking", f"--user-data-dir={profile}"]


def code_of(design):
    return base64.urlsafe_b64encode(design.encode()).decode().rstrip("=")


class InChromium(unittest.TestCase):
    """Gives each test a browser of its own, with one tab."""

    def setUp(self):
        self.profile = tempfile.TemporaryDirectory(ignore_cleanup_errors=True)
        self.addCleanup(self.profile.cleanup)
        self.addCleanup(self.kill)
        self.start()

    def start(self):
        # It reads commands from descriptor 3, and answers on 4.
        launch = 'exec "$@" --remote-debugging-pipe 3<&0 4>&1 >/dev/null 2>&1'
        self.browser = subprocess.Popen(
            ["sh", "-c", launch, "sh", *command(self.profile.name)],
            stdin=subprocess.PIPE,
            stdout=subprocess.PIPE,
            start_new_session=True,
        )
        self.ids, self.tab = itertools.count(1), {}
        target = self.send("Target.createTarget", url="about:blank")
        self.tab = self.send("Target.attachToTarget", flatten=True, **target)
        self.send("Emulation.setDeviceMetricsOverride", width=1280, height=800, deviceScaleFactor=1, mobile=False)

    def kill(self):
        """Ends all of this browser's processes at once, so that none of them gets to save anything."""
        os.killpg(self.browser.pid, signal.SIGKILL)
        self.browser.communicate()

    def send(self, method, **params):
        message = {"id": next(self.ids), "method": method, "params": params, **self.tab}
        self.browser.stdin.write(json.dumps(message).encode() + b"\0")
        self.browser.stdin.flush()
        while True:
            reply = json.loads(b"".join(iter(lambda: self.browser.stdout.read(1) or b"\0", b"\0")))
            if reply.get("id") == message["id"]:
                self.assertNotIn("error", reply)
                return reply["result"]

    def evaluate(self, expression):
        return self.send("Runtime.evaluate", expression=expression, returnByValue=True)["result"].get("value")

    def wait_for(self, expression):
        for _ in range(400):
            if value := self.evaluate(expression):
                return value
            time.sleep(0.05)
        self.fail(f"This never came true: {expression}")

    def text(self, selector):
        return self.wait_for(f"document.querySelector({selector!r})?.textContent")

    def visit(self, query):
        self.send("Page.navigate", url=f"{serve(Host)}/{query}")
        self.text("h1")

    def press(self, letters):
        """Presses the key for each letter of a route, with * for Enter. A small letter is its own key."""
        self.wait_for("window.board?.focus() ?? document.activeElement.id == 'board'")
        for letter in letters:
            for kind in ["keyDown", "keyUp"]:
                self.send("Input.dispatchKeyEvent", type=kind, key=KEYS.get(letter, letter))

    def click(self, name):
        named = f"button => [button.ariaLabel, button.textContent].includes({name!r})"
        button = f"[...document.querySelectorAll('button')].find({named})"
        self.wait_for(f"!!{button}")
        self.evaluate(f"{button}.click()")
