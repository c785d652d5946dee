#!/usr/bin/env python3
"""Drives the built site through Chromium's DevTools, for input that page tests have no step for."""
import base64
import functools
import http.server
import itertools
import json
import os
import shutil
import subprocess
import tempfile
import threading
import time
import unittest


class Host(http.server.SimpleHTTPRequestHandler):
    def log_message(self, *args):
        pass


server = http.server.ThreadingHTTPServer(
    ("127.0.0.1", 0), functools.partial(Host, directory=os.environ["SITE"])
)
threading.Thread(target=server.serve_forever, daemon=True).start()


def code_of(design):
    return base64.urlsafe_b64encode(design.encode()).decode().rstrip("=")


class InChromium(unittest.TestCase):
    """Gives each test a browser of its own, with one tab."""

    def setUp(self):
        chromium = os.environ.get("CHROME_PATH") or os.environ.get("CHROME") or shutil.which("chromium")
        self.assertTrue(chromium, "This needs Chromium, on PATH or in CHROME_PATH.")
        profile = tempfile.TemporaryDirectory(ignore_cleanup_errors=True)
        self.addCleanup(profile.cleanup)

        # Chromium keeps its sandbox, unless the page tests run without one too.
        flags = ["--no-sandbox"] if os.environ.get("STET_NO_BROWSER_SANDBOX") else []
        flags += ["--headless", "--disable-background-networking", f"--user-data-dir={profile.name}"]

        # It reads commands from descriptor 3, and answers on 4.
        launch = 'exec "$@" --remote-debugging-pipe 3<&0 4>&1 >/dev/null 2>&1'
        self.browser = subprocess.Popen(
            ["sh", "-c", launch, "sh", chromium, *flags], stdin=subprocess.PIPE, stdout=subprocess.PIPE
        )
        self.addCleanup(self.browser.communicate)
        self.addCleanup(self.browser.terminate)
        self.ids, self.tab = itertools.count(1), {}
        target = self.send("Target.createTarget", url="about:blank")
        self.tab = self.send("Target.attachToTarget", flatten=True, **target)
        self.send("Emulation.setDeviceMetricsOverride", width=1280, height=800, deviceScaleFactor=1, mobile=False)

    def send(self, method, **params):
        command = {"id": next(self.ids), "method": method, "params": params, **self.tab}
        self.browser.stdin.write(json.dumps(command).encode() + b"\0")
        self.browser.stdin.flush()
        while True:
            reply = json.loads(b"".join(iter(lambda: self.browser.stdout.read(1) or b"\0", b"\0")))
            if reply.get("id") == command["id"]:
                self.assertNotIn("error", reply)
                return reply["result"]

    def evaluate(self, expression):
        return self.send("Runtime.evaluate", expression=expression, returnByValue=True)["result"].get("value")

    def wait_for(self, expression):
        for _ in range(400):
            if value := self.evaluate(expression):
                return value
            time.sleep(0.05)
        self.fail(f"This never came true: {expression}")

    def text(self, selector):
        return self.wait_for(f"document.querySelector({selector!r})?.textContent")

    def visit(self, query):
        self.send("Page.navigate", url=f"http://127.0.0.1:{server.server_port}/{query}")
        self.text("h1")

    def open_studio(self, design):
        self.visit("")
        self.evaluate(f"localStorage.draft = JSON.stringify({code_of(design)!r})")
        self.visit("?room=studio")


class Tests(InChromium):
    def compose_past_the_limit(self):
        """A browser ignores `maxlength` until a word that's being composed is finished."""
        self.open_studio("10x10 2,3 R3 D2 L1|pink|")
        self.evaluate("document.querySelector('button.primary').click()")
        self.wait_for("!!document.querySelector('#link')")
        self.evaluate("document.querySelector('input[maxlength]').focus()")
        self.send("Input.insertText", text="x" * 39)
        self.send("Input.imeSetComposition", text="にほん", selectionStart=3, selectionEnd=3)

    def test_a_title_composed_past_the_limit_does_not_cost_the_drawing(self):
        self.compose_past_the_limit()
        self.visit("?room=studio")
        self.assertEqual(self.text(".message"), "The flame is at row 6, column 5. That's 3 runs so far.")

    def test_a_composed_word_is_left_alone_until_it_is_finished_and_then_cut_to_fit(self):
        self.compose_past_the_limit()
        self.assertEqual(self.evaluate("document.activeElement.value"), "x" * 39 + "にほん")
        self.send("Input.insertText", text="日本")
        link = self.evaluate("document.querySelector('#link').value")
        self.assertEqual(link.split("=")[1], code_of(f"10x10 2,3 R3 D2 L1|pink|{'x' * 39}日"))

    def test_a_drag_ends_if_its_release_is_lost(self):
        """That happens when a context menu opens while the button is down."""
        mouse = functools.partial(self.send, "Input.dispatchMouseEvent")
        for has_moved, row in [(True, 10), (False, 6)]:
            self.open_studio("10x10 0,5 R5|pink|")
            box = self.evaluate("board.getBoundingClientRect().toJSON()")
            x, y = box["x"] + box["width"] / 2 + 8, box["y"] + box["height"] / 2 + 8
            mouse(type="mousePressed", x=x, y=y, button="left", buttons=1)
            if has_moved:
                mouse(type="mouseMoved", x=x, y=box["bottom"] - 2, button="left", buttons=1)
            drawn = f"The flame is at row {row}, column 6. A sign needs 3 runs or more."
            self.assertEqual(self.text(".message"), drawn)
            mouse(type="mouseMoved", x=x, y=y - box["height"] / 4, buttons=0)
            self.assertEqual(self.text(".message"), drawn)

    def test_a_jump_through_the_history_from_one_link_to_another_changes_the_puzzle(self):
        self.visit("?gift=" + code_of("10x10 0,0 R1 D1 R1|pink|"))
        self.evaluate(f"history.pushState(null, '', '?gift={code_of('10x10 0,0 R5 D4 L3|pink|')}')")
        self.evaluate("history.pushState(null, '', '?'); history.back()")
        self.wait_for("document.querySelector('.note ol')?.textContent == 'A543Z'")


unittest.main()
