#!/usr/bin/env python3
"""Serves the built site from a subfolder, and has subfolder/visit.html walk through it in Chromium.

Page tests always run at the top of a site, so they can't see a file or a link that assumes that.
"""
import http.server
import os
import queue
import shutil
import subprocess
import sys
import tempfile
import threading

FOLDER = "/games/neon/"
served, missing, verdicts = [], [], queue.Queue()


class Host(http.server.SimpleHTTPRequestHandler):
    def translate_path(self, path):
        if path == "/visit.html":
            return "test/subfolder/visit.html"
        if not path.startswith(FOLDER):
            return ""
        self.directory = os.environ["SITE"]
        return super().translate_path(path.removeprefix(FOLDER))

    def do_POST(self):
        verdicts.put(self.rfile.read(int(self.headers["Content-Length"])).decode())
        self.send_response(204)
        self.end_headers()

    def log_request(self, code="-", size="-"):
        (served if code < 400 else missing).append(self.path)

    def log_message(self, *args):
        pass


def visit(address):
    chromium = os.environ.get("CHROME_PATH") or os.environ.get("CHROME") or shutil.which("chromium")
    if not chromium:
        sys.exit("This needs Chromium, on PATH or in CHROME_PATH.")

    # Chromium keeps its sandbox, unless the page tests run without one too.
    flags = ["--no-sandbox"] if os.environ.get("STET_NO_BROWSER_SANDBOX") else []
    with tempfile.TemporaryDirectory(ignore_cleanup_errors=True) as profile:
        flags += ["--headless", "--disable-background-networking", f"--user-data-dir={profile}"]
        with subprocess.Popen([chromium, *flags, address], stderr=subprocess.DEVNULL) as browser:
            try:
                return verdicts.get(timeout=120)
            except queue.Empty:
                return "Chromium gave no verdict."
            finally:
                browser.terminate()


server = http.server.ThreadingHTTPServer(("127.0.0.1", 0), Host)
threading.Thread(target=server.serve_forever, daemon=True).start()
verdict = visit(f"http://127.0.0.1:{server.server_port}/visit.html#{FOLDER}")
assert not missing, f"These weren't found: {missing}"
assert verdict == "passed", verdict

# The page runs the setter itself if the worker can't be loaded, so nothing else would show that.
assert any("worker" in path for path in served), f"No worker was loaded: {served}"
