#!/usr/bin/env python3
"""Serves the built site from a subfolder, and has subfolder/visit.html walk through it in Chromium.

Page tests always run at the top of a site, so they can't see a file or a link that assumes that.
"""
import queue
import subprocess
import tempfile

import chromium

FOLDER = "/games/neon/"
served, missing, verdicts = [], [], queue.Queue()


class Host(chromium.Host):
    def translate_path(self, path):
        if path == "/visit.html":
            return "test/subfolder/visit.html"
        if not path.startswith(FOLDER):
            return ""
        return super().translate_path(path.removeprefix(FOLDER))

    def do_POST(self):
        verdicts.put(self.rfile.read(int(self.headers["Content-Length"])).decode())
        self.send_response(204)
        self.end_headers()

    def log_request(self, code="-", size="-"):
        (served if code < 400 else missing).append(self.path)


def visit(address):
    with tempfile.TemporaryDirectory(ignore_cleanup_errors=True) as profile:
        with subprocess.Popen([*chromium.command(profile), address], stderr=subprocess.DEVNULL) as browser:
            try:
                return verdicts.get(timeout=120)
            except queue.Empty:
                return "Chromium gave no verdict."
            finally:
                browser.terminate()


verdict = visit(f"{chromium.serve(Host)}/visit.html#{FOLDER}")
assert not missing, f"These weren't found: {missing}"
assert verdict == "passed", verdict

# The page runs the setter itself if the worker can't be loaded, so nothing else would show that.
assert any("worker" in path for path in served), f"No worker was loaded: {served}"
