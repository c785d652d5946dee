#!/usr/bin/env python3
"""Kills Chromium, and looks at what the built site has on the next visit. No page test can do that."""
import time
import unittest

from chromium import InChromium

KEYS = {"L": "ArrowLeft", "R": "ArrowRight", "U": "ArrowUp", "D": "ArrowDown", "B": "d", "F": "d", "*": "Enter"}
FIRST_ORDERS = {"bistro": "DRULDRUL", "books": "RDLULURDRURDRDRDL", "locksmith": "DLURDRDBLFU"}


class Tests(InChromium):
    def press(self, letters):
        """Presses the key for each letter of a route, with * for Enter. A small letter is its own key."""
        self.wait_for("document.activeElement.id == 'board'")
        for letter in letters:
            for kind in ["keyDown", "keyUp"]:
                self.send("Input.dispatchKeyEvent", type=kind, key=KEYS.get(letter, letter))

    def shows(self, selector, *texts):
        """Waits until the first elements that match have these texts."""
        found = f"[...document.querySelectorAll({selector!r})].map(element => element.textContent)"
        deadline = time.monotonic() + 10
        while self.evaluate(found)[: len(texts)] != list(texts) and time.monotonic() < deadline:
            time.sleep(0.05)
        self.assertEqual(self.evaluate(found)[: len(texts)], list(texts))

    def crash(self):
        time.sleep(2)
        self.kill()
        self.start()

    def test_lit_signs_and_a_drawing_outlast_a_crash(self):
        for order, route in FIRST_ORDERS.items():
            self.visit(f"?order={order}")
            self.press(route)
            self.shows(".finished p", "It's lit!")
        self.visit("?room=studio")
        self.press("*RRRDDLL")
        self.crash()

        self.visit("")
        self.shows(".tally", "3 of 15 lit")
        self.visit("?room=studio")
        self.shows(".message", "The flame is at row 4, column 3. That's 3 runs so far.")


unittest.main()
