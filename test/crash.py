#!/usr/bin/env python3
"""Kills Chromium, and looks at what the built site has on the next visit. No page test can do that."""
import json
import time
import unittest

from chromium import InChromium, code_of

FIRST_ORDERS = {"bistro": "DRULDRUL", "books": "RDLULURDRURDRDRDL", "locksmith": "DLURDRDBLFU"}

# What the page saved before it kept its saves in :unsent, with one run of the Snail laid by a hint.
OLD_RUN = {"from": {"x": 0, "y": 1, "layer": 0}, "to": {"x": 0, "y": 4, "layer": 0}}
OLD_SAVES = {
    "progress": json.dumps({"orders": {"bistro": {"runs": [OLD_RUN] + [None] * 7, "hints": 1}}}),
    "draft": json.dumps(code_of("10x10 1,1 R3 D2 L2|pink|")),
}


class Tests(InChromium):
    def shows(self, selector, *texts):
        """Waits until the first elements that match have these texts."""
        found = f"[...document.querySelectorAll({selector!r})].map(element => element.textContent)"
        deadline = time.monotonic() + 10
        while self.evaluate(found)[: len(texts)] != list(texts) and time.monotonic() < deadline:
            time.sleep(0.05)
        self.assertEqual(self.evaluate(found)[: len(texts)], list(texts))

    def crash(self):
        time.sleep(2)
        self.kill()
        self.start()

    def test_lit_signs_and_a_drawing_outlast_a_crash(self):
        for order, route in FIRST_ORDERS.items():
            self.visit(f"?order={order}")
            self.press(route)
            self.shows(".finished p", "It's lit!")
        self.visit("?room=studio")
        self.press("*RRRDDLL")
        self.crash()

        self.visit("")
        self.shows(".tally", "3 of 15 lit")
        self.visit("?room=studio")
        self.shows(".message", "The flame is at row 4, column 3. That's 3 runs so far.")

    def test_hints_scores_gifts_titles_and_silence_outlast_a_crash(self):
        gift = "?gift=" + code_of("10x10 2,3 R3 D2 L1|pink|")
        self.visit("?order=bistro")
        self.press("hRULDRUL")
        self.click("Bend it again")
        self.click("Clear it")
        self.press("hhh")
        self.visit(gift)
        self.press("hD")
        self.visit("?room=studio")
        self.press("*RRRDDLL")
        self.click("Switch it on")
        self.click("Green")
        self.evaluate("document.querySelector('input[maxlength]').focus()")
        self.send("Input.insertText", text="Hook")
        self.click("Turn sound off")
        self.crash()

        self.visit("")
        self.shows(".order small", "The Snail, with 1 hint")
        self.visit("?order=bistro")
        self.press("LDRUL")
        self.shows(".finished p", "It's lit!", "8 runs of one glass tube, bent with 3 hints.")
        self.visit(gift)
        self.press("L")
        self.shows(".finished p", "It's lit!", "3 runs of one glass tube, bent with 1 hint.")
        self.visit("?room=studio")
        self.click("Turn sound on")
        self.click("Switch it on")
        link = self.wait_for("document.querySelector('#link')?.value")
        self.assertEqual(link.split("=")[1], code_of("10x10 1,1 R3 D2 L2|green|Hook"))

    def test_marks_and_a_nudge_outlast_a_crash(self):
        gift = "?gift=" + code_of("10x10 0,0 R2 D2 B L2 U2|pink|")
        self.visit("?order=bistro")
        self.press("g")
        self.visit(gift)
        self.press("pD**D**")
        self.crash()

        self.visit(gift)
        self.press("RDBLg")
        self.assertTrue(self.evaluate("board.ariaLabel").endswith('"dark": row 2, column 1; row 3, column 1.'))
        self.assertTrue(self.text(".nudge").startswith("Run 5 has only one place."))
        self.visit("?order=bistro")
        self.press("gRULDRUL")
        self.shows(".finished p", "It's lit!", "8 runs of one glass tube, bent with 1 hint.")

    def test_the_shelf_outlasts_a_crash_and_so_does_a_removal(self):
        self.visit("?room=studio")
        for route in ["*RRRDDLL", "*DR", "*D"]:
            self.press(route)
            self.click("Start over")
        self.click("Remove Untitled")
        self.click("Remove")
        self.crash()

        self.visit("?room=studio")
        self.shows(".shelf small", "2 runs", "3 runs")
        self.shows(".message", "Pick a cell to start from, or press Enter for row 2, column 2.")

    def test_the_largest_half_is_mirrored_and_outlasts_a_crash(self):
        """It fills four columns on both layers, with runs of 1."""
        self.visit("?room=studio")
        self.press("RRU*" + "D".join(["BLFLBLF", "BRFRBRF"] * 5) + "R")
        self.shows(".message", "That's 80 runs, and a note has room for only 48.")
        self.press("m")
        self.crash()

        self.visit("?room=studio")
        self.shows(".message", "That's 159 runs, and a note has room for only 48.")

    def test_old_saves_that_were_not_on_disk_yet_outlast_a_crash_once_they_have_been_seen(self):
        self.visit("")
        self.evaluate(f"Object.assign(localStorage, {json.dumps(OLD_SAVES)})")
        self.visit("")
        self.crash()

        self.visit("")
        self.shows(".order small", "1 of 8 runs laid")
        self.visit("?room=studio")
        self.shows(".message", "The flame is at row 4, column 3. That's 3 runs so far.")

    def test_old_saves_do_not_come_back_over_newer_work_after_a_crash(self):
        self.visit("")
        self.evaluate(f"Object.assign(localStorage, {json.dumps(OLD_SAVES)})")

        # A browser that's closed properly writes everything to disk.
        self.tab = {}
        self.send("Browser.close")
        self.browser.communicate()
        self.start()
        self.visit("?order=bistro")
        self.press("RU")
        self.visit("?room=studio")
        self.press("D")
        self.crash()

        # The newer draft is put back a moment after the page opens. This key comes as early as one can.
        hasty_key = """new MutationObserver((_, observer) => {
            if (!window.board) return
            observer.disconnect()
            board.dispatchEvent(new KeyboardEvent("keydown", { key: "ArrowDown", bubbles: true }))
        }).observe(document, { childList: true, subtree: true })"""
        self.send("Page.enable")
        script = self.send("Page.addScriptToEvaluateOnNewDocument", source=hasty_key)
        self.visit("?room=studio")
        self.send("Page.removeScriptToEvaluateOnNewDocument", **script)
        self.shows(".message", "The flame is at row 6, column 3. That's 4 runs so far.")
        self.crash()

        self.visit("?room=studio")
        self.shows(".message", "The flame is at row 6, column 3. That's 4 runs so far.")
        self.visit("")
        self.shows(".order small", "3 of 8 runs laid")

    def test_the_page_works_in_a_browser_that_refuses_it_the_disk(self):
        self.send("Page.enable")
        refusal = "indexedDB.open = () => { throw new DOMException('Refused', 'SecurityError') }"
        self.send("Page.addScriptToEvaluateOnNewDocument", source=refusal)
        self.visit("?order=bistro")
        self.press("DR")
        self.visit("")
        self.shows(".order small", "2 of 8 runs laid")


unittest.main()
