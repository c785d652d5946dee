#!/usr/bin/env python3
"""Drives the built site through Chromium's DevTools, for input that page tests have no step for."""
import functools
import unittest

from chromium import InChromium, code_of

# The keys that draw "10x10 2,3 R3 D2 L1" in the studio.
HOOK = "RDD*RRRDDL"
DESK_SCROLLS = "(desk => desk.scrollHeight > desk.clientHeight)(document.querySelector('.desk'))"


class Tests(InChromium):
    def draw(self, keys):
        self.visit("?room=studio")
        self.press(keys)

    def compose_past_the_limit(self):
        """A browser ignores `maxlength` until a word that's being composed is finished."""
        self.draw(HOOK)
        self.click("Switch it on")
        self.wait_for("!!document.querySelector('#link')")
        self.evaluate("document.querySelector('input[maxlength]').focus()")
        self.send("Input.insertText", text="x" * 39)
        self.send("Input.imeSetComposition", text="にほん", selectionStart=3, selectionEnd=3)

    def test_a_title_composed_past_the_limit_does_not_cost_the_drawing(self):
        self.compose_past_the_limit()
        self.visit("?room=studio")
        self.assertEqual(self.text(".message"), "The flame is at row 6, column 5. That's 3 runs so far.")

    def test_a_composed_word_is_left_alone_until_it_is_finished_and_then_cut_to_fit(self):
        self.compose_past_the_limit()
        self.assertEqual(self.evaluate("document.activeElement.value"), "x" * 39 + "にほん")
        self.send("Input.insertText", text="日本")
        link = self.evaluate("document.querySelector('#link').value")
        self.assertEqual(link.split("=")[1], code_of(f"10x10 2,3 R3 D2 L1|pink|{'x' * 39}日"))

    def lose_a_release(self, has_moved, row):
        """That happens when a context menu opens while the button is down."""
        mouse = functools.partial(self.send, "Input.dispatchMouseEvent")
        self.draw("LDDDD*RRRRR")
        box = self.evaluate("board.getBoundingClientRect().toJSON()")
        x, y = box["x"] + box["width"] / 2 + 8, box["y"] + box["height"] / 2 + 8
        mouse(type="mousePressed", x=x, y=y, button="left", buttons=1)
        if has_moved:
            mouse(type="mouseMoved", x=x, y=box["bottom"] - 2, button="left", buttons=1)
        drawn = f"The flame is at row {row}, column 6. A sign needs 3 runs or more."
        self.assertEqual(self.text(".message"), drawn)
        mouse(type="mouseMoved", x=x, y=y - box["height"] / 4, buttons=0)
        self.assertEqual(self.text(".message"), drawn)

    def test_a_drag_ends_if_its_release_is_lost(self):
        self.lose_a_release(has_moved=True, row=10)

    def test_a_press_ends_if_its_release_is_lost(self):
        self.lose_a_release(has_moved=False, row=6)

    def test_the_shelf_brings_no_scroll_bar_that_narrows_the_board(self):
        """Page tests have only a phone's scroll bars, which take no room."""
        self.send("Emulation.setDeviceMetricsOverride", width=390, height=760, deviceScaleFactor=1, mobile=False)
        self.draw(HOOK)
        self.click("Start over")
        self.wait_for(f"!!document.querySelector('.shelf li') && {DESK_SCROLLS}")
        self.assertEqual(self.evaluate("board.clientWidth"), 390)

    def test_a_nudge_brings_no_scroll_bar_that_narrows_the_board(self):
        self.send("Emulation.setDeviceMetricsOverride", width=390, height=760, deviceScaleFactor=1, mobile=False)
        self.visit("?order=motel")
        self.click("Nudge")
        self.wait_for(f"!!document.querySelector('.nudge') && {DESK_SCROLLS}")
        self.assertEqual(self.evaluate("[board.clientWidth, board.clientHeight]"), [390, 380])

    def test_a_jump_through_the_history_from_one_link_to_another_changes_the_puzzle(self):
        self.visit("?gift=" + code_of("10x10 0,0 R1 D1 R1|pink|"))
        self.evaluate(f"history.pushState(null, '', '?gift={code_of('10x10 0,0 R5 D4 L3|pink|')}')")
        self.evaluate("history.pushState(null, '', '?'); history.back()")
        self.wait_for("document.querySelector('.note ol')?.textContent == 'A543Z'")


unittest.main()
