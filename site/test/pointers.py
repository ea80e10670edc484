#!/usr/bin/env python3
"""Tries the drags that a page test has no step for: by other buttons, and after a long touch."""
import unittest

from chromium import open_tab

# On the opening plan, this is 20,025 m wide, and in the middle of the park.
SHEET_5 = "document.querySelectorAll('.frame')[4]"


class Drags(unittest.TestCase):
    def setUp(self):
        self.tab = open_tab(self)
        self.before = self.tab.frames()
        self.box = self.tab.evaluate(f"{SHEET_5}.getBoundingClientRect().toJSON()")
        self.start = {"x": self.box["x"] + 30, "y": self.box["y"] + 30}
        self.end = {**self.start, "x": self.start["x"] + 60}

    def drag_mouse(self, button):
        for kind, at in ("mousePressed", self.start), ("mouseMoved", self.end):
            self.tab.call("Input.dispatchMouseEvent", type=kind, button=button, **at)

    def expect_grid_followed(self):
        east = round(60 * 20_025 / self.box["width"], -2)  # The grid moves by whole 100s of metres.
        left, top = self.before[4]
        self.assertIn([left + east, top], self.tab.frames())

    def test_the_main_button_drags_the_grid(self):
        self.drag_mouse("left")
        self.expect_grid_followed()

    def test_the_middle_button_moves_no_sheet(self):
        self.drag_mouse("middle")
        self.assertEqual(self.tab.frames(), self.before)

    def test_the_right_button_moves_no_sheet(self):
        # The menu's event would call off a drag here, but on Windows it waits for the release.
        self.tab.evaluate(
            "addEventListener('contextmenu', it => { it.stopPropagation(); it.preventDefault() }, true)"
        )
        self.drag_mouse("right")
        self.assertEqual(self.tab.frames(), self.before)

    def test_a_finger_that_rests_before_it_drags_keeps_its_hold(self):
        self.tab.call("Input.dispatchTouchEvent", type="touchStart", touchPoints=[self.start])

        # A phone's browser sends this for a long touch.
        self.tab.evaluate(
            f"{SHEET_5}.dispatchEvent("
            "new PointerEvent('contextmenu', {pointerType: 'touch', bubbles: true}))"
        )
        self.tab.call("Input.dispatchTouchEvent", type="touchMove", touchPoints=[self.end])
        self.expect_grid_followed()


unittest.main()
