#!/usr/bin/env python3
"""Tries the drags that a page test has no step for: by other buttons, and after a long touch."""
import functools
import http.server
import json
import os
import shutil
import signal
import subprocess
import tempfile
import threading
import time
import unittest

NAMES = [os.getenv("CHROME"), os.getenv("CHROME_PATH"), "chromium", "google-chrome"]
CHROMIUM = next(name for name in NAMES if name and shutil.which(name))

# On the opening plan, this is 20,025 m wide, and in the middle of the park.
SHEET_5 = "document.querySelectorAll('.frame')[4]"


class Tab:
    """A tab in a new Chromium, which is worked through the DevTools protocol."""

    def __init__(self, profile):
        flags = ["--headless", "--remote-debugging-pipe", f"--user-data-dir={profile}"]
        flags += ["--window-size=1280,900", "--disable-background-networking"]
        if os.geteuid() == 0:
            flags.append("--no-sandbox")  # Chromium has none for root.

        # Chromium reads its commands from descriptor 3, and answers on 4.
        self.chromium = subprocess.Popen(
            ["sh", "-c", 'exec "$@" 3<&0 4>&1 >/dev/null 2>&1', "sh", CHROMIUM, *flags],
            stdin=subprocess.PIPE,
            stdout=subprocess.PIPE,
        )
        self.envelope = {"id": 0}
        target = self.call("Target.createTarget", url="about:blank")
        self.envelope |= self.call("Target.attachToTarget", **target, flatten=True)

    def close(self):
        self.chromium.communicate()  # It quits when its pipe is closed.

    def call(self, method, **params):
        self.envelope["id"] += 1
        command = json.dumps({**self.envelope, "method": method, "params": params})
        self.chromium.stdin.write(command.encode() + b"\0")
        self.chromium.stdin.flush()
        while (reply := self.read()).get("id") != self.envelope["id"]:
            pass
        assert "result" in reply, reply
        return reply["result"]

    def read(self):
        message = bytearray()
        while (byte := self.chromium.stdout.read(1)) != b"\0":
            assert byte, "Chromium has quit"
            message += byte
        return json.loads(message)

    def evaluate(self, code):
        reply = self.call("Runtime.evaluate", expression=code, returnByValue=True, awaitPromise=True)
        assert "exceptionDetails" not in reply, reply
        return reply["result"].get("value")

    def frames(self):
        """Each sheet's north-west corner in metres, once the page has been redrawn."""
        self.evaluate("new Promise(done => requestAnimationFrame(() => requestAnimationFrame(done)))")
        return self.evaluate(
            "[...document.querySelectorAll('.frame')].map(it => [it.x.baseVal.value, it.y.baseVal.value])"
        )


class Drags(unittest.TestCase):
    def setUp(self):
        profile = tempfile.TemporaryDirectory(ignore_cleanup_errors=True)
        self.addCleanup(profile.cleanup)
        self.tab = Tab(profile.name)
        self.addCleanup(self.tab.close)
        self.tab.call("Page.navigate", url=f"http://127.0.0.1:{server.server_port}/")
        while not self.tab.frames():
            time.sleep(0.1)
        self.before = self.tab.frames()
        self.box = self.tab.evaluate(f"{SHEET_5}.getBoundingClientRect().toJSON()")
        self.start = {"x": self.box["x"] + 30, "y": self.box["y"] + 30}
        self.end = {**self.start, "x": self.start["x"] + 60}

    def drag_mouse(self, button):
        for kind, at in ("mousePressed", self.start), ("mouseMoved", self.end):
            self.tab.call("Input.dispatchMouseEvent", type=kind, button=button, **at)

    def expect_grid_followed(self):
        east = round(60 * 20_025 / self.box["width"], -2)  # The grid moves by whole 100s of metres.
        left, top = self.before[4]
        self.assertIn([left + east, top], self.tab.frames())

    def test_the_main_button_drags_the_grid(self):
        self.drag_mouse("left")
        self.expect_grid_followed()

    def test_the_middle_button_moves_no_sheet(self):
        self.drag_mouse("middle")
        self.assertEqual(self.tab.frames(), self.before)

    def test_the_right_button_moves_no_sheet(self):
        # The menu's event would call off a drag here, but on Windows it waits for the release.
        self.tab.evaluate(
            "addEventListener('contextmenu', it => { it.stopPropagation(); it.preventDefault() }, true)"
        )
        self.drag_mouse("right")
        self.assertEqual(self.tab.frames(), self.before)

    def test_a_finger_that_rests_before_it_drags_keeps_its_hold(self):
        self.tab.call("Input.dispatchTouchEvent", type="touchStart", touchPoints=[self.start])

        # A phone's browser sends this for a long touch.
        self.tab.evaluate(
            f"{SHEET_5}.dispatchEvent("
            "new PointerEvent('contextmenu', {pointerType: 'touch', bubbles: true}))"
        )
        self.tab.call("Input.dispatchTouchEvent", type="touchMove", touchPoints=[self.end])
        self.expect_grid_followed()


signal.alarm(300)  # A page that never answers ends the script.
files = functools.partial(http.server.SimpleHTTPRequestHandler, directory=os.environ["SITE"])
server = http.server.ThreadingHTTPServer(("127.0.0.1", 0), files)
threading.Thread(target=server.serve_forever, daemon=True).start()
unittest.main()
