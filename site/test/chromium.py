"""What the scripts share: the built site, open in a tab of Chromium."""
import functools
import http.server
import json
import os
import shutil
import signal
import subprocess
import tempfile
import threading
import time

NAMES = [os.getenv("CHROME"), os.getenv("CHROME_PATH"), "chromium", "google-chrome"]
CHROMIUM = next(name for name in NAMES if name and shutil.which(name))

signal.alarm(300)  # A page that never answers ends the script.
files = functools.partial(http.server.SimpleHTTPRequestHandler, directory=os.environ["SITE"])
server = http.server.ThreadingHTTPServer(("127.0.0.1", 0), files)
threading.Thread(target=server.serve_forever, daemon=True).start()


class Tab:
    """A tab in a new Chromium, which is worked through the DevTools protocol."""

    def __init__(self, profile):
        flags = ["--headless", "--remote-debugging-pipe", f"--user-data-dir={profile}"]
        flags += ["--window-size=1280,900", "--disable-background-networking"]
        if os.geteuid() == 0:
            flags.append("--no-sandbox")  # Chromium has none for root.

        # Chromium reads its commands from descriptor 3, and answers on 4.
        self.chromium = subprocess.Popen(
            ["sh", "-c", 'exec "$@" 3<&0 4>&1 >/dev/null 2>&1', "sh", CHROMIUM, *flags],
            stdin=subprocess.PIPE,
            stdout=subprocess.PIPE,
        )
        self.envelope = {"id": 0}
        target = self.call("Target.createTarget", url="about:blank")
        self.envelope |= self.call("Target.attachToTarget", **target, flatten=True)

    def close(self):
        self.chromium.communicate()  # It quits when its pipe is closed.

    def call(self, method, **params):
        self.envelope["id"] += 1
        command = json.dumps({**self.envelope, "method": method, "params": params})
        self.chromium.stdin.write(command.encode() + b"\0")
        self.chromium.stdin.flush()
        while (reply := self.read()).get("id") != self.envelope["id"]:
            pass
        assert "result" in reply, reply
        return reply["result"]

    def read(self):
        message = bytearray()
        while (byte := self.chromium.stdout.read(1)) != b"\0":
            assert byte, "Chromium has quit"
            message += byte
        return json.loads(message)

    def evaluate(self, code):
        reply = self.call("Runtime.evaluate", expression=code, returnByValue=True, awaitPromise=True)
        assert "exceptionDetails" not in reply, reply
        return reply["result"].get("value")

    def frames(self):
        """Each sheet's north-west corner in metres, once the page has been redrawn."""
        self.evaluate("new Promise(done => requestAnimationFrame(() => requestAnimationFrame(done)))")
        return self.evaluate(
            "[...document.querySelectorAll('.frame')].map(it => [it.x.baseVal.value, it.y.baseVal.value])"
        )


def open_tab(test):
    """The opening plan, in a tab that's closed when the test ends."""
    profile = tempfile.TemporaryDirectory(ignore_cleanup_errors=True)
    test.addCleanup(profile.cleanup)
    tab = Tab(profile.name)
    test.addCleanup(tab.close)
    tab.call("Page.navigate", url=f"http://127.0.0.1:{server.server_port}/")
    while not tab.frames():
        time.sleep(0.1)
    return tab
