"""Plays the built site in Chromium, for what a page test can't do. It needs only Python's library."""
import functools
import http.server
import json
import os
import pathlib
import shutil
import subprocess
import tempfile
import threading
import time
import unittest

HERE = pathlib.Path(__file__).parent

# Each key's `key`, `code`, virtual key code and text.
KEYS = {
    "space": (" ", "Space", 32, " "),
    "enter": ("Enter", "Enter", 13, "\r"),
    "tab": ("Tab", "Tab", 9, ""),
    "up": ("ArrowUp", "ArrowUp", 38, ""),
    "down": ("ArrowDown", "ArrowDown", 40, ""),
}


class QuietFiles(http.server.SimpleHTTPRequestHandler):
    def log_message(self, *_):
        pass


def find_chromium():
    for name in [os.environ.get("CHROME_PATH"), "chromium", "chromium-browser", "google-chrome"]:
        if name and shutil.which(name):
            return shutil.which(name)

    raise RuntimeError("these tests need Chromium on the PATH")


class Browser:
    """A Chromium of its own, which is driven through a pipe and ends when that closes."""

    def __init__(self):
        self.profile = tempfile.TemporaryDirectory(ignore_cleanup_errors=True)
        flags = ["--headless", "--remote-debugging-pipe", f"--user-data-dir={self.profile.name}"]
        if os.environ.get("STET_NO_BROWSER_SANDBOX"):
            flags.append("--no-sandbox")

        # Chromium reads its commands from descriptor 3, and answers on 4.
        self.process = subprocess.Popen(
            ["sh", "-c", 'exec "$@" 3<&0 4>&1 </dev/null >/dev/null', "sh", find_chromium(), *flags],
            stdin=subprocess.PIPE,
            stdout=subprocess.PIPE,
            stderr=subprocess.DEVNULL,
        )
        self.unread = b""
        self.last_id = 0

    def call(self, method, session=None, **params):
        self.last_id += 1
        command = {"id": self.last_id, "method": method, "params": params}
        if session:
            command["sessionId"] = session

        self.process.stdin.write(json.dumps(command).encode() + b"\0")
        self.process.stdin.flush()
        while (message := self.receive()).get("id") != self.last_id:
            pass

        if "error" in message:
            raise RuntimeError(f"{method}: {message['error']}")

        return message["result"]

    def receive(self):
        while b"\0" not in self.unread:
            more = self.process.stdout.read1()
            if not more:
                raise RuntimeError("Chromium has stopped")

            self.unread += more

        message, self.unread = self.unread.split(b"\0", 1)
        return json.loads(message)

    def close(self):
        self.process.stdin.close()
        try:
            self.process.wait(20)
        except subprocess.TimeoutExpired:
            self.process.kill()
            self.process.wait()

        self.process.stdout.close()
        self.profile.cleanup()


class Tab:
    """The page in a window of its own. Its clock moves only in `wait`, so every run is the same."""

    def __init__(self, browser, address, scripts):
        self.browser = browser
        self.target = browser.call("Target.createTarget", url="about:blank", newWindow=True)["targetId"]
        self.session = browser.call("Target.attachToTarget", targetId=self.target, flatten=True)["sessionId"]
        self.resize(500, 640)
        self.call("Emulation.setFocusEmulationEnabled", enabled=True)
        self.call("Page.enable")
        for script in ["clock.js", *scripts]:
            self.call("Page.addScriptToEvaluateOnNewDocument", source=(HERE / script).read_text())

        self.call("Page.navigate", url=address)
        self.wait_for_page()

    def call(self, method, **params):
        return self.browser.call(method, self.session, **params)

    def close(self):
        self.browser.call("Target.closeTarget", targetId=self.target)

    def run(self, code):
        answer = self.call("Runtime.evaluate", expression=code, awaitPromise=True, returnByValue=True)
        if "exceptionDetails" in answer:
            raise RuntimeError(f"{code}: {answer['result'].get('description')}")

        return answer["result"].get("value")

    def wait_for_page(self):
        """This is the one wait that's in real time."""
        deadline = time.monotonic() + 60
        while not self.texts(".actions button"):
            assert time.monotonic() < deadline, "the page never loaded"
            time.sleep(0.05)

    def resize(self, width, height):
        self.call("Emulation.setDeviceMetricsOverride", width=width, height=height, deviceScaleFactor=1, mobile=False)

    def wait(self, seconds):
        self.run(f"testClock.wait({round(seconds * 1000)})")

    def texts(self, selector):
        return self.run(f"[...document.querySelectorAll({json.dumps(selector)})].map(it => it.textContent)")

    def box(self, label):
        return self.run(f"""[...document.querySelectorAll("button, input")]
          .find(it => (it.ariaLabel ?? it.textContent) === {json.dumps(label)})
          .getBoundingClientRect().toJSON()""")

    def middle(self, label):
        box = self.box(label)
        return box["x"] + box["width"] / 2, box["y"] + box["height"] / 2

    def click(self, label):
        x, y = self.middle(label)
        for kind in ["mousePressed", "mouseReleased"]:
            self.call("Input.dispatchMouseEvent", type=kind, x=x, y=y, button="left", clickCount=1)

        self.wait(0)

    def tap(self, label):
        self.finger_down(*self.middle(label))
        self.finger_up()
        self.wait(0)

    def finger_down(self, x, y, radius=1):
        self.send_touch("touchStart", [{"x": x, "y": y, "radiusX": radius, "radiusY": radius}])

    def finger_move(self, x, y):
        self.send_touch("touchMove", [{"x": x, "y": y}])

    def finger_up(self):
        self.send_touch("touchEnd", [])

    def send_touch(self, kind, fingers):
        self.call("Input.dispatchTouchEvent", type=kind, touchPoints=fingers)

    def press(self, name):
        self.key_down(name)
        self.key_up(name)

    def key_down(self, name):
        self.send_key("keyDown", name)

    def key_up(self, name):
        self.send_key("keyUp", name)

    def send_key(self, kind, name):
        key, code, number, text = KEYS[name]
        self.call("Input.dispatchKeyEvent", type=kind, key=key, code=code, windowsVirtualKeyCode=number, text=text)
        self.wait(0)


class SiteTest(unittest.TestCase):
    """Serves the folder that `stet test --scripts` names in SITE, on the loopback address."""

    def setUp(self):
        files = functools.partial(QuietFiles, directory=os.environ["SITE"])
        self.server = http.server.ThreadingHTTPServer(("127.0.0.1", 0), files)
        threading.Thread(target=self.server.serve_forever, daemon=True).start()
        self.addCleanup(self.server.server_close)
        self.addCleanup(self.server.shutdown)
        self.browser = Browser()
        self.addCleanup(self.browser.close)

    def open_tab(self, path="/", scripts=()):
        return Tab(self.browser, f"http://127.0.0.1:{self.server.server_port}{path}", scripts)
