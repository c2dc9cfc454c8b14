"""Opens the built site in Chromium, for what a page test can't see, such as colors."""
import contextlib
import functools
import http.server
import json
import os
import pathlib
import shutil
import subprocess
import sys
import tempfile
import threading
import time

INK = pathlib.Path(__file__).with_name("ink.js").read_text()


class Tab:
    def __init__(self, process, origin):
        self.process, self.origin = process, origin
        self.calls, self.unread, self.session = 0, b"", {}
        target = self.call("Target.createTarget", url="about:blank")
        self.session = self.call("Target.attachToTarget", flatten=True, **target)
        for domain in ["Page", "DOM", "CSS"]:
            self.call(f"{domain}.enable")
        self.call("Page.addScriptToEvaluateOnNewDocument", source=INK)

    def call(self, method, **params):
        """Makes one call of the DevTools protocol, whose messages each end in a zero byte."""
        self.calls += 1
        request = {"id": self.calls, "method": method, "params": params, **self.session}
        self.process.stdin.write(json.dumps(request).encode() + b"\0")
        self.process.stdin.flush()
        while True:
            while b"\0" not in self.unread:
                self.unread += self.process.stdout.read1() or sys.exit("Chromium has stopped")
            message, self.unread = self.unread.split(b"\0", 1)
            reply = json.loads(message)
            if reply.get("id") == self.calls:
                assert "error" not in reply, reply
                return reply["result"]

    def run(self, code):
        reply = self.call("Runtime.evaluate", expression=code, awaitPromise=True, returnByValue=True)
        assert "exceptionDetails" not in reply, reply
        return reply["result"].get("value")

    def wait_for(self, condition):
        deadline = time.monotonic() + 30
        while not self.run(f"Boolean({condition})"):
            assert time.monotonic() < deadline, f"never true: {condition}"
            time.sleep(0.02)

    def start_game(self, scheme, width, height, address="/"):
        """Opens a tray with nothing saved. At two pixels to one, thin letters show their color."""
        self.call("Page.navigate", url="about:blank")
        self.wait_for("location.href == 'about:blank'")
        self.call("Storage.clearDataForOrigin", origin=self.origin, storageTypes="all")
        media = {"prefers-color-scheme": scheme, "prefers-reduced-motion": "reduce"}
        self.call("Emulation.setEmulatedMedia", features=[{"name": n, "value": v} for n, v in media.items()])
        self.call("Emulation.setDeviceMetricsOverride", width=width, height=height, deviceScaleFactor=2, mobile=False)
        self.call("Page.navigate", url=self.origin + address)
        self.wait_for("document.querySelector('#board')")
        self.root = self.call("DOM.getDocument")["root"]["nodeId"]

    def press(self, label):
        self.run(f"press({json.dumps(label)})")

    def click_slab(self, x, y):
        point = self.run(f"new DOMPoint({x}, {y}).matrixTransform(board.getScreenCTM()).toJSON()")
        for kind in ["mousePressed", "mouseReleased"]:
            self.call("Input.dispatchMouseEvent", type=kind, x=point["x"], y=point["y"], button="left", clickCount=1)

    def has(self, selector):
        return self.run(f"document.querySelector({json.dumps(selector)}) != null")

    def set_hovered(self, is_hovered):
        """Styles every button as if the pointer were on it, or stops doing so."""
        for node in self.call("DOM.querySelectorAll", nodeId=self.root, selector="button, a, summary")["nodeIds"]:
            self.call("CSS.forcePseudoState", nodeId=node, forcedPseudoClasses=["hover"] if is_hovered else [])

    def read_buttons(self):
        """The colors of each button that can be pressed, as ink.js reads them off the screen."""
        readings = []
        self.run("unread = pressable()")
        while self.run("showNextUnread()"):
            picture = self.call("Page.captureScreenshot", optimizeForSpeed=True)["data"]
            readings += self.run(f"readThoseInView('{picture}')")
        return readings


class QuietFiles(http.server.SimpleHTTPRequestHandler):
    def log_message(self, *_):
        pass


@contextlib.contextmanager
def open_tab():
    names = [os.environ.get("CHROME"), os.environ.get("CHROME_PATH"), "chromium", "chromium-browser", "google-chrome"]
    program = next((name for name in names if name and shutil.which(name)), None) or sys.exit("Chromium wasn't found")
    files = functools.partial(QuietFiles, directory=os.environ["SITE"])
    with http.server.ThreadingHTTPServer(("127.0.0.1", 0), files) as server, \
            tempfile.TemporaryDirectory(ignore_cleanup_errors=True) as profile:
        threading.Thread(target=server.serve_forever, daemon=True).start()
        flags = ["--headless", "--remote-debugging-pipe", "--disable-lcd-text", "--disable-background-networking"]
        if os.geteuid() == 0:
            flags.append("--no-sandbox")  # Chromium won't start as root without this.

        # Chromium reads calls from descriptor 3, answers on 4, and quits when they close.
        command = ["sh", "-c", 'exec "$@" 3<&0 4>&1 >/dev/null 2>&1', "sh", program, f"--user-data-dir={profile}", *flags]
        with subprocess.Popen(command, stdin=subprocess.PIPE, stdout=subprocess.PIPE) as process:
            yield Tab(process, f"http://127.0.0.1:{server.server_port}")
        server.shutdown()
