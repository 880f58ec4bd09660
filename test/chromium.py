"""Opens the built site in Chromium, with the settings that test_tabs doesn't have."""
import collections
import contextlib
import functools
import http.server
import json
import os
import select
import subprocess
import tempfile
import threading
import time


class Box(collections.namedtuple("Box", "left top right bottom")):
    @property
    def middle(self):
        return (self.left + self.right) / 2, (self.top + self.bottom) / 2

    def overlaps(self, other):
        across = min(self.right, other.right) - max(self.left, other.left)
        down = min(self.bottom, other.bottom) - max(self.top, other.top)
        return across > 0.1 and down > 0.1  # Boxes that only touch may differ by rounding.


def labeled(label):
    return f"[aria-label='{label}']"


def cell(row, column):
    return labeled(f"Row {row}, column {column}")


def after_column(column):
    return labeled(f"Crease between columns {column} and {column + 1}")


def after_row(row):
    return labeled(f"Crease between rows {row} and {row + 1}")


class Tab:
    def __init__(self, process, address):
        self.process, self.address = process, address
        self.context, self.session, self.sent, self.unread = None, {}, 0, b""

    def post(self, method, **params):
        """Sends a command, and doesn't wait for its answer."""
        self.sent += 1
        request = {"id": self.sent, "method": method, "params": params, **self.session}
        self.process.stdin.write(json.dumps(request).encode() + b"\0")
        self.process.stdin.flush()

    def send(self, method, **params):
        self.post(method, **params)
        while True:
            while b"\0" not in self.unread:
                assert select.select([self.process.stdout], [], [], 60)[0], f"no answer to {method}"
                more = os.read(self.process.stdout.fileno(), 1 << 16)
                assert more, "Chromium has gone"
                self.unread += more
            message, self.unread = self.unread.split(b"\0", 1)
            reply = json.loads(message)
            if reply.get("id") == self.sent:
                assert "error" not in reply, reply
                return reply["result"]

    def run(self, script):
        reply = self.send("Runtime.evaluate", expression=script, awaitPromise=True, returnByValue=True)
        assert "exceptionDetails" not in reply, reply
        return reply["result"].get("value")

    def each(self, selector, script):
        """What `script` makes of each match, which it knows as `it`."""
        return self.run(f"[...document.querySelectorAll({json.dumps(selector)})].map(it => {script})")

    def boxes(self, selector):
        found = self.each(selector, "it.getBoundingClientRect().toJSON()")
        return [Box(*(box[side] for side in Box._fields)) for box in found]

    def settle(self):
        """Lets the page draw, and skips to the end of each animation that has one."""
        self.run("""new Promise(requestAnimationFrame).then(() => {
          for (const it of document.getAnimations())
            if (it.effect.getComputedTiming().endTime < Infinity) it.finish()
        })""")

    def set_screen(self, width, height, font=16, is_touch=False):
        self.is_touch = is_touch
        self.send("Emulation.setDeviceMetricsOverride",
                  width=width, height=height, deviceScaleFactor=1, mobile=is_touch)
        self.send("Emulation.setTouchEmulationEnabled", enabled=is_touch)
        self.send("Page.setFontSizes", fontSizes={"standard": font})

    def add_touch_screen(self):
        """Makes it a laptop that can be touched, where `press` taps."""
        self.is_touch = True
        self.send("Emulation.setTouchEmulationEnabled", enabled=True)

    def open(self, slug, width=1280, height=800, font=16, is_touch=False):
        """Opens a puzzle in a new window, with nothing saved."""
        self.session = {}
        if self.context:
            self.send("Target.disposeBrowserContext", **self.context)
        self.context = self.send("Target.createBrowserContext")
        target = self.send("Target.createTarget", url="about:blank", **self.context)
        self.session = self.send("Target.attachToTarget", flatten=True, **target)
        self.set_screen(width, height, font, is_touch)
        self.send("Page.navigate", url=f"{self.address}/?banner={slug}")
        deadline = time.monotonic() + 60
        while not self.boxes(".cell"):
            assert time.monotonic() < deadline, "the page stayed empty"
            time.sleep(0.02)
        self.settle()

    def press(self, selector):
        """Taps or clicks the middle of the one match."""
        self.each(selector, "it.scrollIntoView({block: 'center', behavior: 'instant'})")
        self.settle()
        if not self.is_touch:
            return self.use_mouse([selector])
        [box] = self.boxes(selector)
        x, y = box.middle
        self.send("Input.dispatchTouchEvent", type="touchStart", touchPoints=[{"x": x, "y": y}])
        self.send("Input.dispatchTouchEvent", type="touchEnd", touchPoints=[])
        self.settle()

    def use_mouse(self, selectors, button="left", modifiers=0):
        """Presses a button on the middle of the first, drags through the others, and lets go."""
        steps = [("mousePressed", selectors[0])]
        steps += [("mouseMoved", selector) for selector in selectors[1:]]
        for kind, selector in steps + [("mouseReleased", selectors[-1])]:
            [box] = self.boxes(selector)
            x, y = box.middle
            self.send("Input.dispatchMouseEvent",
                      type=kind, x=x, y=y, button=button, modifiers=modifiers, clickCount=1)
        self.settle()


class QuietHandler(http.server.SimpleHTTPRequestHandler):
    def log_message(self, *_):
        pass


@contextlib.contextmanager
def open_tab():
    handler = functools.partial(QuietHandler, directory=os.environ["SITE"])
    server = http.server.ThreadingHTTPServer(("127.0.0.1", 0), handler)
    threading.Thread(target=server.serve_forever, daemon=True).start()
    with tempfile.TemporaryDirectory(ignore_cleanup_errors=True) as profile:
        flags = ["--headless", "--remote-debugging-pipe", f"--user-data-dir={profile}",
                 "--disable-background-networking"]
        if os.getuid() == 0:
            flags.append("--no-sandbox")  # Root can't have one.

        # Chromium takes its commands on descriptor 3, and answers on 4.
        process = subprocess.Popen(["sh", "-c", 'exec chromium "$@" 3<&0 4>&1 >/dev/null', "sh", *flags],
                                   stdin=subprocess.PIPE, stdout=subprocess.PIPE, stderr=subprocess.DEVNULL)
        try:
            yield Tab(process, f"http://127.0.0.1:{server.server_port}")
        finally:
            process.terminate()
            process.wait()
