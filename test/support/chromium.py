"""Opens the built site in Chromium, for what a page test's browser can't do."""
import functools
import http.server
import json
import os
import shutil
import subprocess
import sys
import tempfile
import threading
import time
from contextlib import contextmanager
from dataclasses import dataclass

BUTTON_BITS = {"left": 1, "right": 2, "middle": 4}

# The buttons that lead from a fresh batch to each phase, and those that the card then offers.
PHASES = {
    "ready": ([], ["Start sorting", "Watch a perfect run"]),
    "sorting": (["Start sorting"], ["Pause", "Start over"]),
    "paused": (["Start sorting", "Pause"], ["Carry on", "Start over"]),
    "demo": (["Watch a perfect run"], ["Pause", "My turn"]),
}


@dataclass
class Button:
    """The button that has this label."""

    label: str


def element(target):
    """A script that finds a target, which is a Button or a selector."""
    if isinstance(target, Button):
        is_it = f"one => (one.ariaLabel ?? one.textContent) == {target.label!r}"
        return f"[...document.querySelectorAll('button')].find({is_it})"
    return f"document.querySelector({target!r})"


class Tab:
    """One tab, driven by the DevTools protocol over the browser's pipes."""

    def __init__(self, browser):
        self.browser, self.last_id, self.unread, self.session = browser, 0, b"", {}
        self.pointer, self.buttons_down, self.fingers = (0, 0), set(), {}
        target = self.call("Target.createTarget", url="about:blank")["targetId"]
        self.session = self.call("Target.attachToTarget", targetId=target, flatten=True)
        self.resize(1280, 800)

    def resize(self, width, height, is_phone=False):
        self.call("Emulation.setTouchEmulationEnabled", enabled=is_phone, maxTouchPoints=5)
        self.call(
            "Emulation.setDeviceMetricsOverride",
            width=width, height=height, deviceScaleFactor=1, mobile=is_phone,
        )

    def call(self, method, **params):
        self.last_id += 1
        request = {"id": self.last_id, "method": method, "params": params, **self.session}
        self.browser.stdin.write(json.dumps(request).encode() + b"\0")
        self.browser.stdin.flush()
        while (reply := self.read()).get("id") != self.last_id:
            pass
        assert "error" not in reply, reply
        return reply["result"]

    def read(self):
        while b"\0" not in self.unread:
            more = self.browser.stdout.read1()
            assert more, "Chromium has quit"
            self.unread += more
        message, self.unread = self.unread.split(b"\0", 1)
        return json.loads(message)

    def run(self, script):
        reply = self.call(
            "Runtime.evaluate", expression=script, returnByValue=True, awaitPromise=True
        )
        assert "exceptionDetails" not in reply, reply
        return reply["result"].get("value")

    def wait_until(self, condition):
        deadline = time.monotonic() + 120
        while not self.run(f"Boolean({condition})"):
            assert time.monotonic() < deadline, f"never came true: {condition}"
            time.sleep(0.05)

    def let_it_draw(self):
        self.run("new Promise(done => requestAnimationFrame(() => requestAnimationFrame(done)))")

    def is_pressed(self, label):
        return self.run(f"{element(Button(label))}.ariaPressed") == "true"

    def is_held(self):
        return self.is_pressed("Lever")

    def text(self, selector):
        return self.run(f"{element(selector)}?.textContent")

    def offered(self):
        """The labels of the card's main button and its other one."""
        return self.run("[...document.querySelectorAll('.buttons button')].map(b => b.textContent)")

    def box(self, target):
        return self.run(f"{element(target)}.getBoundingClientRect().toJSON()")

    def middle(self, target):
        box = self.box(target)
        return (box["x"] + box["width"] / 2, box["y"] + box["height"] / 2)

    def go_to(self, phase, by_touch=False):
        """Goes to this phase of a fresh Elopement, with both settings on. Touches take longer."""
        labels, offered = PHASES[phase]
        self.move_key("Escape", True)
        settings_off = [label for label in ["Hints", "Sound"] if not self.is_pressed(label)]
        for button in map(Button, [*settings_off, "The Elopement", *labels]):
            if by_touch:
                self.tap(button)
            else:
                self.run(f"{element(button)}.click()")
        assert self.offered() == offered, phase

    def hover(self, target):
        """This target may also be a point in the window."""
        self.pointer = target if isinstance(target, tuple) else self.middle(target)
        self.send_mouse("mouseMoved", min(self.buttons_down, default="none"))

    def click(self, target):
        self.hover(target)
        self.toggle("left")
        self.toggle("left")

    def toggle(self, button):
        """Presses a mouse button that's up, or releases one that's down."""
        self.buttons_down ^= {button}
        self.send_mouse("mousePressed" if button in self.buttons_down else "mouseReleased", button)

    def send_mouse(self, kind, button):
        x, y = self.pointer
        buttons = sum(BUTTON_BITS[down] for down in self.buttons_down)
        self.send(
            "Input.dispatchMouseEvent",
            type=kind, x=x, y=y, button=button, buttons=buttons, clickCount=1,
        )

    def finger_down(self, point, finger=1, radius=1):
        x, y = point
        self.fingers[finger] = {"id": finger, "x": x, "y": y, "radiusX": radius, "radiusY": radius}
        self.send_touch("touchStart", self.fingers.values())

    def finger_move(self, point, finger=1):
        self.fingers[finger].update(x=point[0], y=point[1])
        self.send_touch("touchMove", self.fingers.values())

    def finger_up(self, finger=1):
        self.send_touch("touchEnd", [self.fingers.pop(finger)])

    def send_touch(self, kind, fingers):
        self.send("Input.dispatchTouchEvent", type=kind, touchPoints=list(fingers))

    def tap(self, target, finger=1):
        self.finger_down(self.middle(target), finger)
        self.finger_up(finger)

    def move_key(self, key, is_down):
        self.send("Input.dispatchKeyEvent", type="keyDown" if is_down else "keyUp", key=key)

    def send(self, method, **params):
        self.call(method, **params)
        self.let_it_draw()


class QuietHandler(http.server.SimpleHTTPRequestHandler):
    def log_message(self, *_):
        pass


def find_chromium():
    names = [os.environ.get("CHROME"), os.environ.get("CHROME_PATH")]
    names += ["chromium", "chromium-browser", "google-chrome"]
    for name in filter(None, names):
        if path := shutil.which(name):
            return path
    with open(os.environ["SKIP_FILE"], "w") as reason:
        reason.write("Chromium wasn't found")
    sys.exit(0)


@contextmanager
def open_game(kind=Tab):
    command = [find_chromium(), "--headless", "--mute-audio", "--remote-debugging-pipe"]
    if os.environ.get("STET_NO_BROWSER_SANDBOX") == "1":
        command.append("--no-sandbox")

    handler = functools.partial(QuietHandler, directory=os.environ["SITE"])
    server = http.server.ThreadingHTTPServer(("127.0.0.1", 0), handler)
    threading.Thread(target=server.serve_forever, daemon=True).start()

    # Chromium takes its commands on descriptor 3, and answers on 4.
    with_pipes = ["sh", "-c", 'exec "$@" 3<&0 4>&1 </dev/null >/dev/null 2>&1', "sh"]
    with tempfile.TemporaryDirectory(ignore_cleanup_errors=True) as profile:
        command.append(f"--user-data-dir={profile}")
        browser = subprocess.Popen(
            with_pipes + command, stdin=subprocess.PIPE, stdout=subprocess.PIPE
        )
        try:
            tab = kind(browser)
            tab.call("Page.navigate", url=f"http://127.0.0.1:{server.server_port}/")
            tab.wait_until("document.querySelector('.lever')")
            yield tab
        finally:
            browser.terminate()
            browser.wait()
