"""Drives the built site in Chromium, for what a page test can't set: zoom and forced colors."""
import fcntl
import functools
import http.server
import json
import math
import os
import select
import shutil
import signal
import tempfile
import threading
import time
from pathlib import Path

# A page that takes this many seconds to answer has stopped responding.
PATIENCE = 30


class QuietHandler(http.server.SimpleHTTPRequestHandler):
    def log_message(self, *_):
        pass


def serve_site():
    """Serves the built site until the script ends, and returns its address."""
    handler = functools.partial(QuietHandler, directory=os.environ["SITE"])
    server = http.server.ThreadingHTTPServer(("127.0.0.1", 0), handler)
    threading.Thread(target=server.serve_forever, daemon=True).start()
    return f"http://127.0.0.1:{server.server_port}/"


def expect(actual, wanted, what):
    assert actual == wanted, f"{what}: got {actual!r}, and expected {wanted!r}"


class Tab:
    """A first visit, in a browser of its own. The size is the whole window's."""

    def __init__(self, address, width=1280, height=800, zoom=1.0):
        self.address, self.size, self.zoom = address, (width, height), zoom
        self.session, self.last_id, self.unread = None, 0, b""

    def __str__(self):
        return f"{self.size[0]} by {self.size[1]} at {self.zoom:.0%}"

    def __enter__(self):
        self.profile = Path(tempfile.mkdtemp())
        (self.profile / "Default").mkdir()
        settings = {"partition": {"default_zoom_level": {"x": math.log(self.zoom, 1.2)}}}
        (self.profile / "Default/Preferences").write_text(json.dumps(settings))
        self._launch()
        try:
            target = self.call("Target.createTarget", url="about:blank")
            self.window = self.call("Browser.getWindowForTarget", **target)["windowId"]
            self.session = self.call("Target.attachToTarget", flatten=True, **target)["sessionId"]
            self.resize(*self.size)
            self.load()
            expect(round(self.run("devicePixelRatio"), 2), round(self.zoom, 2), "the zoom")
        except BaseException:
            self.__exit__()
            raise
        return self

    def __exit__(self, *_):
        os.killpg(self.browser, signal.SIGKILL)
        os.waitpid(self.browser, 0)
        os.close(self.requests)
        os.close(self.replies)
        shutil.rmtree(self.profile, ignore_errors=True)

    def _launch(self):
        program = os.environ.get("CHROME_PATH") or shutil.which("chromium") or "google-chrome"
        flags = ["--headless", "--remote-debugging-pipe", f"--user-data-dir={self.profile}"]
        if os.geteuid() == 0:
            flags.append("--no-sandbox")  # Chromium won't start as root otherwise.

        # Chromium reads requests from descriptor 3, and replies on 4.
        theirs_in, self.requests = os.pipe()
        self.replies, theirs_out = os.pipe()
        spares = [fcntl.fcntl(end, fcntl.F_DUPFD_CLOEXEC, 5) for end in (theirs_in, theirs_out)]
        actions = [(os.POSIX_SPAWN_DUP2, end, 3 + i) for i, end in enumerate(spares)]
        actions += [(os.POSIX_SPAWN_OPEN, out, os.devnull, os.O_WRONLY, 0) for out in (1, 2)]
        self.browser = os.posix_spawnp(
            program, [program, *flags], os.environ, file_actions=actions, setpgroup=0
        )
        for end in (theirs_in, theirs_out, *spares):
            os.close(end)

    def call(self, method, **params):
        """Makes a call of the DevTools protocol."""
        self.last_id += 1
        request = {"id": self.last_id, "method": method, "params": params}
        if self.session and not method.startswith("Browser."):
            request["sessionId"] = self.session
        os.write(self.requests, json.dumps(request).encode() + b"\0")
        while (reply := self._next_message()).get("id") != self.last_id:
            pass
        assert "error" not in reply, f"{method}: {reply}"
        return reply["result"]

    def _next_message(self):
        while b"\0" not in self.unread:
            is_ready = select.select([self.replies], [], [], PATIENCE)[0]
            assert is_ready, f"{self}: the page has stopped responding"
            more = os.read(self.replies, 1 << 20)
            assert more, "Chromium has gone"
            self.unread += more
        message, self.unread = self.unread.split(b"\0", 1)
        return json.loads(message)

    def run(self, code):
        reply = self.call("Runtime.evaluate", expression=code, awaitPromise=True, returnByValue=True)
        assert "exceptionDetails" not in reply, f"{code[:200]}: {reply['result']}"
        return reply["result"].get("value")

    def wait_until(self, condition, seconds=PATIENCE):
        deadline = time.monotonic() + seconds
        while not self.run(f"Boolean({condition})"):
            assert time.monotonic() < deadline, f"{self}: never saw {condition}"
            time.sleep(0.05)

    def settle(self):
        self.run("new Promise(done => requestAnimationFrame(() => requestAnimationFrame(done)))")

    def resize(self, width, height):
        self.size = (width, height)
        bounds = {"width": width, "height": height}
        self.call("Browser.setWindowBounds", windowId=self.window, bounds=bounds)

    def load(self):
        self.run("window.isStale = true")
        self.call("Page.navigate", url=self.address)
        self.wait_until("!window.isStale && document.readyState == 'complete'")
        self.wait_until("document.querySelector('.mood')")
        self.settle()

    def click(self, label):
        """Clicks the control that has this label or text, after scrolling to it if need be."""
        x, y = self.run(f"""{{
            const control = [...document.querySelectorAll("button, [role=button]")].find(
                it => (it.getAttribute("aria-label") ?? it.textContent) == {json.dumps(label)});
            control.scrollIntoView({{ block: "nearest", behavior: "instant" }});
            const box = control.getBoundingClientRect();
            [box.x + box.width / 2, box.y + box.height / 2]
        }}""")
        for kind in ("mousePressed", "mouseReleased"):
            self.call("Input.dispatchMouseEvent", type=kind, x=x, y=y, button="left", clickCount=1)
        self.settle()
