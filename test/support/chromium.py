"""Serves the built site on the loopback address, and drives Chromium over its DevTools pipe."""
import contextlib
import functools
import http.server
import json
import os
import select
import shutil
import subprocess
import tempfile
import threading

PATIENCE = 60  # Seconds to wait for any one answer.


class QuietHandler(http.server.SimpleHTTPRequestHandler):
    def log_message(self, *_):
        pass


class Tab:
    def __init__(self, requests, replies, address):
        self.requests, self.replies, self.address = requests, replies, address
        self.unread, self.last_id, self.session = bytearray(), 0, {}
        target = self.call("Target.createTarget", url="about:blank")["targetId"]
        attached = self.call("Target.attachToTarget", targetId=target, flatten=True)
        self.session = {"sessionId": attached["sessionId"]}
        self.call("Page.enable")

    def receive(self):
        while 0 not in self.unread:
            if not select.select([self.replies], [], [], PATIENCE)[0]:
                raise TimeoutError("Chromium didn't answer")
            piece = os.read(self.replies, 1 << 20)
            if not piece:
                raise EOFError("Chromium stopped")
            self.unread += piece
        message, _, self.unread = self.unread.partition(b"\0")
        return json.loads(message)

    def send(self, method, params):
        self.last_id += 1
        request = {"id": self.last_id, "method": method, "params": params, **self.session}
        self.requests.write(json.dumps(request).encode() + b"\0")
        self.requests.flush()

    def call(self, method, **params):
        self.send(method, params)
        while (reply := self.receive()).get("id") != self.last_id:
            pass
        if "error" in reply:
            raise RuntimeError(f"{method}: {reply['error']}")
        return reply["result"]

    def run(self, script):
        """Returns the value of some JavaScript, once any promise has settled."""
        options = {"awaitPromise": True, "returnByValue": True}
        reply = self.call("Runtime.evaluate", expression=script, **options)
        if "exceptionDetails" in reply:
            raise RuntimeError(reply["result"].get("description"))
        return reply["result"].get("value")

    def load(self):
        self.send("Page.navigate", {"url": self.address})
        while self.receive().get("method") != "Page.loadEventFired":
            pass


def find_chromium():
    names = [os.environ.get("CHROME"), os.environ.get("CHROME_PATH")]
    names += ["chrome-headless-shell", "chromium", "chromium-browser", "google-chrome"]
    for name in filter(None, names):
        if path := shutil.which(name):
            return path
    raise SystemExit("This needs Chromium, on PATH or named by CHROME or CHROME_PATH.")


@contextlib.contextmanager
def open_site(folder):
    handler = functools.partial(QuietHandler, directory=folder)
    server = http.server.ThreadingHTTPServer(("127.0.0.1", 0), handler)
    threading.Thread(target=server.serve_forever, daemon=True).start()
    (their_input, our_output), (our_input, their_output) = os.pipe(), os.pipe()
    with tempfile.TemporaryDirectory(ignore_cleanup_errors=True) as profile:
        flags = ["--headless", "--remote-debugging-pipe", f"--user-data-dir={profile}"]
        flags += ["--disable-background-networking", "--disable-dev-shm-usage", "--no-first-run"]
        # A pixel is then a plain blend of the sRGB colors that were asked for.
        flags += ["--force-color-profile=srgb", "--disable-lcd-text", "--hide-scrollbars"]
        # Without a mouse, a rule inside `@media (hover: hover)` would never apply.
        flags += ["--blink-settings=primaryHoverType=2,availableHoverTypes=2"]
        # Chromium won't start its own sandbox as root. It only loads this site.
        flags += ["--no-sandbox"] if os.geteuid() == 0 else []
        # It reads requests from descriptor 3, and writes replies to 4.
        redirect = 'exec "$@" 3<&0 4>&1 </dev/null >/dev/null'
        browser = subprocess.Popen(
            ["sh", "-c", redirect, "sh", find_chromium(), *flags],
            stdin=their_input, stdout=their_output, stderr=subprocess.DEVNULL,
        )
        os.close(their_input)
        os.close(their_output)
        try:
            # Chromium quits when its input is closed.
            with open(our_output, "wb") as requests:
                yield Tab(requests, our_input, f"http://127.0.0.1:{server.server_port}/")
        finally:
            with contextlib.suppress(subprocess.TimeoutExpired):
                browser.wait(10)
            browser.kill()
            server.shutdown()
