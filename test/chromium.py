"""Drives the built site in a real Chromium, for what a page test can't do: run tabs at the very
same time, count a long run of clicks, refuse a download, and force a contrast theme."""
import base64
import contextlib
import functools
import http.server
import json
import os
import shutil
import subprocess
import tempfile
import threading
import time
import zlib


def link(name, width, height, required, spares, walls=()):
    puzzle = dict(width=width, height=height, walls=[dict(x=x, y=y) for x, y in walls],
                  required=required, spares=spares)
    body = json.dumps(dict(name=name, puzzle=puzzle), separators=(",", ":")).encode()
    return f"#charter-{base64.urlsafe_b64encode(body).decode().rstrip('=')}.{zlib.crc32(body):08x}"


JAZZ_NIGHT = link("Jazz Night", 4, 3, ["saxophone"], ["hatbox", "valise", "sextant"])
NOOK = link("Nook", 4, 3, ["hatbox"], ["valise"], walls=[(1, 0), (0, 1)])
PANTRY = link("Pantry", 3, 3, ["hatbox"], ["valise", "golf", "satchel"])


@contextlib.contextmanager
def serve(delay=0, is_refused=lambda path: False):
    """Gives the site's address. Each of its scripts takes `delay` seconds, and may be cached."""

    class Handler(http.server.SimpleHTTPRequestHandler):
        def do_GET(self):
            # A request that's refused has its connection closed without an answer.
            if not is_refused(self.path):
                super().do_GET()

        def end_headers(self):
            if self.path.startswith("/assets/"):
                time.sleep(delay)
                self.send_header("Cache-Control", "max-age=3600")
            super().end_headers()

        def log_message(self, *_):
            pass

    handler = functools.partial(Handler, directory=os.environ["SITE"])
    with http.server.ThreadingHTTPServer(("127.0.0.1", 0), handler) as server:
        threading.Thread(target=server.serve_forever, daemon=True).start()
        yield f"http://127.0.0.1:{server.server_port}/"
        server.shutdown()


class Chromium:
    def __enter__(self):
        self.profile = tempfile.mkdtemp()
        program = os.environ.get("CHROME_PATH") or "chromium"
        flags = ["--headless", "--remote-debugging-pipe", f"--user-data-dir={self.profile}"]
        if os.getuid() == 0:
            flags.append("--no-sandbox")  # Root can't have one.

        # It reads commands from descriptor 3, and answers on 4.
        self.process = subprocess.Popen(
            ["sh", "-c", 'exec "$@" 3<&0 4>&1 >/dev/null 2>&1', "sh", program, *flags],
            stdin=subprocess.PIPE, stdout=subprocess.PIPE)
        self.calls, self.unread = 0, b""
        return self

    def __exit__(self, *_):
        self.process.terminate()
        self.process.wait()
        shutil.rmtree(self.profile, ignore_errors=True)

    def call(self, method, session=None, **params):
        self.calls += 1
        message = dict(id=self.calls, method=method, params=params)
        if session:
            message["sessionId"] = session
        self.process.stdin.write(json.dumps(message).encode() + b"\0")
        self.process.stdin.flush()
        while True:
            while b"\0" not in self.unread:
                more = self.process.stdout.read1()
                assert more, "Chromium has gone"
                self.unread += more
            text, self.unread = self.unread.split(b"\0", 1)
            reply = json.loads(text)
            if reply.get("id") == self.calls:
                assert "error" not in reply, (method, reply["error"])
                return reply["result"]

    @contextlib.contextmanager
    def visitor(self):
        """Gives a function that opens tabs, in a browser that has nothing saved or cached."""
        context = self.call("Target.createBrowserContext")
        yield lambda address: Tab(self, context, address)
        self.call("Target.disposeBrowserContext", **context)


class Tab:
    def __init__(self, chromium, context, address):
        target = chromium.call("Target.createTarget", url=address, **context)
        session = chromium.call("Target.attachToTarget", flatten=True, **target)["sessionId"]
        self.call = functools.partial(chromium.call, session=session)

    def run(self, code):
        reply = self.call("Runtime.evaluate", expression=code, returnByValue=True, awaitPromise=True)
        assert "exceptionDetails" not in reply, (code, reply["exceptionDetails"])
        return reply["result"].get("value")

    def each(self, selector, code):
        return self.run(f"[...document.querySelectorAll({json.dumps(selector)})].map(it => {code})")

    def texts(self, selector):
        return self.each(selector, "it.textContent")

    def wait_until(self, is_ready, what):
        deadline = time.monotonic() + 30
        while not is_ready():
            assert time.monotonic() < deadline, f"gave up waiting for {what}"
            time.sleep(0.02)

    def wait_for(self, selector):
        self.wait_until(lambda: self.texts(selector), selector)

    def click(self, selector):
        """Clicks as a screen reader does, which loads a case from the rack."""
        self.wait_for(selector)
        self.run(f"document.querySelector({json.dumps(selector)}).click()")

    def wait_for_link(self):
        self.wait_for(".game")
        self.wait_until(lambda: self.run("location.hash") == "", "the link to open")

    def press(self, selector, key):
        self.run(f"""document.querySelector({json.dumps(selector)}).dispatchEvent(
            new KeyboardEvent("keydown", {{ key: "{key}", bubbles: true }}))""")

    def load(self, case, turns, x, y):
        """Turns a case on the rack, and tries its places until it's at this one, counting from 0."""
        for _ in range(turns):
            self.press(f"#rack-{case}", "r")
        self.click(f"#rack-{case}")
        self.wait_for(f"#floor-{case}")
        place = f"column {x + 1}, row {y + 1}, turned {turns * 90}°"

        def is_there():
            if self.each(f"#floor-{case}", "it.ariaLabel")[0].endswith(place):
                return True
            self.press(f"#floor-{case}", "Enter")

        self.wait_until(is_there, f"the {case} to be at {place}")

    def ride(self):
        self.click(".depart")
        self.wait_for(".board")
        self.click(".depart")
        self.wait_for(".award")
