"""Opens the built site in Chromium, for what a page test can't do: forced colors, and pixels."""
import base64
import contextlib
import fcntl
import functools
import http.server
import itertools
import json
import os
import shutil
import struct
import subprocess
import tempfile
import threading
import time
import zlib


class Files(http.server.SimpleHTTPRequestHandler):
    def log_message(self, *_):
        pass


@contextlib.contextmanager
def open_tab():
    files = functools.partial(Files, directory=os.environ["SITE"])
    server = http.server.ThreadingHTTPServer(("127.0.0.1", 0), files)
    threading.Thread(target=server.serve_forever, daemon=True).start()
    with tempfile.TemporaryDirectory(ignore_cleanup_errors=True) as profile:
        tab = Tab(f"http://127.0.0.1:{server.server_port}/", profile)
        try:
            yield tab
        finally:
            tab.close()


class Tab:
    def __init__(self, site, profile):
        program = os.environ.get("CHROME_PATH") or next(
            filter(shutil.which, ["chromium", "chromium-browser", "google-chrome"])
        )
        flags = ["--headless", "--remote-debugging-pipe", f"--user-data-dir={profile}"]
        if os.getuid() == 0:
            flags.append("--no-sandbox")  # Chromium has none for root.

        # Chromium reads its commands from descriptor 3, and answers on 4.
        commands, answers = os.pipe(), os.pipe()

        def connect_pipes():
            ends = [fcntl.fcntl(end, fcntl.F_DUPFD_CLOEXEC, 5) for end in (commands[0], answers[1])]
            os.dup2(ends[0], 3)
            os.dup2(ends[1], 4)

        self.process = subprocess.Popen(
            [program, *flags], preexec_fn=connect_pipes, close_fds=False, stderr=subprocess.DEVNULL
        )
        os.close(commands[0])
        os.close(answers[1])
        self.commands, self.answers = open(commands[1], "wb"), open(answers[0], "rb")
        self.site, self.unread, self.session = site, b"", {}
        target = self.send("Target.createTarget", url="about:blank")
        self.session = self.send("Target.attachToTarget", flatten=True, **target)

    def close(self):
        # Chromium quits when its pipe is closed.
        self.commands.close()
        self.process.wait(60)

    def send(self, method, **params):
        command = {"id": 1, "method": method, "params": params, **self.session}
        self.commands.write(json.dumps(command).encode() + b"\0")
        self.commands.flush()
        while True:
            while b"\0" not in self.unread:
                more = self.answers.read1()
                assert more, "Chromium has quit"
                self.unread += more
            text, self.unread = self.unread.split(b"\0", 1)
            answer = json.loads(text)
            if "id" in answer:
                assert "result" in answer, answer
                return answer["result"]

    def run(self, script):
        answer = self.send(
            "Runtime.evaluate", expression=script, returnByValue=True, awaitPromise=True
        )
        assert "exceptionDetails" not in answer, (script, answer)
        return answer["result"].get("value")

    def wait_for(self, selector):
        deadline = time.monotonic() + 60
        while not self.run(f"document.querySelector({json.dumps(selector)}) != null"):
            assert time.monotonic() < deadline, f"nothing matches {selector}"
            time.sleep(0.02)

    def visit(self, query):
        self.run("document.getElementById('board')?.removeAttribute('id')")
        self.send("Page.navigate", url=self.site + query)
        self.wait_for("#board")

    def click(self, selector):
        """The pointer stays there, as a person's does."""
        self.wait_for(selector)
        left, top, right, bottom = self.boxes(selector)[0]
        point = {"x": (left + right) / 2, "y": (top + bottom) / 2}
        self.send("Input.dispatchMouseEvent", type="mouseMoved", **point)
        for kind in ["mousePressed", "mouseReleased"]:
            self.send("Input.dispatchMouseEvent", type=kind, button="left", clickCount=1, **point)

    def boxes(self, selector):
        """The left, top, right and bottom of each match that's laid out."""
        return self.run(
            f"[...document.querySelectorAll({json.dumps(selector)})]"
            ".filter(it => it.checkVisibility())"
            ".map(it => it.getBoundingClientRect())"
            ".map(it => [it.left, it.top, it.right, it.bottom].map(Math.round))"
        )

    def add_styles(self, rules):
        """These replace any that were added before."""
        self.run(
            "document.adoptedStyleSheets = [new CSSStyleSheet()];"
            f"document.adoptedStyleSheets[0].replaceSync({json.dumps(rules)})"
        )

    def resize(self, width, height):
        self.send(
            "Emulation.setDeviceMetricsOverride",
            width=width, height=height, deviceScaleFactor=1, mobile=False,
        )

    def emulate(self, media, features):
        features = [{"name": name, "value": value} for name, value in features.items()]
        self.send("Emulation.setEmulatedMedia", media=media, features=features)

    def pixels(self):
        """What the window shows, as a function from x and y to (red, green, blue)."""
        picture = self.send("Page.captureScreenshot", optimizeForSpeed=True)
        png = base64.b64decode(picture["data"])
        width, _, depth, kind = struct.unpack(">IIBB", png[16:26])
        assert depth == 8 and kind in (2, 6)
        at, packed, size = 8, b"", 3 if kind == 2 else 4
        while at < len(png):
            length, name = struct.unpack(">I4s", png[at : at + 8])
            if name == b"IDAT":
                packed += png[at + 8 : at + 8 + length]
            at += length + 12

        # When it's in a hurry, Chromium gives each row as its difference from the one above.
        data, stride = zlib.decompress(packed), width * size + 1
        assert set(data[::stride]) == {2}

        @functools.cache
        def column(at):
            return list(itertools.accumulate(data[1 + at :: stride]))

        return lambda x, y: tuple(column(x * size + part)[y] & 255 for part in range(3))
