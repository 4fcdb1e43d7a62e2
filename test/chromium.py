"""Drives the built site in Chromium, for what a page test can't set up."""
import functools
import http.server
import json
import os
import shutil
import signal
import tempfile
import threading
import time


class QuietHandler(http.server.SimpleHTTPRequestHandler):
    def log_message(self, *_):
        pass


class Tab:
    """The one tab of a new browser, for use in a `with`."""

    def __enter__(self):
        handler = functools.partial(QuietHandler, directory=os.environ["SITE"])
        self.server = http.server.ThreadingHTTPServer(("127.0.0.1", 0), handler)
        threading.Thread(target=self.server.serve_forever, daemon=True).start()
        self.origin = f"http://127.0.0.1:{self.server.server_port}"
        self.profile = tempfile.mkdtemp()
        self.start_browser()
        self.session = None
        target = self.call("Target.createTarget", url="about:blank")["targetId"]
        self.session = self.call("Target.attachToTarget", targetId=target, flatten=True)["sessionId"]
        return self

    def start_browser(self):
        program = os.environ.get("CHROME") or os.environ.get("CHROME_PATH") or "chromium"
        flags = ["--headless", "--remote-debugging-pipe", "--mute-audio", f"--user-data-dir={self.profile}"]
        # Chromium can't start its own sandbox as root.
        if os.getuid() == 0:
            flags.append("--no-sandbox")

        # It reads commands from descriptor 3, answers on 4, and ends when they're closed.
        (its_input, commands), (answers, its_output) = os.pipe(), os.pipe()
        self.pid = os.posix_spawnp(program, [program, *flags], os.environ, setsid=True, file_actions=[
            (os.POSIX_SPAWN_DUP2, its_input, 3),
            (os.POSIX_SPAWN_DUP2, its_output, 4),
            (os.POSIX_SPAWN_OPEN, 2, os.devnull, os.O_WRONLY, 0),
        ])
        os.close(its_input)
        os.close(its_output)
        self.commands, self.answers = commands, answers
        self.unread, self.last_id = b"", 0

    def __exit__(self, *_):
        os.killpg(self.pid, signal.SIGKILL)
        os.waitpid(self.pid, 0)
        self.server.shutdown()
        shutil.rmtree(self.profile, ignore_errors=True)

    def send(self, method, **params):
        """Sends a DevTools command, and doesn't wait for it."""
        self.last_id += 1
        message = {"id": self.last_id, "method": method, "params": params}
        if self.session:
            message["sessionId"] = self.session
        os.write(self.commands, json.dumps(message).encode() + b"\0")

    def call(self, method, **params):
        self.send(method, **params)
        while True:
            while b"\0" not in self.unread:
                more = os.read(self.answers, 1 << 20)
                assert more, "Chromium has stopped"
                self.unread += more
            text, self.unread = self.unread.split(b"\0", 1)
            answer = json.loads(text)
            if answer.get("id") == self.last_id:
                assert "error" not in answer, answer
                return answer["result"]

    def evaluate(self, code):
        answer = self.call("Runtime.evaluate", expression=code, returnByValue=True, awaitPromise=True)
        assert "exceptionDetails" not in answer, answer
        return answer["result"].get("value")

    def wait_until(self, condition):
        deadline = time.monotonic() + 60
        while not self.evaluate(f"Boolean({condition})"):
            assert time.monotonic() < deadline, f"never true: {condition}"
            time.sleep(0.03)

    def wait_for_text(self, text):
        self.wait_until(f"document.body?.innerText.includes({json.dumps(text)})")

    def resize(self, width, height):
        self.call("Emulation.setDeviceMetricsOverride", width=width, height=height, deviceScaleFactor=1, mobile=False)

    def open_season(self, number, moves=()):
        """Saves a season with these moves and nothing else, and opens it by its address."""
        self.call("Page.navigate", url=f"{self.origin}/licenses.txt")
        self.wait_until("location.pathname == '/licenses.txt'")
        book = json.dumps({"id": "test", "number": number, "moves": list(moves)})
        self.evaluate(f"localStorage.clear(); localStorage.setItem('season', {json.dumps(book)})")
        self.call("Page.navigate", url=f"{self.origin}/?season={number}")
        self.wait_for_text(f"Season {number}, evening")
