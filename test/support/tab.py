"""Opens the built site in Chromium, on the real clock, for what a page test can't show."""
import contextlib
import functools
import http.server
import json
import os
import select
import shutil
import signal
import subprocess
import tempfile
import threading
import time

PATIENCE_SECONDS = 180


def find_chromium():
    names = [os.environ.get("CHROME_PATH"), os.environ.get("CHROME"), "chromium", "google-chrome"]
    return next(filter(None, (shutil.which(name) for name in names if name)), None)


class QuietHandler(http.server.SimpleHTTPRequestHandler):
    def log_message(self, *_):
        pass


class Tab:
    """Speaks the DevTools protocol, whose messages each end with a zero byte."""

    def __init__(self, commands, replies, address):
        self.commands, self.replies, self.address = commands, replies, address
        self.unread, self.count, self.session = b"", 0, {}
        target = self.call("Target.createTarget", url="about:blank")
        self.session = self.call("Target.attachToTarget", flatten=True, **target)

    def call(self, method, **params):
        self.count += 1
        message = {"id": self.count, "method": method, "params": params, **self.session}
        self.commands.write(json.dumps(message).encode() + b"\0")
        self.commands.flush()
        while True:
            while b"\0" not in self.unread:
                is_ready = select.select([self.replies], [], [], PATIENCE_SECONDS)[0]
                more = os.read(self.replies, 1 << 20) if is_ready else b""
                if not more:
                    raise RuntimeError(f"Chromium didn't answer {method}")
                self.unread += more
            text, self.unread = self.unread.split(b"\0", 1)
            reply = json.loads(text)
            if reply.get("id") == self.count:
                if "error" in reply:
                    raise RuntimeError(reply["error"])
                return reply["result"]

    def run(self, script):
        reply = self.call(
            "Runtime.evaluate", expression=script, awaitPromise=True, returnByValue=True, userGesture=True
        )
        if "exceptionDetails" in reply:
            raise RuntimeError(reply["exceptionDetails"])
        return reply["result"].get("value")

    def open(self, project):
        self.visit("icon.svg", "svg")
        self.run(f"localStorage.setItem('project', {json.dumps(json.dumps(project))})")
        self.visit("", ".monitors")

    def visit(self, path, landmark):
        self.call("Page.navigate", url=self.address + path)
        deadline = time.monotonic() + PATIENCE_SECONDS
        while not self.run(f"location.pathname == '/{path}' && !!document.querySelector('{landmark}')"):
            if time.monotonic() > deadline:
                raise RuntimeError(f"/{path} didn't load")
            time.sleep(0.05)


@contextlib.contextmanager
def open_tab(site):
    handler = functools.partial(QuietHandler, directory=site)
    server = http.server.ThreadingHTTPServer(("127.0.0.1", 0), handler)
    threading.Thread(target=server.serve_forever, daemon=True).start()
    with tempfile.TemporaryDirectory(ignore_cleanup_errors=True) as profile:
        flags = ["--headless", "--remote-debugging-pipe", "--window-size=1400,1000"]
        flags += [f"--user-data-dir={profile}"] + (["--no-sandbox"] if os.geteuid() == 0 else [])

        # Chromium reads its commands from file 3, and replies on file 4.
        browser = subprocess.Popen(
            ["sh", "-c", 'exec "$@" 3<&0 4>&1 </dev/null >/dev/null 2>&1', "sh", find_chromium(), *flags],
            stdin=subprocess.PIPE,
            stdout=subprocess.PIPE,
            start_new_session=True,
        )
        try:
            yield Tab(browser.stdin, browser.stdout.fileno(), f"http://127.0.0.1:{server.server_port}/")
        finally:
            os.killpg(browser.pid, signal.SIGKILL)
            browser.wait()
            server.shutdown()
