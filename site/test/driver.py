"""Serves the built site, and drives it in Chromium, for the scripts beside this file."""
import contextlib
import http.server
import json
import os
import shutil
import signal
import subprocess
import sys
import tempfile
import threading
import time

SITE = os.environ["SITE"]
CHROMIUM = os.environ.get("CHROME_PATH") or next(
    filter(None, map(shutil.which, ["chromium", "chromium-browser", "google-chrome"])), None
)


class Host(http.server.SimpleHTTPRequestHandler):
    """Serves the site as README.md says to, and keeps it out of the browser's ordinary cache."""

    def translate_path(self, path):
        self.directory = SITE
        file = super().translate_path(path)
        return file if os.path.isfile(file) else os.path.join(SITE, "index.html")

    def end_headers(self):
        self.send_header("Cache-Control", "no-store")
        super().end_headers()

    def log_message(self, *_):
        pass


class Tab:
    """One tab, which is driven by Chromium's DevTools protocol."""

    def __init__(self, process, origin):
        self.process, self.origin = process, origin
        self.session, self.last_id, self.unread = {}, 0, b""
        target = self.call("Target.createTarget", url="about:blank")
        self.session = self.call("Target.attachToTarget", flatten=True, **target)

    def call(self, method, **params):
        self.last_id += 1
        request = {"id": self.last_id, "method": method, "params": params, **self.session}
        self.process.stdin.write(json.dumps(request).encode() + b"\0")
        while True:
            while b"\0" not in self.unread:
                self.unread += self.process.stdout.read(65536) or sys.exit("Chromium has stopped.")
            text, self.unread = self.unread.split(b"\0", 1)
            reply = json.loads(text)
            if reply.get("id") == self.last_id:
                return reply.get("result", {})

    def run(self, script):
        reply = self.call("Runtime.evaluate", expression=script, awaitPromise=True)
        return reply.get("result", {}).get("value")

    def expect(self, script, wanted, seconds=20):
        deadline = time.monotonic() + seconds
        while (found := self.run(script)) != wanted:
            if time.monotonic() > deadline:
                sys.exit(f"At {self.run('location.href')}, {script} is {found!r}, not {wanted!r}.")
            time.sleep(0.05)

    def expect_text(self, selector, wanted):
        self.expect(f"document.querySelector({selector!r})?.textContent", wanted)

    def visit(self, address, heading):
        reply = self.call("Page.navigate", url=self.origin + address)
        if "errorText" in reply:
            sys.exit(f"{address} didn't open: {reply['errorText']}")
        self.expect_text("h1", heading)

    def click(self, label):
        button = json.dumps(f'[aria-label="{label}"]')
        self.expect(f"document.querySelector({button}) != null", True)
        self.run(f"document.querySelector({button}).click()")


@contextlib.contextmanager
def browser(profile, origin):
    flags = ["--headless", "--remote-debugging-pipe", "--disable-background-networking"]
    if os.environ.get("STET_NO_BROWSER_SANDBOX") == "1":  # The page tests go by this too.
        flags.append("--no-sandbox")

    # Chromium takes the protocol on descriptors 3 and 4.
    process = subprocess.Popen(
        ["sh", "-c", 'exec "$@" 3<&0 4>&1 >/dev/null 2>&1', "sh", CHROMIUM, *flags]
        + [f"--user-data-dir={profile}"],
        stdin=subprocess.PIPE,
        stdout=subprocess.PIPE,
        bufsize=0,
    )
    try:
        tab = Tab(process, origin)
        yield tab
        tab.session = {}
        tab.call("Browser.close")
        process.wait()
    finally:
        process.kill()


@contextlib.contextmanager
def serving():
    with http.server.ThreadingHTTPServer(("127.0.0.1", 0), Host) as server:
        threading.Thread(target=server.serve_forever, daemon=True).start()
        yield f"http://127.0.0.1:{server.server_port}"
        server.shutdown()


def new_profile():
    """A folder for the browser's data. It also skips the script, or limits its time."""
    if CHROMIUM is None:
        with open(os.environ["SKIP_FILE"], "w") as reason:
            reason.write("It needs Chromium.")
        sys.exit()

    signal.signal(signal.SIGALRM, lambda *_: sys.exit("It took over three minutes."))
    signal.alarm(180)
    return tempfile.TemporaryDirectory(ignore_cleanup_errors=True)
