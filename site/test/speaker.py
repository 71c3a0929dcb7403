#!/usr/bin/env python3
"""Listens to the built page in Chromium. The page tests play into a fake speaker, so this is what
checks state/speaker.stet. The checks are in speaker.js, and this only runs each in a fresh tab."""
import contextlib
import fcntl
import functools
import http.server
import json
import os
import pathlib
import shutil
import signal
import subprocess
import sys
import tempfile
import threading

TIME_LIMIT_SECONDS = 300
CHECKS = pathlib.Path(__file__).with_suffix(".js").read_text()


class QuietHandler(http.server.SimpleHTTPRequestHandler):
    def log_message(self, *_):
        pass

    def handle(self):
        with contextlib.suppress(ConnectionError):  # A tab may be closed while it's loading.
            super().handle()


def serve_site():
    handler = functools.partial(QuietHandler, directory=os.environ["SITE"])
    server = http.server.ThreadingHTTPServer(("127.0.0.1", 0), handler)
    threading.Thread(target=server.serve_forever, daemon=True).start()
    return f"http://127.0.0.1:{server.server_port}/"


def chromium_path():
    names = [os.environ.get("CHROME"), os.environ.get("CHROME_PATH"), "chromium", "google-chrome"]
    for name in filter(None, names):
        if path := shutil.which(name):
            return path
    sys.exit("Chromium wasn't found. Put it on PATH, or name it in CHROME_PATH.")


class Chromium:
    """Speaks the DevTools protocol, which Chromium reads from descriptor 3 and writes to 4."""

    def __init__(self, profile):
        theirs_in, ours_out = os.pipe()
        ours_in, theirs_out = os.pipe()

        def move_pipes():
            spares = [fcntl.fcntl(end, fcntl.F_DUPFD, 10) for end in (theirs_in, theirs_out)]
            os.dup2(spares[0], 3)
            os.dup2(spares[1], 4)

        flags = ["--headless", "--remote-debugging-pipe", f"--user-data-dir={profile}"]
        flags += ["--disable-background-networking", "--disable-background-timer-throttling"]
        if os.geteuid() == 0:
            flags.append("--no-sandbox")  # Chromium won't start as root without this.
        self.process = subprocess.Popen(
            [chromium_path(), *flags],
            preexec_fn=move_pipes,
            close_fds=False,
            stderr=subprocess.DEVNULL,
        )
        os.close(theirs_in)
        os.close(theirs_out)
        self.commands, self.replies = open(ours_out, "wb", buffering=0), open(ours_in, "rb")
        self.last_id = 0

    def close(self):
        self.commands.close()  # Chromium quits when its pipe is closed.
        try:
            self.process.wait(20)
        except subprocess.TimeoutExpired:
            self.process.kill()

    def receive(self):
        text = b""
        while (byte := self.replies.read(1)) != b"\0":
            if not byte:
                sys.exit("Chromium went away.")
            text += byte
        return json.loads(text)

    def call(self, method, tab=None, **params):
        self.last_id += 1
        command = {"id": self.last_id, "method": method, "params": params}
        if tab:
            command["sessionId"] = tab
        self.commands.write(json.dumps(command).encode() + b"\0")
        while (reply := self.receive()).get("id") != self.last_id:
            pass
        if "error" in reply:
            sys.exit(f"{method}: {reply['error']}")
        return reply["result"]

    def evaluate_in_new_tab(self, address, expression):
        """Gives the expression's value, and what it threw, if anything."""
        context = self.call("Target.createBrowserContext")
        target = self.call("Target.createTarget", url="about:blank", **context)
        tab = self.call("Target.attachToTarget", flatten=True, **target)["sessionId"]
        self.call("Page.enable", tab)
        self.call("Page.addScriptToEvaluateOnNewDocument", tab, source=CHECKS)
        self.call("Page.navigate", tab, url=address)
        answer = self.call(
            "Runtime.evaluate", tab, expression=expression, awaitPromise=True, returnByValue=True
        )
        self.call("Target.disposeBrowserContext", **context)
        return answer["result"].get("value"), answer.get("exceptionDetails", {}).get("text")


def run_checks(browser, address):
    titles, thrown = browser.evaluate_in_new_tab(address, "Object.keys(speakerChecks)")
    if not titles:
        sys.exit(f"No checks were found. {thrown}")
    failures = 0
    for title in titles:
        _, thrown = browser.evaluate_in_new_tab(address, f"speakerChecks[{json.dumps(title)}]()")
        print(f"failed: {title}: {thrown}" if thrown else f"passed: {title}", flush=True)
        failures += thrown is not None
    return failures


signal.signal(signal.SIGALRM, lambda *_: sys.exit("The checks took too long."))
signal.alarm(TIME_LIMIT_SECONDS)
with tempfile.TemporaryDirectory(ignore_cleanup_errors=True) as folder:
    with contextlib.closing(Chromium(folder)) as chromium:
        sys.exit(1 if run_checks(chromium, serve_site()) else 0)
