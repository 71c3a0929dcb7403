"""Serves the built page and drives Chromium, for the scripts in this folder."""
import contextlib
import fcntl
import functools
import http.server
import json
import os
import shutil
import subprocess
import sys
import threading


class QuietHandler(http.server.SimpleHTTPRequestHandler):
    def log_message(self, *_):
        pass

    def handle(self):
        with contextlib.suppress(ConnectionError):  # A tab may be closed while it's loading.
            super().handle()


def serve_site():
    handler = functools.partial(QuietHandler, directory=os.environ["SITE"])
    server = http.server.ThreadingHTTPServer(("127.0.0.1", 0), handler)
    threading.Thread(target=server.serve_forever, daemon=True).start()
    return f"http://127.0.0.1:{server.server_port}/"


def chromium_path():
    names = [os.environ.get("CHROME"), os.environ.get("CHROME_PATH"), "chromium", "google-chrome"]
    for name in filter(None, names):
        if path := shutil.which(name):
            return path
    sys.exit("Chromium wasn't found. Put it on PATH, or name it in CHROME_PATH.")


class Chromium:
    """Speaks the DevTools protocol, which Chromium reads from descriptor 3 and writes to 4."""

    def __init__(self, profile, slows_hidden_tabs=False):
        theirs_in, ours_out = os.pipe()
        ours_in, theirs_out = os.pipe()

        def move_pipes():
            spares = [fcntl.fcntl(end, fcntl.F_DUPFD, 10) for end in (theirs_in, theirs_out)]
            os.dup2(spares[0], 3)
            os.dup2(spares[1], 4)

        flags = ["--headless", "--remote-debugging-pipe", f"--user-data-dir={profile}"]
        flags.append("--disable-background-networking")
        if not slows_hidden_tabs:
            flags.append("--disable-background-timer-throttling")
        if os.geteuid() == 0:
            flags.append("--no-sandbox")  # Chromium won't start as root without this.
        self.process = subprocess.Popen(
            [chromium_path(), *flags],
            preexec_fn=move_pipes,
            close_fds=False,
            stderr=subprocess.DEVNULL,
        )
        os.close(theirs_in)
        os.close(theirs_out)
        self.commands, self.replies = open(ours_out, "wb", buffering=0), open(ours_in, "rb")
        self.last_id = 0

    def close(self):
        self.commands.close()  # Chromium quits when its pipe is closed.
        try:
            self.process.wait(20)
        except subprocess.TimeoutExpired:
            self.process.kill()

    def receive(self):
        text = b""
        while (byte := self.replies.read(1)) != b"\0":
            if not byte:
                sys.exit("Chromium went away.")
            text += byte
        return json.loads(text)

    def call(self, method, tab=None, **params):
        self.last_id += 1
        command = {"id": self.last_id, "method": method, "params": params}
        if tab:
            command["sessionId"] = tab
        self.commands.write(json.dumps(command).encode() + b"\0")
        while (reply := self.receive()).get("id") != self.last_id:
            pass
        if "error" in reply:
            sys.exit(f"{method}: {reply['error']}")
        return reply["result"]

    def open_page(self, address):
        target = self.call("Target.createTarget", url=address)
        return self.call("Target.attachToTarget", flatten=True, **target)["sessionId"]

    def evaluate(self, tab, expression):
        return self.call("Runtime.evaluate", tab, expression=expression)["result"].get("value")
