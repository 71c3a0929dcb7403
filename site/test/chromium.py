"""Drives Chromium by the DevTools protocol, which it reads from descriptor 3 and writes to 4."""
import fcntl
import json
import os
import pathlib
import shutil
import subprocess
import sys
import time


def chromium_path():
    names = [os.environ.get("CHROME"), os.environ.get("CHROME_PATH"), "chromium", "google-chrome"]
    for name in filter(None, names):
        if path := shutil.which(name):
            return path
    sys.exit("Chromium wasn't found. Put it on PATH, or name it in CHROME_PATH.")


class Chromium:
    """A browser that keeps its profile in `folder`."""

    def __init__(self, folder, slows_hidden_tabs):
        self.folder, self.last_id = pathlib.Path(folder), 0
        self.flags = ["--headless", "--remote-debugging-pipe", f"--user-data-dir={folder}/profile"]
        self.flags.append("--disable-background-networking")
        if not slows_hidden_tabs:
            self.flags.append("--disable-background-timer-throttling")
        if os.geteuid() == 0:
            self.flags.append("--no-sandbox")  # Chromium won't start as root without this.
        self.start()

    def start(self):
        theirs_in, ours_out = os.pipe()
        ours_in, theirs_out = os.pipe()

        def move_pipes():
            spares = [fcntl.fcntl(end, fcntl.F_DUPFD, 10) for end in (theirs_in, theirs_out)]
            os.dup2(spares[0], 3)
            os.dup2(spares[1], 4)

        self.process = subprocess.Popen(
            [chromium_path(), *self.flags],
            preexec_fn=move_pipes,
            close_fds=False,
            stderr=subprocess.DEVNULL,
        )
        os.close(theirs_in)
        os.close(theirs_out)
        self.commands, self.replies = open(ours_out, "wb", buffering=0), open(ours_in, "rb")

    def close(self):
        self.commands.close()  # Chromium quits when its pipe is closed.
        try:
            self.process.wait(20)
        except subprocess.TimeoutExpired:
            self.process.kill()

    def receive(self):
        text = b""
        while (byte := self.replies.read(1)) != b"\0":
            if not byte:
                sys.exit("Chromium went away.")
            text += byte
        return json.loads(text)

    def call(self, method, session=None, **params):
        self.last_id += 1
        command = {"id": self.last_id, "method": method, "params": params}
        if session:
            command["sessionId"] = session
        self.commands.write(json.dumps(command).encode() + b"\0")
        while (reply := self.receive()).get("id") != self.last_id:
            pass
        if "error" in reply:
            sys.exit(f"{method}: {reply['error']}")
        return reply["result"]


class Thrown(Exception):
    """What an expression threw in a tab."""


class Tab:
    """A new tab, which is blank and in front."""

    def __init__(self, browser):
        self.browser = browser
        target = browser.call("Target.createTarget", url="about:blank")
        self.session = browser.call("Target.attachToTarget", flatten=True, **target)["sessionId"]

    def call(self, method, **params):
        return self.browser.call(method, self.session, **params)

    def evaluate(self, expression, **params):
        params.update(expression=expression, awaitPromise=True, returnByValue=True)
        answer = self.call("Runtime.evaluate", **params)
        if "exceptionDetails" in answer:
            raise Thrown(answer["result"].get("description") or answer["exceptionDetails"]["text"])
        return answer["result"].get("value")

    def stroke(self, x, heights):
        """A finger lands at the first height, goes through the rest, and is lifted. Each step is
        said to take 10 ms, so the finger's speed doesn't depend on the machine's."""
        kinds = ["touchStart"] + ["touchMove"] * (len(heights) - 1) + ["touchEnd"]
        points = [[{"x": x, "y": y, "radiusX": 12, "radiusY": 12}] for y in heights] + [[]]
        start = time.time()
        for step, (kind, touches) in enumerate(zip(kinds, points)):
            event = {"type": kind, "touchPoints": touches, "timestamp": start + step / 100}
            self.call("Input.dispatchTouchEvent", **event)
