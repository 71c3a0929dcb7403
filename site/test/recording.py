#!/usr/bin/env python3
"""Records the longest show in front, and then in a hidden tab. A page test's hidden tab keeps its
timers, which Chromium slows to one a second or fewer."""
import contextlib
import hashlib
import pathlib
import signal
import sys
import tempfile
import time

sys.dont_write_bytecode = True
from chromium import Chromium, serve_site

TIME_LIMIT_SECONDS = 400
PATIENCE_SECONDS = 120

# The Breakfast Programme, with Show length at 15:00.
LONGEST_DIGEST = "94b221660c79e6c9b89c0990faf5fbefee6ee90df30c8622dbb89e6dd0bad105"


def labeled(words):
    return f"""[...document.querySelectorAll("button, label")]
        .find((element) => element.textContent.startsWith("{words}"))"""


def wait_until(what, is_so, seconds=PATIENCE_SECONDS):
    deadline = time.monotonic() + seconds
    while not is_so():
        if time.monotonic() > deadline:
            sys.exit(f"failed: waited {seconds:.0f} s for {what}")
        time.sleep(0.1)


class Studio:
    """A tab that has the page in it, and is in front at first."""

    def __init__(self, browser, address, downloads):
        self.browser, self.file = browser, downloads / "radio-show.wav"
        self.tab = browser.open_page(address)
        wait_until("the page", lambda: self.evaluate("document.readyState") == "complete")
        wait_until("its controls", lambda: self.shows("Download WAV"))

    def evaluate(self, expression):
        return self.browser.evaluate(self.tab, expression)

    def shows(self, words):
        return self.evaluate(f"""document.body.textContent.includes("{words}")""")

    def set_length(self, length):
        self.evaluate(f"{labeled('Show length')}.control.select()")
        self.browser.call("Input.insertText", self.tab, text=length)
        self.evaluate("document.activeElement.blur()")
        wait_until("the new length", lambda: self.shows(f"/ {length}.0"))

    def start_recording(self):
        press = f"{labeled('Download WAV')}.click()"
        self.browser.call("Runtime.evaluate", self.tab, expression=press, userGesture=True)

    def hide(self):
        self.browser.open_page("about:blank")
        wait_until("the tab to be hidden", lambda: self.evaluate("document.hidden"))

    def go_offline(self):
        self.browser.call("Network.enable", self.tab)
        self.browser.call("Network.setCacheDisabled", self.tab, cacheDisabled=True)
        speeds = {"latency": 0, "downloadThroughput": -1, "uploadThroughput": -1}
        self.browser.call("Network.emulateNetworkConditions", self.tab, offline=True, **speeds)

    def take_file(self, seconds=PATIENCE_SECONDS):
        wait_until("the file", self.file.exists, seconds)
        digest = hashlib.sha256(self.file.read_bytes()).hexdigest()
        self.file.unlink()
        return digest


def expect(is_true, title):
    if not is_true:
        sys.exit(f"failed: {title}")
    print(f"passed: {title}", flush=True)


def check_hidden_recording(studio):
    studio.set_length("15:00")
    started = time.monotonic()
    studio.start_recording()
    expect(studio.take_file() == LONGEST_DIGEST, "the longest show's file is as it always was")
    seconds_in_front = time.monotonic() - started

    studio.start_recording()
    studio.hide()
    expect(
        studio.take_file(2 * seconds_in_front) == LONGEST_DIGEST
        and studio.evaluate("document.hidden"),
        "a hidden tab makes the same file, in at most twice the time",
    )


def check_change_while_hidden(studio, open_studio):
    studio.start_recording()
    open_studio().set_length("2:00")
    wait_until("it to stop", lambda: studio.shows("its recording was stopped"))
    expect(
        studio.evaluate("document.hidden") and not studio.file.exists(),
        "another tab's change stops a hidden tab's recording",
    )


def check_offline_recording(studio):
    studio.set_length("15:00")
    studio.go_offline()
    studio.start_recording()
    expect(studio.take_file() == LONGEST_DIGEST, "a page that has gone offline makes the same file")


signal.signal(signal.SIGALRM, lambda *_: sys.exit("The checks took too long."))
signal.alarm(TIME_LIMIT_SECONDS)
site = serve_site()
with tempfile.TemporaryDirectory(ignore_cleanup_errors=True) as folder:
    with contextlib.closing(Chromium(f"{folder}/profile", slows_hidden_tabs=True)) as chromium:
        chromium.call("Browser.setDownloadBehavior", behavior="allow", downloadPath=folder)

        def open_studio():
            return Studio(chromium, site, pathlib.Path(folder))

        check_hidden_recording(open_studio())
        check_change_while_hidden(open_studio(), open_studio)
        check_offline_recording(open_studio())
