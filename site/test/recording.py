#!/usr/bin/env python3
"""Records the longest show in front, and then in a hidden tab. A page test's hidden tab keeps its
timers, which Chromium slows to one a second or fewer."""
import hashlib
import sys
import time

sys.dont_write_bytecode = True
from chromium import Tab
from harness import PATIENCE_SECONDS, expect, open_page, run_checks, wait_until

# The Breakfast Programme, with Show length at 15:00.
LONGEST_DIGEST = "94b221660c79e6c9b89c0990faf5fbefee6ee90df30c8622dbb89e6dd0bad105"


def labeled(words):
    return f"""[...document.querySelectorAll("button, label")]
        .find((element) => element.textContent.startsWith("{words}"))"""


class Studio:
    """A tab that has the page in it, and is in front at first."""

    def __init__(self, browser):
        folder = browser.folder
        browser.call("Browser.setDownloadBehavior", behavior="allow", downloadPath=str(folder))
        self.tab, self.file = open_page(browser), folder / "radio-show.wav"

    def shows(self, words):
        return self.tab.evaluate(f"""document.body.textContent.includes("{words}")""")

    def is_hidden(self):
        return self.tab.evaluate("document.hidden")

    def set_length(self, length):
        self.tab.evaluate(f"{labeled('Show length')}.control.select()")
        self.tab.call("Input.insertText", text=length)
        self.tab.evaluate("document.activeElement.blur()")
        wait_until("the new length", lambda: self.shows(f"/ {length}.0"))

    def start_recording(self):
        self.tab.evaluate(f"{labeled('Download WAV')}.click()", userGesture=True)

    def hide(self):
        Tab(self.tab.browser)
        wait_until("the tab to be hidden", self.is_hidden)

    def go_offline(self):
        self.tab.call("Network.enable")
        self.tab.call("Network.setCacheDisabled", cacheDisabled=True)
        speeds = {"latency": 0, "downloadThroughput": -1, "uploadThroughput": -1}
        self.tab.call("Network.emulateNetworkConditions", offline=True, **speeds)

    def expect_longest_file(self, seconds=PATIENCE_SECONDS):
        wait_until("the file", self.file.exists, seconds)
        digest = hashlib.sha256(self.file.read_bytes()).hexdigest()
        self.file.unlink()
        expect(digest == LONGEST_DIGEST, "the longest show's file isn't as it always was")


def open_longest_show(browser):
    studio = Studio(browser)
    studio.set_length("15:00")
    return studio


def check_hidden_recording(browser):
    studio = open_longest_show(browser)
    started = time.monotonic()
    studio.start_recording()
    studio.expect_longest_file()
    seconds_in_front = time.monotonic() - started

    studio.start_recording()
    studio.hide()
    studio.expect_longest_file(2 * seconds_in_front)
    expect(studio.is_hidden(), "the tab didn't stay hidden")


def check_change_while_hidden(browser):
    studio = open_longest_show(browser)
    studio.start_recording()
    Studio(browser).set_length("2:00")
    wait_until("it to stop", lambda: studio.shows("its recording was stopped"))
    expect(studio.is_hidden(), "the tab didn't stay hidden")
    expect(not studio.file.exists(), "it made a file")


def check_offline_recording(browser):
    studio = open_longest_show(browser)
    studio.go_offline()
    studio.start_recording()
    studio.expect_longest_file()


checks = [
    ("a hidden tab makes the same file, in at most twice the time", check_hidden_recording),
    ("another tab's change stops a hidden tab's recording", check_change_while_hidden),
    ("a page that has gone offline makes the same file", check_offline_recording),
]
run_checks(checks, seconds=400, slows_hidden_tabs=True)
