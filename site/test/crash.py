#!/usr/bin/env python3
"""Changes the show, kills Chromium, and checks that the change is there when it's started again.
A page test can't kill its browser."""
import contextlib
import os
import signal
import sys
import tempfile
import time

sys.dont_write_bytecode = True
from chromium import Chromium, serve_site

TIME_LIMIT_SECONDS = 300

# Chromium takes five seconds or more to put a page's local storage on disk.
SECONDS_BEFORE_CRASH = 3

TEMPO = """document.querySelector("[aria-label=Tempo]")"""


def expect_tempo(browser, tab, wanted):
    deadline = time.monotonic() + 30
    while (tempo := browser.evaluate(tab, f"{TEMPO}?.ariaValueText")) != wanted:
        if time.monotonic() > deadline:
            sys.exit(f"failed: the tempo is {tempo}, and not {wanted}")
        time.sleep(0.1)


def crash(browser):
    processes = browser.call("SystemInfo.getProcessInfo")["processInfo"]
    for process in reversed(processes):
        with contextlib.suppress(ProcessLookupError):
            os.kill(process["id"], signal.SIGKILL)
    browser.process.wait()


signal.signal(signal.SIGALRM, lambda *_: sys.exit("The check took too long."))
signal.alarm(TIME_LIMIT_SECONDS)
site = serve_site()
with tempfile.TemporaryDirectory(ignore_cleanup_errors=True) as folder:
    with contextlib.closing(Chromium(folder)) as chromium:
        page = chromium.open_page(site)
        expect_tempo(chromium, page, "126 bpm")
        chromium.evaluate(page, f"{TEMPO}.focus()")
        end_key = {"key": "End", "windowsVirtualKeyCode": 35}
        for kind in ["rawKeyDown", "keyUp"]:
            chromium.call("Input.dispatchKeyEvent", page, type=kind, **end_key)
        expect_tempo(chromium, page, "200 bpm")
        time.sleep(SECONDS_BEFORE_CRASH)
        crash(chromium)

    with contextlib.closing(Chromium(folder)) as chromium:
        expect_tempo(chromium, chromium.open_page(site), "200 bpm")
        print("passed: a change outlasts a crash")
