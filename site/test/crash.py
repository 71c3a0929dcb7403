#!/usr/bin/env python3
"""Changes the show, kills Chromium, and checks that the change is there when it's started again.
A page test can't kill its browser."""
import contextlib
import os
import signal
import sys
import time

sys.dont_write_bytecode = True
from harness import open_page, run_checks, wait_until

# Chromium takes five seconds or more to put a page's local storage on disk.
SECONDS_BEFORE_CRASH = 3

TEMPO = """document.querySelector("[aria-label=Tempo]")"""


def expect_tempo(tab, wanted):
    wait_until(wanted, lambda: tab.evaluate(f"{TEMPO}.ariaValueText") == wanted, seconds=30)


def crash(browser):
    processes = browser.call("SystemInfo.getProcessInfo")["processInfo"]
    for process in reversed(processes):
        with contextlib.suppress(ProcessLookupError):
            os.kill(process["id"], signal.SIGKILL)
    browser.close()


def check_crash(browser):
    tab = open_page(browser)
    expect_tempo(tab, "126 bpm")
    tab.evaluate(f"{TEMPO}.focus()")
    for kind in ["rawKeyDown", "keyUp"]:
        tab.call("Input.dispatchKeyEvent", type=kind, key="End", windowsVirtualKeyCode=35)
    expect_tempo(tab, "200 bpm")
    time.sleep(SECONDS_BEFORE_CRASH)
    crash(browser)
    browser.start()
    expect_tempo(open_page(browser), "200 bpm")


run_checks([("a change outlasts a crash", check_crash)])
