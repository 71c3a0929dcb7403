#!/usr/bin/env python3
"""Flicks a phone's page, and stops it with a finger that lands on a control. In a page test, any
scroll is over before the next step."""
import functools
import sys
import time

sys.dont_write_bytecode = True
from harness import IS_CHANGED, MissedScroll, expect, open_phone, run_checks

# A control is pinned with its top this far down the window, so that it's under the finger however
# far the page has got.
TOP = 90

# Each control, and how far below its top the finger lands. The finger lands just above the slider,
# since Chromium gives a near miss to the slider too, and that tap mustn't be lost.
CONTROLS = {"[aria-label=Tempo]": -4, ".voice-lane": 10, "[aria-label='Notes of bar 1']": 10}

# Chromium marks a touch that stops a coasting page as one that can't be canceled.
PIN = """{{
  const control = document.querySelector("{selector}");
  control.style.cssText = "position: fixed; z-index: 9; inset: {top}px 0 auto; width: 200px";
  const notice = (event) => (window.wasCoasting = !event.cancelable);
  control.addEventListener("touchstart", notice);
}}"""


def tap(tab, selector):
    tab.stroke(10, [TOP + CONTROLS[selector]])
    time.sleep(1)


def check_coasting(selector, browser):
    tab = open_phone(browser)
    tab.evaluate(PIN.format(selector=selector, top=TOP))
    tab.stroke(385, range(700, 500, -30))
    time.sleep(0.1)
    tap(tab, selector)
    if not tab.evaluate("window.wasCoasting"):
        raise MissedScroll
    expect(not tab.evaluate(IS_CHANGED), "the show was changed")

    # At the top, no other control is there to take a near miss.
    tab.evaluate("scrollTo(0, 0)")
    time.sleep(0.5)
    tap(tab, selector)
    expect(tab.evaluate(IS_CHANGED), "the next tap did nothing")


run_checks(
    (
        f"stopping the page on {selector} changes nothing, and the next tap does",
        functools.partial(check_coasting, selector),
    )
    for selector in CONTROLS
)
