#!/usr/bin/env python3
"""Puts a finger on a control while the page, or its timeline, is still scrolling. In a page test,
any scroll is over before the next step."""
import contextlib
import functools
import os
import pathlib
import signal
import sys
import tempfile
import time

sys.dont_write_bytecode = True
from chromium import Chromium, serve_site

TIME_LIMIT_SECONDS = 300
TRIES = 8
IS_CHANGED = """!document.querySelector("[aria-label=Undo]").disabled"""

# Each has how far down the window it's tapped. The tap on the slider is a near miss, which counts.
CONTROLS = {"[aria-label=Tempo]": 86, ".voice-lane": 100, "[aria-label='Notes of bar 1']": 100}

# The control is pinned to the window, so that it's under the finger however far the page has got.
# Chromium marks a touch that stops a coasting page as one that can't be canceled.
PIN = """{{
  const control = document.querySelector("{selector}");
  control.style.cssText = "position: fixed; z-index: 9; inset: 90px 0 auto; width: 200px";
  const notice = (event) => (window.wasCoasting = !event.cancelable);
  control.addEventListener("touchstart", notice);
}}"""


def open_phone(browser, address):
    tab = browser.open_page("about:blank")
    size = {"width": 390, "height": 800, "deviceScaleFactor": 1}
    browser.call("Emulation.setDeviceMetricsOverride", tab, mobile=True, **size)
    browser.call("Emulation.setTouchEmulationEnabled", tab, enabled=True)
    browser.call("Page.navigate", tab, url=address)
    while not browser.evaluate(tab, "document.readyState == 'complete' && !!window.schedule"):
        time.sleep(0.1)
    time.sleep(1)
    return tab


def stroke(browser, tab, x, heights):
    """Each step is said to take 10 ms, so the finger's speed doesn't depend on the machine's."""
    kinds = ["touchStart"] + ["touchMove"] * (len(heights) - 1) + ["touchEnd"]
    points = [[{"x": x, "y": y, "radiusX": 12, "radiusY": 12}] for y in heights] + [[]]
    start = time.time()
    for step, (kind, touches) in enumerate(zip(kinds, points)):
        event = {"type": kind, "touchPoints": touches, "timestamp": start + step / 100}
        browser.call("Input.dispatchTouchEvent", tab, **event)


def tap(browser, tab, selector):
    stroke(browser, tab, 10, [CONTROLS[selector]])
    time.sleep(1)


def check_coasting(selector, browser, tab):
    browser.evaluate(tab, PIN.format(selector=selector))
    stroke(browser, tab, 385, range(700, 500, -30))
    time.sleep(0.1)
    tap(browser, tab, selector)
    if not browser.evaluate(tab, "wasCoasting"):
        return None
    was_changed = browser.evaluate(tab, IS_CHANGED)

    # At the top, no other control is there to take a near miss.
    browser.evaluate(tab, "scrollTo(0, 0)")
    time.sleep(0.5)
    tap(browser, tab, selector)
    return not was_changed and browser.evaluate(tab, IS_CHANGED)


def check_gliding(browser, tab):
    browser.evaluate(tab, "onpointerdown = () => (window.pressedAt = schedule.scrollLeft)")
    ruler = browser.evaluate(tab, "schedule.getBoundingClientRect().top") + 12
    browser.evaluate(tab, """document.querySelector("[aria-label='Play the show']").click()""")

    # A tap at about 0:47 sends the timeline gliding by 245 pixels.
    stroke(browser, tab, 355, [ruler])
    time.sleep(0.1)
    finger = [{"x": 200, "y": ruler}]
    browser.call("Input.dispatchTouchEvent", tab, type="touchStart", touchPoints=finger)
    time.sleep(1)
    if not 0 < browser.evaluate(tab, "pressedAt") < 240:
        return None
    return browser.evaluate(tab, "schedule.scrollLeft == pressedAt")


def run(check, address):
    """A check gives none if its finger missed the scroll, as it may on a busy machine."""
    for _ in range(TRIES):
        with tempfile.TemporaryDirectory(ignore_cleanup_errors=True) as folder:
            with contextlib.closing(Chromium(folder)) as browser:
                if (is_right := check(browser, open_phone(browser, address))) is not None:
                    return is_right
    return None


checks = {"a finger on the ruler stops the timeline where it has got to": check_gliding}
for control in CONTROLS:
    title = f"stopping the page on {control} changes nothing, and the next tap does"
    checks[title] = functools.partial(check_coasting, control)

signal.signal(signal.SIGALRM, lambda *_: sys.exit("The checks took too long."))
signal.alarm(TIME_LIMIT_SECONDS)
site = serve_site()
answers = []
for title, check in checks.items():
    answers.append(run(check, site))
    print({True: "passed:", False: "failed:", None: "not tried:"}[answers[-1]], title, flush=True)
if False in answers:
    sys.exit(1)
if None in answers:
    pathlib.Path(os.environ["SKIP_FILE"]).write_text("This machine is too slow to catch a scroll.")
