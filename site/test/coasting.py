#!/usr/bin/env python3
"""Flicks a phone's page, and stops it with a finger that lands on a control. A page test's page
doesn't go on scrolling once the finger is lifted."""
import contextlib
import signal
import sys
import tempfile
import time

sys.dont_write_bytecode = True
from chromium import Chromium, serve_site

TIME_LIMIT_SECONDS = 300
IS_CHANGED = """!document.querySelector("[aria-label=Undo]").disabled"""

# Each has how far down the window it's tapped. The tap on the slider is a near miss, which counts.
CONTROLS = {"[aria-label=Tempo]": 86, ".voice-lane": 100, "[aria-label='Notes of bar 1']": 100}

# The control is pinned to the window, so that it's under the finger however far the page has got.
# Chromium marks a touch that stops a coasting page as one that can't be canceled.
PIN = """{{
  const control = document.querySelector("{selector}");
  control.style.cssText = "position: fixed; z-index: 9; inset: 90px 0 auto; width: 200px";
  const notice = (event) => (window.wasCoasting = !event.cancelable);
  control.addEventListener("touchstart", notice);
}}"""


def open_phone(browser, address):
    tab = browser.open_page("about:blank")
    size = {"width": 390, "height": 800, "deviceScaleFactor": 1}
    browser.call("Emulation.setDeviceMetricsOverride", tab, mobile=True, **size)
    browser.call("Emulation.setTouchEmulationEnabled", tab, enabled=True)
    browser.call("Page.navigate", tab, url=address)
    while not browser.evaluate(tab, "document.readyState == 'complete' && !!window.schedule"):
        time.sleep(0.1)
    time.sleep(1)
    return tab


def stroke(browser, tab, x, heights):
    """Each step is said to take 10 ms, so the finger's speed doesn't depend on the machine's."""
    kinds = ["touchStart"] + ["touchMove"] * (len(heights) - 1) + ["touchEnd"]
    points = [[{"x": x, "y": y, "radiusX": 12, "radiusY": 12}] for y in heights] + [[]]
    start = time.time()
    for step, (kind, touches) in enumerate(zip(kinds, points)):
        event = {"type": kind, "touchPoints": touches, "timestamp": start + step / 100}
        browser.call("Input.dispatchTouchEvent", tab, **event)


def tap(browser, tab, selector):
    stroke(browser, tab, 10, [CONTROLS[selector]])
    time.sleep(1)


def check(selector, address):
    """Gives none if the page had come to rest before the finger landed, as it may on a busy machine."""
    with tempfile.TemporaryDirectory(ignore_cleanup_errors=True) as folder:
        with contextlib.closing(Chromium(folder)) as browser:
            tab = open_phone(browser, address)
            browser.evaluate(tab, PIN.format(selector=selector))
            stroke(browser, tab, 385, range(700, 500, -30))
            time.sleep(0.1)
            tap(browser, tab, selector)
            if not browser.evaluate(tab, "wasCoasting"):
                return None
            was_changed = browser.evaluate(tab, IS_CHANGED)

            # At the top, no other control is there to take a near miss.
            browser.evaluate(tab, "scrollTo(0, 0)")
            time.sleep(0.5)
            tap(browser, tab, selector)
            return not was_changed and browser.evaluate(tab, IS_CHANGED)


signal.signal(signal.SIGALRM, lambda *_: sys.exit("The checks took too long."))
signal.alarm(TIME_LIMIT_SECONDS)
site = serve_site()
failures = 0
for control in CONTROLS:
    while (is_right := check(control, site)) is None:
        pass
    title = f"stopping the page on {control} changes nothing, and the next tap does"
    print(f"{'passed' if is_right else 'failed'}: {title}", flush=True)
    failures += not is_right
sys.exit(1 if failures else 0)
