#!/usr/bin/env python3
"""Drags with the mouse's right button. A page test can only click with that one."""
import sys
import time

sys.dont_write_bytecode = True
from harness import IS_CHANGED, expect, open_page, run_checks

# Each control, and how far along it the drag starts. The lane's is at 0:10 of 1:55.
STARTS = {
    ".voice-lane": 10 / 115,
    "[aria-label='Break 1']": 0.5,
    "[aria-label='Notes of bar 1']": 0.5,
}

BOX = """{{
  const control = document.querySelector("{selector}");
  control.scrollIntoView({{ block: "center", behavior: "instant" }});
  control.getBoundingClientRect().toJSON();
}}"""

BREAKS_AND_MELODY = """[
  [...document.querySelectorAll(".talk")].map((talk) => talk.style.cssText),
  document.querySelector("[aria-label=Melody]").value,
]"""


def drag(tab, selector, button):
    box = tab.evaluate(BOX.format(selector=selector))
    x, y = box["x"] + box["width"] * STARTS[selector], box["y"] + box["height"] / 2
    steps = [("mousePressed", 0), ("mouseMoved", 20), ("mouseMoved", 40), ("mouseReleased", 40)]
    for kind, pixels in steps:
        tab.call("Input.dispatchMouseEvent", type=kind, x=x + pixels, y=y, button=button)
    time.sleep(0.5)


def check_right_button(browser):
    tab = open_page(browser)
    size = {"width": 1366, "height": 800, "deviceScaleFactor": 1}
    tab.call("Emulation.setDeviceMetricsOverride", mobile=False, **size)
    before = tab.evaluate(BREAKS_AND_MELODY)
    for selector in STARTS:
        drag(tab, selector, "right")
        expect(tab.evaluate(BREAKS_AND_MELODY) == before, f"a drag on {selector} changed the show")
    expect(not tab.evaluate(IS_CHANGED), "there's something to undo")

    # The same drags do reach their controls.
    for selector in STARTS:
        before = tab.evaluate(BREAKS_AND_MELODY)
        drag(tab, selector, "left")
        expect(tab.evaluate(BREAKS_AND_MELODY) != before, f"the left button missed {selector}")


run_checks([("a drag with the right button changes nothing", check_right_button)])
