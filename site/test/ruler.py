#!/usr/bin/env python3
"""Puts a finger on the ruler while the timeline is gliding after the playhead. In a page test, any
scroll is over before the next step."""
import sys
import time

sys.dont_write_bytecode = True
from harness import MissedScroll, expect, open_phone, run_checks


def check_gliding(browser):
    tab = open_phone(browser)
    tab.evaluate("onpointerdown = () => (window.pressedAt = schedule.scrollLeft)")
    ruler = tab.evaluate("schedule.getBoundingClientRect().top") + 12
    tab.evaluate("""document.querySelector("[aria-label='Play the show']").click()""")

    # A tap at about 0:47 sends the timeline gliding by 245 pixels.
    tab.stroke(355, [ruler])
    time.sleep(0.1)
    tab.call("Input.dispatchTouchEvent", type="touchStart", touchPoints=[{"x": 200, "y": ruler}])
    time.sleep(1)
    if not 0 < tab.evaluate("pressedAt") < 240:
        raise MissedScroll
    expect(tab.evaluate("schedule.scrollLeft == pressedAt"), "it went on gliding")


run_checks([("a finger on the ruler stops the timeline where it has got to", check_gliding)])
