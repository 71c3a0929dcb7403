#!/usr/bin/env python3
"""Listens to the built page in Chromium. The page tests play into a fake speaker, so this is what
checks state/speaker.stet. The checks are in speaker.js, and this only runs them."""
import functools
import json
import pathlib
import sys

sys.dont_write_bytecode = True
from chromium import Tab
from harness import fresh_browser, load_page, run_checks

SOURCE = pathlib.Path(__file__).with_suffix(".js").read_text()


def evaluate_with_checks(expression, browser):
    tab = Tab(browser)
    tab.call("Page.enable")
    tab.call("Page.addScriptToEvaluateOnNewDocument", source=SOURCE)
    return load_page(tab).evaluate(expression)


def speaker_checks():
    with fresh_browser() as browser:
        titles = evaluate_with_checks("Object.keys(speakerChecks)", browser)
    for title in titles:
        call = f"speakerChecks[{json.dumps(title)}]()"
        yield title, functools.partial(evaluate_with_checks, call)


run_checks(speaker_checks())
