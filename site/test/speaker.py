#!/usr/bin/env python3
"""Listens to the built page in Chromium. The page tests play into a fake speaker, so this is what
checks state/speaker.stet. The checks are in speaker.js, and this only runs each in a fresh tab."""
import contextlib
import json
import pathlib
import signal
import sys
import tempfile

sys.dont_write_bytecode = True
from chromium import Chromium, serve_site

TIME_LIMIT_SECONDS = 300
CHECKS = pathlib.Path(__file__).with_suffix(".js").read_text()


def evaluate_in_new_tab(browser, address, expression):
    """Gives the expression's value, and what it threw, if anything."""
    context = browser.call("Target.createBrowserContext")
    target = browser.call("Target.createTarget", url="about:blank", **context)
    tab = browser.call("Target.attachToTarget", flatten=True, **target)["sessionId"]
    browser.call("Page.enable", tab)
    browser.call("Page.addScriptToEvaluateOnNewDocument", tab, source=CHECKS)
    browser.call("Page.navigate", tab, url=address)
    answer = browser.call(
        "Runtime.evaluate", tab, expression=expression, awaitPromise=True, returnByValue=True
    )
    browser.call("Target.disposeBrowserContext", **context)
    return answer["result"].get("value"), answer.get("exceptionDetails", {}).get("text")


def run_checks(browser, address):
    titles, thrown = evaluate_in_new_tab(browser, address, "Object.keys(speakerChecks)")
    if not titles:
        sys.exit(f"No checks were found. {thrown}")
    failures = 0
    for title in titles:
        _, thrown = evaluate_in_new_tab(browser, address, f"speakerChecks[{json.dumps(title)}]()")
        print(f"failed: {title}: {thrown}" if thrown else f"passed: {title}", flush=True)
        failures += thrown is not None
    return failures


signal.signal(signal.SIGALRM, lambda *_: sys.exit("The checks took too long."))
signal.alarm(TIME_LIMIT_SECONDS)
with tempfile.TemporaryDirectory(ignore_cleanup_errors=True) as folder:
    with contextlib.closing(Chromium(folder)) as chromium:
        sys.exit(1 if run_checks(chromium, serve_site()) else 0)
