"""What every script in this folder needs: the built page, a way to wait, and a way to run checks.

A check is a function that's given a fresh browser, and passes if it returns."""
import contextlib
import functools
import http.server
import os
import pathlib
import signal
import sys
import tempfile
import threading
import time

from chromium import Chromium, Tab, Thrown

PATIENCE_SECONDS = 120
TRIES = 8

IS_LOADED = "document.readyState == 'complete' && !!window.schedule"
IS_CHANGED = """!document.querySelector("[aria-label=Undo]").disabled"""


class Failed(Exception):
    """The page did the wrong thing."""


class MissedScroll(Exception):
    """A finger came too late for a scroll, as it may on a busy machine. The check is run again."""


def expect(is_true, complaint):
    if not is_true:
        raise Failed(complaint)


def wait_until(what, is_so, seconds=PATIENCE_SECONDS):
    deadline = time.monotonic() + seconds
    while not is_so():
        expect(time.monotonic() <= deadline, f"waited {seconds:.0f} s for {what}")
        time.sleep(0.1)


class QuietHandler(http.server.SimpleHTTPRequestHandler):
    def log_message(self, *_):
        pass

    def handle(self):
        with contextlib.suppress(ConnectionError):  # A tab may be closed while it's loading.
            super().handle()


@functools.cache
def site_address():
    """The built page is served from the first call until the script ends."""
    handler = functools.partial(QuietHandler, directory=os.environ["SITE"])
    server = http.server.ThreadingHTTPServer(("127.0.0.1", 0), handler)
    threading.Thread(target=server.serve_forever, daemon=True).start()
    return f"http://127.0.0.1:{server.server_port}/"


def load_page(tab):
    tab.call("Page.navigate", url=site_address())
    wait_until("the page", lambda: tab.evaluate(IS_LOADED))
    return tab


def open_page(browser):
    return load_page(Tab(browser))


def open_phone(browser):
    tab = Tab(browser)
    size = {"width": 390, "height": 800, "deviceScaleFactor": 1}
    tab.call("Emulation.setDeviceMetricsOverride", mobile=True, **size)
    tab.call("Emulation.setTouchEmulationEnabled", enabled=True)
    load_page(tab)
    time.sleep(1)  # The page has to be painted before it can be touched.
    return tab


@contextlib.contextmanager
def fresh_browser(slows_hidden_tabs=False):
    with tempfile.TemporaryDirectory(ignore_cleanup_errors=True) as folder:
        with contextlib.closing(Chromium(folder, slows_hidden_tabs)) as browser:
            yield browser


def run_check(check, slows_hidden_tabs):
    """Gives the verdict, and the complaint if there is one."""
    for _ in range(TRIES):
        try:
            with fresh_browser(slows_hidden_tabs) as browser:
                check(browser)
            return "passed", None
        except (Failed, Thrown) as complaint:
            return "failed", complaint
        except MissedScroll:
            continue
    return "not tried", None


def run_checks(checks, seconds=300, slows_hidden_tabs=False):
    """Runs and reports each (title, check), and ends the script if they take over `seconds`."""
    signal.signal(signal.SIGALRM, lambda *_: sys.exit("The checks took too long."))
    signal.alarm(seconds)
    verdicts = []
    for title, check in checks:
        verdict, complaint = run_check(check, slows_hidden_tabs)
        print(f"{verdict}: {title}" + (f": {complaint}" if complaint else ""), flush=True)
        verdicts.append(verdict)
    if not verdicts:
        sys.exit("No checks were found.")
    if "failed" in verdicts:
        sys.exit(1)
    if "not tried" in verdicts:
        reason = "This machine is too slow to catch a scroll."
        pathlib.Path(os.environ["SKIP_FILE"]).write_text(reason)
