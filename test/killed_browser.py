#!/usr/bin/env python3
"""Plays the built page in Chromium, kills the browser, and opens it again. A page test can't."""
import concurrent.futures
import functools
import http.server
import json
import os
import shutil
import signal
import subprocess
import sys
import tempfile
import threading
import time

CHROMIUM = os.environ.get("CHROME_PATH") or os.environ.get("CHROME") or shutil.which("chromium")

# All that the page says of the round, and where each corner is drawn.
SHOWN = """[...document.querySelectorAll('.sheet h2, .notebook li, #map .mark, .verdict')].map(it =>
  [it.textContent, it.ariaLabel, it.querySelector('[transform]')?.getAttribute('transform')])"""


class Site(http.server.SimpleHTTPRequestHandler):
    def log_message(self, *_):
        pass


class Browser:
    """One profile, driven by the DevTools protocol, which Chromium speaks on descriptors 3 and 4."""

    def __init__(self, site, profile):
        self.site, self.profile = site, profile
        self.start()

    def start(self):
        self.process = subprocess.Popen(
            ["sh", "-c", 'exec "$@" 3<&0 4>&1 </dev/null >/dev/null 2>&1', "sh", CHROMIUM,
             "--headless", "--no-sandbox", "--remote-debugging-pipe", f"--user-data-dir={self.profile}"],
            stdin=subprocess.PIPE, stdout=subprocess.PIPE, start_new_session=True)
        self.calls, self.unread, self.session = 0, b"", {}
        tab = self.call("Target.createTarget", url="about:blank")["targetId"]
        self.session = self.call("Target.attachToTarget", targetId=tab, flatten=True)

    def kill(self):
        os.killpg(self.process.pid, signal.SIGKILL)
        self.process.wait()

    def call(self, method, **params):
        self.calls += 1
        message = {"id": self.calls, "method": method, "params": params, **self.session}
        self.process.stdin.write(json.dumps(message).encode() + b"\0")
        self.process.stdin.flush()
        while True:
            while b"\0" not in self.unread:
                more = self.process.stdout.read1()
                assert more, "Chromium has gone"
                self.unread += more
            line, self.unread = self.unread.split(b"\0", 1)
            reply = json.loads(line)
            if reply.get("id") == self.calls:
                return reply.get("result", {})

    def run(self, code):
        reply = self.call("Runtime.evaluate", expression=code, returnByValue=True)
        return reply.get("result", {}).get("value")

    def expect(self, code, wanted=True):
        deadline = time.monotonic() + 20
        while (found := self.run(code)) != wanted:
            assert time.monotonic() < deadline, f"{code}\n  gave {found}\n  and not {wanted}"
            time.sleep(0.05)

    def visit(self, query=""):
        self.call("Page.navigate", url=self.site + query)

    def expect_text(self, selector, text):
        self.expect(f"document.querySelector({json.dumps(selector)})?.textContent", text)

    def click(self, *labels):
        for label in map(json.dumps, labels):
            self.expect(f"""[...document.querySelectorAll('button:enabled, [role=button]')]
              .find(it => (it.ariaLabel ?? it.textContent) == {label})
              ?.dispatchEvent(new MouseEvent('click', {{bubbles: true}})) !== undefined""")

    def die_and_start_again(self):
        """Returns what was shown two seconds after the last step, when the browser was killed."""
        time.sleep(2)
        shown = self.run(SHOWN)
        assert shown
        self.kill()
        self.start()
        return shown


def forty_drives_come_back(browser):
    browser.visit("?district=churn&town=5")
    browser.expect_text(".sheet h2", "Churn Lane")
    for street in range(40):
        time.sleep(1)
        browser.click(f"Exit {1 + street % 2}")
    shown = browser.die_and_start_again()
    browser.visit()
    browser.expect_text(".notebook li:last-child .stop", "40")
    browser.expect(SHOWN, shown)


def draw_first_town(browser):
    browser.click("Add corner", "Add corner", "Add corner")
    for end in "D2 C3 D3 A1 D1 B2 C1 B1 A2 C2 B3 A3".split():
        browser.click(f"Loose end, road {end[1]} of {end[0]}")


def each_kind_of_work_comes_back(browser):
    browser.visit()
    for work in [
        lambda: browser.click("Set down gold top"),
        lambda: draw_first_town(browser),
        lambda: browser.click("Hand in map"),  # The end of a round shows the best score too.
        lambda: browser.click("On to Churn Lane"),
        lambda: browser.click("Give up", "Lift the fog"),
    ]:
        work()
        shown = browser.die_and_start_again()
        browser.visit()
        browser.expect(SHOWN, shown)
    browser.visit("?district=buttercup&town=2")
    browser.expect_text(".practice b", "Practice round")


def a_link_goes_by_the_round_that_comes_back(browser):
    browser.visit("?district=churn&town=5")
    browser.expect_text(".sheet h2", "Churn Lane")
    browser.click("Exit 1", "Exit 2")
    shown = browser.die_and_start_again()
    browser.visit("?district=dairy&town=7")
    browser.expect_text("dialog p", "Your unfinished map of Churn Lane will be thrown away.")
    browser.expect(SHOWN, shown)
    browser.click("Set out")
    browser.expect_text(".sheet h2", "Dairy Hill")


CASES = [forty_drives_come_back, each_kind_of_work_comes_back, a_link_goes_by_the_round_that_comes_back]


def passes(site, case):
    with tempfile.TemporaryDirectory(ignore_cleanup_errors=True) as profile:
        browser = Browser(site, profile)
        try:
            case(browser)
            return True
        except AssertionError as error:
            print(f"{case.__name__}: {error}", file=sys.stderr)
            return False
        finally:
            browser.kill()


def main():
    handler = functools.partial(Site, directory=os.environ["SITE"])
    server = http.server.ThreadingHTTPServer(("127.0.0.1", 0), handler)
    threading.Thread(target=server.serve_forever, daemon=True).start()
    site = f"http://127.0.0.1:{server.server_port}/"

    # The cases mostly wait, so the others run beside the long one.
    with concurrent.futures.ThreadPoolExecutor(3) as pool:
        return 0 if all(list(pool.map(functools.partial(passes, site), CASES))) else 1


sys.exit(main())
