"""What the scripts share: serving the built page, and driving it in a real Chromium."""
import concurrent.futures
import functools
import http.server
import json
import os
import shutil
import signal
import subprocess
import sys
import tempfile
import threading
import time

CHROMIUM = os.environ.get("CHROME_PATH") or os.environ.get("CHROME") or shutil.which("chromium")


class Site(http.server.SimpleHTTPRequestHandler):
    def log_message(self, *_):
        pass


class Browser:
    """One profile, driven by the DevTools protocol, which Chromium speaks on descriptors 3 and 4."""

    def __init__(self, site, profile):
        self.site, self.profile = site, profile
        self.start()

    def start(self):
        self.process = subprocess.Popen(
            ["sh", "-c", 'exec "$@" 3<&0 4>&1 </dev/null >/dev/null 2>&1', "sh", CHROMIUM,
             "--headless", "--no-sandbox", "--remote-debugging-pipe", f"--user-data-dir={self.profile}"],
            stdin=subprocess.PIPE, stdout=subprocess.PIPE, start_new_session=True)
        self.calls, self.unread, self.session = 0, b"", {}
        tab = self.call("Target.createTarget", url="about:blank")["targetId"]
        self.session = self.call("Target.attachToTarget", targetId=tab, flatten=True)

    def kill(self):
        os.killpg(self.process.pid, signal.SIGKILL)
        self.process.wait()

    def call(self, method, **params):
        self.calls += 1
        message = {"id": self.calls, "method": method, "params": params, **self.session}
        self.process.stdin.write(json.dumps(message).encode() + b"\0")
        self.process.stdin.flush()
        while True:
            while b"\0" not in self.unread:
                more = self.process.stdout.read1()
                assert more, "Chromium has gone"
                self.unread += more
            line, self.unread = self.unread.split(b"\0", 1)
            reply = json.loads(line)
            if reply.get("id") == self.calls:
                return reply.get("result", {})

    def run(self, code):
        reply = self.call("Runtime.evaluate", expression=code, returnByValue=True)
        return reply.get("result", {}).get("value")

    def expect(self, code, wanted=True):
        deadline = time.monotonic() + 20
        while (found := self.run(code)) != wanted:
            assert time.monotonic() < deadline, f"{code}\n  gave {found}\n  and not {wanted}"
            time.sleep(0.05)

    def visit(self, query=""):
        self.call("Page.navigate", url=self.site + query)

    def expect_text(self, selector, text):
        self.expect(f"document.querySelector({json.dumps(selector)})?.textContent", text)

    def click(self, *labels):
        for label in map(json.dumps, labels):
            self.expect(f"""[...document.querySelectorAll('button:enabled, [role=button]')]
              .find(it => (it.ariaLabel ?? it.textContent) == {label})
              ?.dispatchEvent(new MouseEvent('click', {{bubbles: true}})) !== undefined""")


def passes(site, case):
    with tempfile.TemporaryDirectory(ignore_cleanup_errors=True) as profile:
        browser = Browser(site, profile)
        try:
            case(browser)
            return True
        except AssertionError as error:
            print(f"{case.__name__}: {error}", file=sys.stderr)
            return False
        finally:
            browser.kill()


def run(cases, at_once):
    """Gives each case a browser of its own, and returns the exit code."""
    handler = functools.partial(Site, directory=os.environ["SITE"])
    server = http.server.ThreadingHTTPServer(("127.0.0.1", 0), handler)
    threading.Thread(target=server.serve_forever, daemon=True).start()
    site = f"http://127.0.0.1:{server.server_port}/"
    with concurrent.futures.ThreadPoolExecutor(at_once) as pool:
        return 0 if all(list(pool.map(functools.partial(passes, site), cases))) else 1
