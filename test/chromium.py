"""Drives Chromium through DevTools, for what Stet's page tests can't do."""
import contextlib
import functools
import http.server
import json
import os
import select
import shutil
import signal
import subprocess
import tempfile
import threading

PATIENCE_SECONDS = 120


def find():
    named = os.environ.get("CHROME") or os.environ.get("CHROME_PATH")
    return named or next(filter(None, map(shutil.which, ["chromium", "google-chrome"])), None)


class Tab:
    def __init__(self, browser):
        self.browser, self.unread, self.last_id, self.session = browser, b"", 0, None
        target = self.send("Target.createTarget", url="about:blank")
        self.session = self.send("Target.attachToTarget", flatten=True, **target)["sessionId"]

    def post(self, method, **params):
        self.last_id += 1
        message = {"id": self.last_id, "method": method, "params": params}
        if self.session and not method.startswith("Browser."):
            message["sessionId"] = self.session
        self.browser.stdin.write(json.dumps(message).encode() + b"\0")
        self.browser.stdin.flush()

    def send(self, method, **params):
        self.post(method, **params)
        while (reply := self.receive()).get("id") != self.last_id:
            pass
        assert "error" not in reply, reply
        return reply["result"]

    def receive(self):
        pipe = self.browser.stdout.fileno()
        while b"\0" not in self.unread:
            assert select.select([pipe], [], [], PATIENCE_SECONDS)[0], "Chromium didn't answer"
            more = os.read(pipe, 1 << 16)
            assert more, "Chromium has quit"
            self.unread += more
        message, self.unread = self.unread.split(b"\0", 1)
        return json.loads(message)

    def run(self, script):
        reply = self.send("Runtime.evaluate", expression=script, awaitPromise=True, returnByValue=True)
        assert "exceptionDetails" not in reply, reply["exceptionDetails"]
        return reply["result"].get("value")


class Files(http.server.SimpleHTTPRequestHandler):
    def log_message(self, *_):
        pass


@contextlib.contextmanager
def open_still_room(site, width, height, flags=(), first_script=""):
    """Makes a first visit to the built site, with reduced motion."""
    server = http.server.ThreadingHTTPServer(("127.0.0.1", 0), functools.partial(Files, directory=site))
    threading.Thread(target=server.serve_forever, daemon=True).start()
    with tempfile.TemporaryDirectory(ignore_cleanup_errors=True) as profile:
        # DevTools' pipes are descriptors 3 and 4. Chromium's sandbox doesn't start in a container,
        # and the only page that it opens is ours.
        browser = subprocess.Popen(
            ["sh", "-c", 'exec "$@" 3<&0 4>&1 >/dev/null 2>&1', "sh", find(), "--headless",
             "--no-sandbox", "--remote-debugging-pipe", f"--user-data-dir={profile}",
             "--disable-background-networking", "--force-prefers-reduced-motion", *flags],
            stdin=subprocess.PIPE, stdout=subprocess.PIPE, start_new_session=True)
        try:
            tab = Tab(browser)
            tab.send("Page.enable")
            tab.send("Emulation.setDeviceMetricsOverride",
                     width=width, height=height, deviceScaleFactor=1, mobile=False)
            tab.send("Page.addScriptToEvaluateOnNewDocument", source=first_script)
            tab.send("Page.navigate", url=f"http://127.0.0.1:{server.server_port}/")
            tab.run("""(async () => {
              while (!document.querySelector('#room')) await new Promise(requestAnimationFrame)
            })()""")
            yield tab
        finally:
            os.killpg(browser.pid, signal.SIGKILL)
            browser.wait()
            server.shutdown()
