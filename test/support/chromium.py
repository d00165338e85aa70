"""Drives Chromium on the built site, for what a page test can't do."""
import base64
import contextlib
import functools
import http.server
import json
import os
import shutil
import subprocess
import sys
import tempfile
import threading
import time


class QuietHandler(http.server.SimpleHTTPRequestHandler):
    def log_message(self, *_):
        pass


class Tab:
    def __init__(self, commands, replies, address):
        self.commands, self.replies, self.address = commands, replies, address
        self.last_id, self.unread, self.session = 0, b"", None
        target = self.call("Target.createTarget", url="about:blank", newWindow=True)["targetId"]
        self.session = self.call("Target.attachToTarget", targetId=target, flatten=True)["sessionId"]

    def another(self):
        """Opens a blank tab in the same profile. Use the two from one thread."""
        return Tab(self.commands, self.replies, self.address)

    def call(self, method, **params):
        self.last_id += 1
        command = {"id": self.last_id, "method": method, "params": params}
        if self.session:
            command["sessionId"] = self.session
        self.commands.write(json.dumps(command).encode() + b"\0")
        self.commands.flush()
        while True:
            while b"\0" not in self.unread:
                more = self.replies.read1(1 << 20)
                assert more, "Chromium has stopped"
                self.unread += more
            text, self.unread = self.unread.split(b"\0", 1)
            reply = json.loads(text)
            if reply.get("id") == self.last_id:
                assert "error" not in reply, reply
                return reply["result"]

    def run(self, function, *args):
        """Calls a JavaScript function in the page, and waits for its result."""
        call = f"({function})(...{json.dumps(args)})"
        reply = self.call("Runtime.evaluate", expression=call, awaitPromise=True, returnByValue=True)
        assert "exceptionDetails" not in reply, reply
        return reply["result"].get("value")

    def wait_for(self, selector):
        deadline = time.monotonic() + 60
        while not self.run("selector => !!document.querySelector(selector)", selector):
            assert time.monotonic() < deadline, f"nothing matches {selector}"
            time.sleep(0.02)

    def open(self):
        self.call("Page.navigate", url=self.address)
        self.wait_for("#offer")

    def click(self, selector):
        self.wait_for(selector)
        self.run("""async selector => {
          document.querySelector(selector).dispatchEvent(new MouseEvent("click", { bubbles: true }))
          await new Promise(requestAnimationFrame)
        }""", selector)

    def screenshot(self):
        return base64.b64decode(self.call("Page.captureScreenshot", optimizeForSpeed=True)["data"])


def find_chromium():
    for name in [os.environ.get("CHROME"), os.environ.get("CHROME_PATH"), "chromium", "google-chrome"]:
        if name and shutil.which(name):
            return shutil.which(name)
    sys.exit("This needs Chromium, on PATH or in CHROME_PATH.")


@contextlib.contextmanager
def open_tab():
    """Serves the folder that SITE names, and gives a blank tab in a new profile."""
    handler = functools.partial(QuietHandler, directory=os.environ["SITE"])
    server = http.server.ThreadingHTTPServer(("127.0.0.1", 0), handler)
    threading.Thread(target=server.serve_forever, daemon=True).start()
    with tempfile.TemporaryDirectory(ignore_cleanup_errors=True) as profile:
        # Chromium reads its commands from descriptor 3, and replies on 4. It loads only this site.
        browser = subprocess.Popen(
            ["sh", "-c", 'exec "$@" 3<&0 4>&1 >/dev/null 2>&1', "sh", find_chromium(), "--headless",
             "--no-sandbox", "--disable-gpu", "--disable-background-networking",
             "--remote-debugging-pipe", f"--user-data-dir={profile}"],
            stdin=subprocess.PIPE, stdout=subprocess.PIPE)
        try:
            yield Tab(browser.stdin, browser.stdout, f"http://127.0.0.1:{server.server_port}/")
        finally:
            browser.terminate()
            browser.wait()
            server.shutdown()
