"""Serves the built site, and drives a real Chromium, for what a page test can't see."""
import contextlib, fcntl, functools, http.server, json, os, subprocess, tempfile, threading, time


class Browser:
    """Talks to Chromium's debugger, which reads from descriptor 3 and writes to 4."""

    def __init__(self, profile, address):
        self.address = address
        (asked, self.requests), (replies, told) = os.pipe(), os.pipe()
        ends = [fcntl.fcntl(end, fcntl.F_DUPFD, 10) for end in (asked, told)]
        self.process = subprocess.Popen(
            [os.environ.get("CHROME_PATH", "chromium"), "--headless", "--no-sandbox",
             "--remote-debugging-pipe", "--window-size=1280,800", f"--user-data-dir={profile}"],
            preexec_fn=lambda: (os.dup2(ends[0], 3), os.dup2(ends[1], 4)),
            close_fds=False, stderr=subprocess.DEVNULL,
        )
        for end in [asked, told, *ends]:
            os.close(end)
        self.replies, self.session = open(replies, "rb"), {}
        tab = self.call("Target.createTarget", url="about:blank")
        self.session = self.call("Target.attachToTarget", flatten=True, **tab)

    def call(self, method, **params):
        request = {"id": 1, "method": method, "params": params, **self.session}
        with open(self.requests, "wb", closefd=False) as pipe:
            pipe.write(json.dumps(request).encode() + b"\0")
        while True:
            reply = json.loads(b"".join(iter(lambda: self.replies.read(1) or b"\0", b"\0")))
            if "id" in reply:
                return reply["result"]

    def run(self, script):
        reply = self.call("Runtime.evaluate", expression=script, awaitPromise=True, returnByValue=True)
        assert "exceptionDetails" not in reply, reply
        return reply["result"].get("value")

    def visit(self):
        self.call("Page.navigate", url=self.address)
        while not self.run("!!document.querySelector('.tally')"):
            time.sleep(0.1)


class Site(http.server.SimpleHTTPRequestHandler):
    def log_message(self, *_):
        pass


@contextlib.contextmanager
def open_page(most_seconds):
    handler = functools.partial(Site, directory=os.environ.get("SITE", "site/tmp/site"))
    server = http.server.ThreadingHTTPServer(("127.0.0.1", 0), handler)
    threading.Thread(target=server.serve_forever, daemon=True).start()
    with tempfile.TemporaryDirectory(ignore_cleanup_errors=True) as profile:
        browser = Browser(profile, f"http://127.0.0.1:{server.server_port}/")
        deadline = threading.Timer(most_seconds, browser.process.kill)
        deadline.start()
        try:
            browser.visit()
            yield browser
        finally:
            deadline.cancel()
            browser.process.terminate()
            browser.process.wait()
