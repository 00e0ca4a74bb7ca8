"""Serves the built site, and drives it in Chromium through the DevTools pipe.

This file and game.py have no #! line, so they aren't run as tests.
"""
import contextlib, functools, http.server, itertools, json, os, shutil, signal, socket
import subprocess, sys, tempfile, threading


class QuietHandler(http.server.SimpleHTTPRequestHandler):
    def log_message(self, *_):
        pass


class Tab:
    def __init__(self, pipe):
        self.pipe, self.unread, self.ids, self.session = pipe, b"", itertools.count(1), {}
        target = self.call("Target.createTarget", url="about:blank")
        self.session = self.call("Target.attachToTarget", flatten=True, **target)

    def call(self, method, **params):
        request = {"id": next(self.ids), "method": method, "params": params, **self.session}
        self.pipe.sendall(json.dumps(request).encode() + b"\0")
        while True:
            while b"\0" not in self.unread:
                self.unread += self.pipe.recv(65536) or sys.exit("Chromium has gone")
            message, self.unread = self.unread.split(b"\0", 1)
            reply = json.loads(message)
            if reply.get("id") == request["id"]:
                assert "error" not in reply, reply
                return reply["result"]

    def run(self, code):
        outcome = self.call("Runtime.evaluate", expression=code, awaitPromise=True, returnByValue=True)
        assert "exceptionDetails" not in outcome, outcome
        return outcome["result"].get("value")


def serve_site():
    """Gives the site's address. The server stops when the script does."""
    handler = functools.partial(QuietHandler, directory=os.environ["SITE"])
    server = http.server.ThreadingHTTPServer(("127.0.0.1", 0), handler)
    threading.Thread(target=server.serve_forever, daemon=True).start()
    return f"http://127.0.0.1:{server.server_port}"


@contextlib.contextmanager
def open_tab():
    """Gives a blank tab, in a browser that has nothing stored."""
    names = [os.environ.get("CHROME_PATH"), os.environ.get("CHROME"), "chromium", "google-chrome"]
    chromium = next(filter(None, map(shutil.which, filter(None, names))), None)
    if chromium is None:
        sys.exit("This test needs Chromium, as the page tests do.")

    ours, theirs = socket.socketpair()
    ours.settimeout(60)
    with tempfile.TemporaryDirectory(ignore_cleanup_errors=True) as profile:
        flags = ["--headless", "--remote-debugging-pipe", f"--user-data-dir={profile}"]
        if os.environ.get("STET_NO_BROWSER_SANDBOX"):
            flags.append("--no-sandbox")

        # Chromium reads its orders from descriptor 3, and answers on 4.
        command = ["sh", "-c", 'exec "$@" 3<&0 4>&0 </dev/null >/dev/null 2>&1', "sh", chromium, *flags]
        browser = subprocess.Popen(command, stdin=theirs, start_new_session=True)
        theirs.close()
        try:
            yield Tab(ours)
        finally:
            os.killpg(browser.pid, signal.SIGKILL)
            browser.wait()
