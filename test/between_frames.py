#!/usr/bin/env python3
"""Checks that the places which a browser reports between frames reach the stroke.

A page test can't send a move that has other moves inside it, so this drives the built site in
Chromium, through its DevTools pipe.
"""
import functools, http.server, itertools, json, math, os, shutil, signal, socket
import subprocess, sys, tempfile, threading, time

# The first puzzle's two arches, from the textbook's formula.
ARCHES = [
    [round(63.66 * (t + math.sin(t)) - 400), round(-63.66 * math.cos(t))]
    for t in (math.tau * i / 24 for i in range(49))
]

# Draws through some places, with so many of them in each frame, and then rolls the wheel.
PLAY = """async (places, per_frame) => {
  const find = async (look) => {
    while (!look()) await new Promise((resume) => setTimeout(resume, 20));
    return look();
  };
  const click = async (label) => (await find(() => [...document.querySelectorAll("button")]
    .find((button) => button.textContent.trim() == label && !button.disabled))).click();
  const board = await find(() => document.querySelector("#board.open"));
  const event = (type, [x, y], coalescedEvents = []) => {
    const pixel = new DOMPoint(x, y).matrixTransform(board.getScreenCTM());
    return new PointerEvent(type, {
      bubbles: true, pointerId: 1, pointerType: "mouse", isPrimary: true,
      clientX: pixel.x, clientY: pixel.y, coalescedEvents,
    });
  };

  board.dispatchEvent(event("pointerdown", places[0]));
  for (let i = 1; i < places.length; i += per_frame) {
    const passed = places.slice(i, i + per_frame);
    const moves = passed.map((place) => event("pointermove", place));
    board.dispatchEvent(event("pointermove", passed.at(-1), moves));
  }
  board.dispatchEvent(event("pointerup", places.at(-1)));

  await find(() => document.querySelector(".reading strong"));
  const warned = document.querySelector(".warning") != null;
  await click("Roll the wheel");
  await click("Skip to the end");
  await find(() => document.querySelector(".mark"));
  const ink = document.querySelector(".ink").getAttribute("d");
  const marks = [...document.querySelectorAll(".mark b")].map((mark) => Number(mark.textContent));
  await click("Try again");
  return { ink: ink.slice(1).split("L").map((pair) => pair.split(" ").map(Number)), marks, warned };
}"""


class QuietHandler(http.server.SimpleHTTPRequestHandler):
    def log_message(self, *_):
        pass


class Tab:
    def __init__(self, pipe):
        self.pipe, self.unread, self.ids, self.session = pipe, b"", itertools.count(1), {}
        target = self.call("Target.createTarget", url="about:blank")
        self.session = self.call("Target.attachToTarget", flatten=True, **target)

    def call(self, method, **params):
        request = {"id": next(self.ids), "method": method, "params": params, **self.session}
        self.pipe.sendall(json.dumps(request).encode() + b"\0")
        while True:
            while b"\0" not in self.unread:
                self.unread += self.pipe.recv(65536) or sys.exit("Chromium has gone")
            message, self.unread = self.unread.split(b"\0", 1)
            reply = json.loads(message)
            if reply.get("id") == request["id"]:
                assert "error" not in reply, reply
                return reply["result"]

    def run(self, code):
        outcome = self.call("Runtime.evaluate", expression=code, awaitPromise=True, returnByValue=True)
        assert "exceptionDetails" not in outcome, outcome
        return outcome["result"].get("value")

    def play(self, per_frame):
        return self.run(f"({PLAY})({json.dumps(ARCHES)}, {per_frame})")


def check(tab, url):
    tab.call("Emulation.setDeviceMetricsOverride", width=1280, height=800, deviceScaleFactor=1, mobile=False)
    tab.call("Page.navigate", url=url)
    while tab.run("location.href") == "about:blank":
        time.sleep(0.05)

    slow = tab.play(per_frame=1)
    assert slow["marks"] == [100, 100] and len(slow["ink"]) > 40, slow
    assert all(place in ARCHES for place in slow["ink"]), slow
    for per_frame in [8, 48]:
        quick = tab.play(per_frame)
        assert quick == slow, (per_frame, quick)

    # With the places between frames, these arches are slow enough. Without them, they wouldn't be.
    assert not slow["warned"], slow

    # A browser that can't give those places still draws, through the last place of each frame.
    tab.run("delete PointerEvent.prototype.getCoalescedEvents")
    coarse = tab.play(per_frame=8)
    assert coarse["ink"] == ARCHES[::8] and coarse["marks"] != slow["marks"], coarse
    assert coarse["warned"], coarse


def in_chromium(check):
    names = [os.environ.get("CHROME_PATH"), os.environ.get("CHROME"), "chromium", "google-chrome"]
    chromium = next(filter(None, map(shutil.which, filter(None, names))), None)
    if chromium is None:
        sys.exit("This test needs Chromium, as the page tests do.")

    handler = functools.partial(QuietHandler, directory=os.environ["SITE"])
    server = http.server.ThreadingHTTPServer(("127.0.0.1", 0), handler)
    threading.Thread(target=server.serve_forever, daemon=True).start()

    ours, theirs = socket.socketpair()
    ours.settimeout(60)
    with tempfile.TemporaryDirectory(ignore_cleanup_errors=True) as profile:
        flags = ["--headless", "--remote-debugging-pipe", f"--user-data-dir={profile}"]
        if os.environ.get("STET_NO_BROWSER_SANDBOX"):
            flags.append("--no-sandbox")

        # Chromium reads its orders from descriptor 3, and answers on 4.
        command = ["sh", "-c", 'exec "$@" 3<&0 4>&0 </dev/null >/dev/null 2>&1', "sh", chromium, *flags]
        browser = subprocess.Popen(command, stdin=theirs, start_new_session=True)
        theirs.close()
        try:
            check(Tab(ours), f"http://127.0.0.1:{server.server_port}/")
        finally:
            os.killpg(browser.pid, signal.SIGKILL)
            browser.wait()


if __name__ == "__main__":
    in_chromium(check)
