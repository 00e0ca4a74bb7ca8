#!/usr/bin/env python3
"""Rubs a long scribble into many pieces in the built site, and then draws just those pieces."""
import json, math, sys, time

sys.dont_write_bytecode = True
from between_frames import in_chromium

# This is 30 roads long.
SCRIBBLE = [[round(400 * math.sin(i / 71)), round(200 * math.sin(i / 47))] for i in range(5000)]

# The eraser goes up and down the board, with 4 between places.
RUB = [
    [x + y / 8, y] for x in range(-360, 361, 180) for y in [*range(-220, 220, 4)][:: 1 if x % 360 else -1]
]

HELPERS = """
window.all = (selector) => [...document.querySelectorAll(selector)];
window.drawn = () => new Promise((resume) => requestAnimationFrame(() => setTimeout(resume)));
window.press = (label) => {
  all("button").find((button) => button.textContent.trim() == label).click();
  return drawn();
};
window.ink = () => all(".ink").map((path) =>
  path.getAttribute("d").slice(1).split("L").map((pair) => pair.split(" ").map(Number)));
window.drag = (places, per_frame) => {
  const board = document.querySelector("#board");
  const event = (type, [x, y], coalescedEvents = []) => {
    const pixel = new DOMPoint(x, y).matrixTransform(board.getScreenCTM());
    return new PointerEvent(type, {
      bubbles: true, pointerId: 1, pointerType: "mouse", clientX: pixel.x, clientY: pixel.y,
      coalescedEvents,
    });
  };
  board.dispatchEvent(event("pointerdown", places[0]));
  for (let i = 1; i < places.length; i += per_frame) {
    const passed = places.slice(i, i + per_frame);
    board.dispatchEvent(event("pointermove", passed.at(-1), passed.map((it) => event("pointermove", it))));
  }
  board.dispatchEvent(event("pointerup", places.at(-1)));
  return drawn();
};
window.result = async () => {
  const reading = document.querySelector(".reading").textContent;
  await press("Roll the wheel");
  await press("Skip to the end");
  return [reading, ...all(".mark").map((mark) => mark.textContent)];
};
"""


def check(tab, url):
    tab.call("Emulation.setDeviceMetricsOverride", width=1280, height=800, deviceScaleFactor=1, mobile=False)
    tab.call("Page.navigate", url=url)
    while not tab.run("document.querySelector('#board') != null"):
        time.sleep(0.01)
    tab.run(HELPERS)

    def drag(places, per_frame=50):
        return tab.run(f"drag({json.dumps(places)}, {per_frame}).then(ink)")

    whole = drag(SCRIBBLE)
    tab.run("press('Eraser')")
    pieces = drag(RUB, per_frame=1)
    assert len(whole) == 1 and len(pieces) > 100, (len(whole), len(pieces))
    assert tab.run("press('Undo').then(ink)") == whole

    # The places between frames count for the eraser, as they do for the pen.
    assert drag(RUB, per_frame=50) == pieces

    rubbed = tab.run("result()")
    tab.run("press('Try again')")
    for piece in pieces:
        redrawn = drag(piece)
    assert redrawn == pieces
    assert len(rubbed) == 3 and tab.run("result()") == rubbed, rubbed


if __name__ == "__main__":
    in_chromium(check)
