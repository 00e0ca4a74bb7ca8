#!/usr/bin/env python3
"""Plays a whole challenge by pointer in the built site, beside nine others full of long sketches."""
import itertools, json, math, sys, time

sys.dont_write_bytecode = True
from between_frames import in_chromium

CODES = "road-3-4,hills-2-2-2,ring-5-1-7,wheel-3-1-4,peg-2-3-2"

# As many bends as a slow mouse leaves along the longest curve.
BENDS = 3000

HELPERS = """
window.find = async (look) => {
  while (!look()) await new Promise((resume) => setTimeout(resume, 5));
  return look();
};
window.all = (selector) => [...document.querySelectorAll(selector)];
window.press = async (label) => (await find(() => all("button")
  .find((button) => button.textContent.trim() == label && !button.disabled))).click();
window.play = async (places) => {
  const board = await find(() => document.querySelector("#board.open"));
  const send = (type, [x, y]) => {
    const pixel = new DOMPoint(x, y).matrixTransform(board.getScreenCTM());
    board.dispatchEvent(new PointerEvent(type, {
      bubbles: true, pointerId: 1, pointerType: "mouse", clientX: pixel.x, clientY: pixel.y,
    }));
  };
  places.forEach((place, i) => send(i == 0 ? "pointerdown" : "pointermove", place));
  send("pointerup", places.at(-1));
  await press("Roll the wheel");
  await press("Skip to the end");
  await find(() => document.querySelector(".mark"));
  return all(".mark b").map((mark) => Number(mark.textContent));
};
"""


def visit(tab, url):
    tab.run("window.is_old = true")
    tab.call("Page.navigate", url=url)
    while not tab.run("!window.is_old && document.querySelector('.kicker') != null"):
        time.sleep(0.01)
    tab.run(HELPERS)


def trace_of(tab, url, code):
    """Looks the curve up in free play, and gives places on it that are at most 6 apart."""
    visit(tab, f"{url}?puzzle={code}")
    tab.run("play([[0, 0], [20, 0]])")
    path = tab.run("document.querySelector('.truth').getAttribute('d')")
    curve = [[float(number) for number in pair.split()] for pair in path[1:].split("L")]
    places = curve[:1]
    for place, following in zip(curve[1:], curve[2:]):
        if math.dist(places[-1], following) > 6:
            places.append(place)
    return places + curve[-1:]


def fill_shelf(tab, url):
    visit(tab, f"{url}?challenge={CODES}")
    lineup = json.loads(tab.run("localStorage.challenges"))["kept"][0]["lineup"]
    angles = (math.tau * i / BENDS for i in range(BENDS))
    bends = [{"x": round(300 * math.sin(3 * t)), "y": round(200 * math.cos(2 * t))} for t in angles]
    go = {"sketch": [{"stroke": {"bends": bends, "tip": bends[0]}}], "marks": {"closeness": 1, "shape": 2}}
    others = itertools.islice(itertools.permutations(lineup), 1, 10)
    shelf = {"kept": [{"lineup": other, "goes": [go] * 5} for other in others]}
    tab.run(f"void (localStorage.challenges = JSON.stringify({json.dumps(shelf)}))")


def check(tab, url):
    tab.call("Emulation.setDeviceMetricsOverride", width=1280, height=800, deviceScaleFactor=1, mobile=False)
    trace = [trace_of(tab, url, code) for code in CODES.split(",")[::2]]
    sketches = [trace[0], [[-470, -225], [-450, -225]], trace[1], [[-310, -310], [-290, -310]], trace[2]]
    fill_shelf(tab, url)

    visit(tab, f"{url}?challenge={CODES}")
    for index, places in enumerate(sketches):
        marks = tab.run(f"play({json.dumps(places)})")
        assert marks == ([0, 0] if index % 2 else [100, 100]), (index, marks)
        tab.run(f"press('{'Next' if index < 4 else 'Summary'}')")

    visit(tab, f"{url}?challenge={CODES}")
    totals = tab.run("all('.totals dd').map((total) => total.textContent)")
    assert totals == ["300 of 500", "300 of 500", "9 of 15"], totals
    tab.run("press('Challenge')")
    listed = tab.run("find(() => all('.entry')[0]).then(() => all('.entry strong').map((it) => it.innerText))")
    assert listed == ["5 of 5 handed in"] * 10, listed


in_chromium(check)
