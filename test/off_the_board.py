#!/usr/bin/env python3
"""Runs the mouse past the board's edge in the built site. These strokes are too long for a page test."""
import json, math, sys, time

sys.dont_write_bytecode = True
from between_frames import in_chromium
from long_rub import HELPERS

# These are road-3-4 and ring-5-1-8, from the textbook's formulas.
TURN = [math.tau * i / 3000 for i in range(3001)]
RADIUS = 800 / (3 * math.tau)
ARCHES = [(RADIUS * (3 * t + math.sin(3 * t)) - 400, -RADIUS * math.cos(3 * t)) for t in TURN]
FLOWER = [
    (295 / 3 * (2 * math.sin(t) + math.sin(4 * t)), 295 / 3 * (2 * math.cos(t) - math.cos(4 * t))) for t in TURN
]


def in_fours(route):
    places, due = [route[0]], 4
    for a, b in zip(route, route[1:]):
        length = math.dist(a, b)
        while due < length:
            places.append([p + (q - p) * due / length for p, q in zip(a, b)])
            due += 4
        due -= length
    return places + [route[-1]]


def check(tab, url):
    tab.call("Emulation.setDeviceMetricsOverride", width=1280, height=800, deviceScaleFactor=1, mobile=False)

    def visit(code):
        tab.run("window.is_old = true")
        tab.call("Page.navigate", url=f"{url}?puzzle={code}")
        while not tab.run("!window.is_old && document.querySelector('#board') != null"):
            time.sleep(0.01)
        tab.run(HELPERS)

    def drag(route):
        return tab.run(f"drag({json.dumps(in_fours(route))}, 10).then(ink)")

    def rub(route):
        tab.run("press('Eraser')")
        return drag(route)

    def marks():
        return tab.run("result().then(() => all('.mark b').map((mark) => Number(mark.textContent)))")

    # A slip ends at the edge, so all of it can be rubbed out.
    for is_mended, expected in [(False, [95, 100]), (True, [100, 100])]:
        visit("road-3-4")
        ends = [stroke[-1] for stroke in drag(ARCHES + [(800, -42)])]
        assert ends == [[490, -42]], ends
        if is_mended:
            rub([(420, -42), (490, -42)])
        assert (got := marks()) == expected, got

    # A board that looks blank is blank.
    visit("road-3-0")
    drag([(400, 0), (700, 0)])
    assert rub([(400, 0), (488, 0)]) == []
    disabled = tab.run("all('button:disabled').map((button) => button.textContent.trim())")
    assert "Eraser" in disabled and "Roll the wheel" in disabled, disabled
    assert tab.run("all('.tools [aria-pressed=true]').length") == 0

    # A loop that pokes over the edge is still a loop, in one stroke.
    visit("ring-5-1-8")
    tops = [min(y for _, y in stroke) for stroke in drag([(1.15 * x, 1.15 * y) for x, y in FLOWER])]
    assert tops == [-325], tops
    assert tab.run("all('.reading strong')[0].textContent") == "5 loops and no sharp points"
    assert marks()[1] == 100


in_chromium(check)
