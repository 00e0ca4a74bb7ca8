#!/usr/bin/env -S python3 -B
"""Plays a whole challenge by pointer in the built site, beside nine others full of long sketches."""
import itertools, json, math

from game import open_game

CODES = ["road-3-4", "hills-2-2-2", "ring-5-1-7", "wheel-3-1-4", "peg-2-3-2"]
LINK = "/?challenge=" + ",".join(CODES)

# As many bends as a slow mouse leaves along the longest curve.
BENDS = 3000


def trace_of(game, code):
    """Looks the curve up in free play, and gives places on it that are at most 6 apart."""
    game.visit(f"/?puzzle={code}")
    game.drag([[0, 0], [20, 0]])
    game.roll()
    [curve] = game.paths(".truth")
    places = curve[:1]
    for place, following in zip(curve[1:], curve[2:]):
        if math.dist(places[-1], following) > 6:
            places.append(place)
    return places + curve[-1:]


def fill_shelf(game):
    game.visit(LINK)
    lineup = json.loads(game.tab.run("localStorage.challenges"))["kept"][0]["lineup"]
    angles = (math.tau * i / BENDS for i in range(BENDS))
    bends = [{"x": round(300 * math.sin(3 * t)), "y": round(200 * math.cos(2 * t))} for t in angles]
    go = {"sketch": [{"stroke": {"bends": bends, "tip": bends[0]}}], "marks": {"closeness": 1, "shape": 2}}
    others = itertools.islice(itertools.permutations(lineup), 1, 10)
    shelf = {"kept": [{"lineup": other, "goes": [go] * 5} for other in others]}
    game.tab.run(f"void (localStorage.challenges = JSON.stringify({json.dumps(shelf)}))")


with open_game() as game:
    trace = [trace_of(game, code) for code in CODES[::2]]
    sketches = [trace[0], [[-470, -225], [-450, -225]], trace[1], [[-310, -310], [-290, -310]], trace[2]]
    fill_shelf(game)

    game.visit(LINK)
    for index, places in enumerate(sketches):
        game.drag(places)
        game.roll()
        assert (marks := game.marks()) == ([0, 0] if index % 2 else [100, 100]), (index, marks)
        game.press("Next" if index < 4 else "Summary")

    game.visit(LINK)
    assert (totals := game.texts(".totals dd")) == ["300 of 500", "300 of 500", "9 of 15"], totals
    game.press("Challenge")
    assert (listed := game.texts(".entry strong")) == ["5 of 5 handed in"] * 10, listed
