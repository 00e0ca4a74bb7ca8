#!/usr/bin/env -S python3 -B
"""Runs the mouse past the board's edge in the built site. These strokes are too long for a page test."""
import math

from game import open_game

# These are road-3-4 and ring-5-1-8, from the textbook's formulas.
TURN = [math.tau * i / 3000 for i in range(3001)]
RADIUS = 800 / (3 * math.tau)
ARCHES = [(RADIUS * (3 * t + math.sin(3 * t)) - 400, -RADIUS * math.cos(3 * t)) for t in TURN]
FLOWER = [
    (295 / 3 * (2 * math.sin(t) + math.sin(4 * t)), 295 / 3 * (2 * math.cos(t) - math.cos(4 * t))) for t in TURN
]


def in_fours(route):
    places, due = [route[0]], 4
    for a, b in zip(route, route[1:]):
        length = math.dist(a, b)
        while due < length:
            places.append([p + (q - p) * due / length for p, q in zip(a, b)])
            due += 4
        due -= length
    return places + [route[-1]]


def follow(game, route):
    game.drag(in_fours(route), per_frame=10)


with open_game() as game:
    # A slip ends at the edge, so all of it can be rubbed out.
    for is_mended, expected in [(False, [95, 100]), (True, [100, 100])]:
        game.visit("/?puzzle=road-3-4")
        follow(game, ARCHES + [(800, -42)])
        assert (ends := [stroke[-1] for stroke in game.ink()]) == [[490, -42]], ends
        if is_mended:
            game.press("Eraser")
            follow(game, [(420, -42), (490, -42)])
        game.roll()
        assert (marks := game.marks()) == expected, marks

    # A board that looks blank is blank.
    game.visit("/?puzzle=road-3-0")
    follow(game, [(400, 0), (700, 0)])
    game.press("Eraser")
    follow(game, [(400, 0), (488, 0)])
    assert game.ink() == []
    disabled = game.texts("button:disabled")
    assert "Eraser" in disabled and "Roll the wheel" in disabled, disabled
    assert game.texts(".tools [aria-pressed=true]") == []

    # A loop that pokes over the edge is still a loop, in one stroke.
    game.visit("/?puzzle=ring-5-1-8")
    follow(game, [(1.15 * x, 1.15 * y) for x, y in FLOWER])
    assert (tops := [min(y for _, y in stroke) for stroke in game.ink()]) == [-325], tops
    assert game.texts(".reading strong") == ["5 loops and no sharp points"]
    game.roll()
    assert game.marks()[1] == 100
