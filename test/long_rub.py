#!/usr/bin/env -S python3 -B
"""Rubs a long scribble into many pieces in the built site, and then draws just those pieces."""
import math

from game import open_game

# This is 30 roads long.
SCRIBBLE = [[round(400 * math.sin(i / 71)), round(200 * math.sin(i / 47))] for i in range(5000)]

# The eraser goes up and down the board, with 4 between places.
RUB = [
    [x + y / 8, y] for x in range(-360, 361, 180) for y in [*range(-220, 220, 4)][:: 1 if x % 360 else -1]
]


def hand_in(game):
    """Gives what the page saw in the sketch, and then both marks with their working."""
    reading = game.texts(".reading")
    game.roll()
    return reading + game.texts(".mark")


with open_game() as game:
    game.drag(SCRIBBLE, per_frame=50)
    whole = game.ink()
    game.press("Eraser")
    game.drag(RUB, per_frame=1)
    pieces = game.ink()
    assert len(whole) == 1 and len(pieces) > 100, (len(whole), len(pieces))
    game.press("Undo")
    assert game.ink() == whole

    # The places between frames count for the eraser, as they do for the pen.
    game.drag(RUB, per_frame=50)
    assert game.ink() == pieces

    rubbed = hand_in(game)
    game.press("Try again")
    for piece in pieces:
        game.drag(piece, per_frame=50)
    assert game.ink() == pieces
    assert len(rubbed) == 3 and hand_in(game) == rubbed, rubbed
