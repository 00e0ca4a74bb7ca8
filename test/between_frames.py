#!/usr/bin/env -S python3 -B
"""Checks that the places which a browser reports between frames reach the stroke.

A page test can't send a move that has other moves inside it, so this plays the built site.
"""
import math

from game import open_game

# The first puzzle's two arches, from the textbook's formula.
ARCHES = [
    [round(63.66 * (t + math.sin(t)) - 400), round(-63.66 * math.cos(t))]
    for t in (math.tau * i / 24 for i in range(49))
]


def play_arches(game, per_frame):
    game.drag(ARCHES, per_frame)
    warned = game.texts(".warning") != []
    game.roll()
    [ink], marks = game.ink(), game.marks()
    game.press("Try again")
    return {"ink": ink, "marks": marks, "warned": warned}


with open_game() as game:
    slow = play_arches(game, per_frame=1)
    assert slow["marks"] == [100, 100] and len(slow["ink"]) > 40, slow
    assert all(place in ARCHES for place in slow["ink"]), slow
    for per_frame in [8, 48]:
        quick = play_arches(game, per_frame)
        assert quick == slow, (per_frame, quick)

    # With the places between frames, these arches are slow enough. Without them, they wouldn't be.
    assert not slow["warned"], slow

    # A browser that can't give those places still draws, through the last place of each frame.
    game.tab.run("delete PointerEvent.prototype.getCoalescedEvents")
    coarse = play_arches(game, per_frame=8)
    assert coarse["ink"] == ARCHES[::8] and coarse["marks"] != slow["marks"], coarse
    assert coarse["warned"], coarse
