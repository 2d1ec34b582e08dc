#!/usr/bin/env python3
"""Compares the built program's puzzles with and without --open, from what a reader sees in gray."""
from printed_town import HEADING_OF, Town
from program import draw, town_name

BAR_REACH = 26  # A gate's bar spans an alley that's 40 wide, and its sign is smaller.


def check(seed, size, gate, name):
    before = Town(draw(seed, "--size", size))
    after = Town(draw(seed, "--size", size, "--open", gate))
    row, column, side = gate.split(",")
    square, heading = complex(int(column) - 1, int(row) - 1), HEADING_OF[side.upper()]
    assert after.ways == before.ways | {frozenset((square, square + heading)): "open"} != before.ways

    def is_in_the_alley(shape):
        middle = before.border(square, heading)
        return all(abs(point - middle) < BAR_REACH * before.scale for point in sum(shape.outlines, ()))

    kept = [shape for shape in before.picture.shapes if not is_in_the_alley(shape)]
    assert after.picture.shapes == kept, "just the bar and the sign should be gone"

    steps = after.fewest_steps(may_ring=True)
    words = [label.text for label in before.picture.labels]
    words[1] = f"{town_name(seed, after.side, name)} · Can you cross the town in {steps} steps?"
    assert [label.text for label in after.picture.labels] == words

    assert after.fewest_steps(may_ring=False) is None, "the town needs no bell"
    assert min(map(after.double_backs, after.shortest_walks())) >= 3


check(85, "small", "6,3,S", "6,3,S")
check(85, "small", "7,3,N", "6,3,S")
check(85, "small", "6,2,w", "6,1,E")
check(1, "medium", "6,6,E", "6,6,E")
check(4, "large", "10,8,W", "10,7,E")
