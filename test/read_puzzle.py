#!/usr/bin/env python3
"""Solves the built program's puzzles from what a reader sees in gray.
Usage: read_puzzle.py [FIRST_SEED LAST_SEED]"""
from pathlib import Path

from printed_town import LEGEND_WORDS, Town
from program import SIZES, draw, town_name, towns_to_check

# These are the rules that `Town.fewest_steps` and src/walking.stet follow.
RULES = (
    "You enter by day. A bell rings every time you step onto its tower. You may turn back anywhere, "
    "and leave at either hour. A step takes you to the next dot or tower. "
    "Count from the dot at IN to the dot at OUT."
)


def check(seed, size):
    puzzle = draw(seed, "--size", size)
    town = Town(puzzle)
    side, towers, gate_pairs, _ = SIZES[size]
    assert town.side == side and len(town.bells) == towers
    suns, moons = len(town.signs["Sun gate"]), len(town.signs["Moon gate"])
    assert suns == moons == gate_pairs, f"the map shows {suns} suns and {moons} moons"
    assert town.fewest_steps(may_ring=False) is None, "the town needs no bell"
    fewest = min(map(town.double_backs, town.shortest_walks()))
    assert fewest >= 3, f"a shortest walk doubles back only {fewest} times"

    steps = town.fewest_steps(may_ring=True)
    subtitle = f"{town_name(seed, side)} · Can you cross the town in {steps} steps?"
    words = ["Alleys That Change at Dusk", subtitle, "IN", "OUT", *LEGEND_WORDS, RULES]
    printed = " ".join(label.text for label in puzzle.labels)
    assert printed == " ".join(words), printed
    assert all(puzzle.is_legible(label) for label in puzzle.labels), "some words can't be read"

    # src/designer.tests has the same sketches, so this is the very town that was solved.
    if seed == 1:
        assert town.sketch() == (Path(__file__).parent / f"towns/{size}-1.txt").read_text()


for seed, size in towns_to_check(default_seeds=(1, 3)):
    print(f"checking seed {seed}, {size}", flush=True)
    check(seed, size)
