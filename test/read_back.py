#!/usr/bin/env python3
"""Solves the built program's pictures as a reader would, from their shapes alone, and checks each
key against its puzzle. Usage: read_back.py [FIRST_SEED LAST_SEED]"""
import math
import os
import re
import subprocess
import sys
from collections import deque
from xml.etree import ElementTree

SIDES = {"small": 7, "medium": 9, "large": 12}
LANE_WIDTH = 11


def draw(*arguments):
    return ElementTree.fromstring(subprocess.check_output([os.environ["PROGRAM"], *arguments]))


def of_class(svg, *names):
    return [element for element in svg.iter() if element.get("class") in names]


def points(text):
    return [(float(x), float(y)) for x, y in re.findall(r"(-?[\d.]+),(-?[\d.]+)", text)]


def positions(svg, name):
    return [points(element.get("transform"))[0] for element in of_class(svg, name)]


def halfway(a, b):
    return ((a[0] + b[0]) / 2, (a[1] + b[1]) / 2)


def is_inside(point, polygon):
    x, y = point
    crossings = sum(
        (ay > y) != (by > y) and x < ax + (y - ay) * (bx - ax) / (by - ay)
        for (ax, ay), (bx, by) in zip(polygon, polygon[1:] + polygon[:1])
    )
    return crossings % 2 == 1


class Town:
    """Squares are numbered as their dots are, and an alley is the set of its two ends."""

    def __init__(self, svg, dots):
        self.dots = dots
        houses = [points(house.get("points")) for house in of_class(svg, "house")]
        self.borders = {
            frozenset((a, b)): halfway(dots[a], dots[b])
            for a in range(len(dots))
            for b in range(a)
            if math.dist(dots[a], dots[b]) < 80
        }
        self.ways = {
            border: "open"
            for border, middle in self.borders.items()
            if not any(is_inside(middle, house) for house in houses)
        }
        for gate in ["sun-gate", "moon-gate"]:
            for position in positions(svg, gate):
                assert self.ways[self.border_at(position)] == "open"
                self.ways[self.border_at(position)] = gate
        self.bells = {self.square_at(position) for position in positions(svg, "bell")}
        [self.entrance] = map(self.square_at, positions(svg, "entrance"))
        [self.exit] = map(self.square_at, positions(svg, "exit"))

    def square_at(self, point):
        return min(range(len(self.dots)), key=lambda square: math.dist(self.dots[square], point))

    def border_at(self, point):
        return min(self.borders, key=lambda border: math.dist(self.borders[border], point))

    def lets_through(self, a, b, is_day):
        return self.ways.get(frozenset((a, b))) in ("open", "sun-gate" if is_day else "moon-gate")

    def fewest_steps(self, may_ring):
        queue, seen = deque([(self.entrance, True, 0)]), set()
        while queue:
            here, is_day, steps = queue.popleft()
            if here == self.exit:
                return steps
            for there in range(len(self.dots)):
                if self.lets_through(here, there, is_day) and (may_ring or there not in self.bells):
                    state = (there, is_day != (there in self.bells))
                    if state not in seen:
                        seen.add(state)
                        queue.append((*state, steps + 1))
        return None


def straight_runs(path):
    """Each step has one straight run, which comes after the lead-in or after a curve."""
    ends = [points(command)[-1] for command in re.findall(r"[MLC][^MLC]+", path.get("d"))]
    return list(zip(ends[1:-1:2], ends[2:-1:2]))


def follow_key(town, key):
    """Walks the key's lines by the rules, and returns their lengths and the times they double back."""
    here, is_day, lanes, lengths, double_backs = town.entrance, True, {}, [], 0
    for path in of_class(key, "day", "night"):
        runs, retraced = straight_runs(path), 0
        for start, end in runs:
            there = town.square_at(end)
            assert path.get("class") == ("day" if is_day else "night")
            assert town.square_at(start) == here and town.lets_through(here, there, is_day)
            earlier = lanes.setdefault(frozenset((here, there)), [])
            assert all(math.dist(lane, halfway(start, end)) > LANE_WIDTH for lane in earlier)
            retraced += len(earlier) > 0
            earlier.append(halfway(start, end))
            here, is_day = there, is_day != (there in town.bells)
        lengths.append(len(runs))
        double_backs += retraced >= 3
    assert here == town.exit
    return lengths, double_backs


def check(seed, size):
    puzzle, key = draw(str(seed), "--size", size), draw(str(seed), "--size", size, "--key")
    dots, side = positions(puzzle, "square"), SIDES[size]
    town = Town(puzzle, dots)
    assert len(dots) == side * side and len(town.borders) == 2 * side * (side - 1)
    assert vars(Town(key, dots)) == vars(town)

    # The rampart's two halves end on either side of the entrance and of the exit.
    east, west = [points(half.get("points")) for half in of_class(puzzle, "rampart")]
    assert town.square_at(halfway(west[-1], east[0])) == town.entrance
    assert town.square_at(halfway(east[-1], west[0])) == town.exit

    steps = town.fewest_steps(may_ring=True)
    assert town.fewest_steps(may_ring=False) is None
    lengths, double_backs = follow_key(town, key)
    assert sum(lengths) == steps and double_backs >= 3
    assert [int(entry.text.split()[0]) for entry in of_class(key, "itinerary")] == lengths
    assert f"in {steps} steps?" in "".join(puzzle.itertext())
    assert f"walk: {steps} steps, doubling back {double_backs} times" in "".join(key.itertext())


first, last = map(int, sys.argv[1:] or [1, 3])
for seed in range(first, last + 1):
    for size in SIDES:
        print(f"checking seed {seed}, {size}", flush=True)
        check(seed, size)
