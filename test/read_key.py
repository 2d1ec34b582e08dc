#!/usr/bin/env python3
"""Follows the built program's keys through their puzzles, from what a reader sees in gray.
Usage: read_key.py [FIRST_SEED LAST_SEED]"""
from collections import namedtuple
from itertools import groupby

from picture import distance_to_edge, place, ring
from printed_town import DARK, LEGEND_WORDS, LIGHT, Town, find_signs, in_letters, label_of, with_counts
from program import SIZES, draw, run, town_name, towns_to_check

SIGN_REACH = {"Sun gate": 18.5, "Moon gate": 14.5, "Bell tower": 28}
LANE_WIDTH = 11

Stretch = namedtuple("Stretch", "hour steps retraced squares")

# Each has a stretch with a gate at every second step, which leaves little room for an arrow.
GATED_KEYS = [(14, "small"), (852, "small")]

# Towns with a gate out. All but the first two need a tie for their key.
OPENED = [
    (85, "small", "6,3,S"), (1, "medium", "6,6,E"),
    (289, "small", "2,1,S"), (2, "medium", "1,3,S"), (4, "large", "10,7,E"),
]


def hour_of(grays):
    return "day" if min(grays) > LIGHT else "night" if max(grays) < DARK else None


def nearest_edge(line, point):
    return min(zip(line, line[1:]), key=lambda edge: distance_to_edge(point, *edge))


def distance_to(line, point):
    return distance_to_edge(point, *nearest_edge(line, point))


class Key:
    """What the key's map adds to the puzzle's: lines, arrows on them, and numbers in circles."""

    def __init__(self, picture, town):
        self.picture, self.town = picture, town
        legend_top = label_of(picture, "Sun gate").at.imag - 20
        self.numbers, self.listed_numbers = [], []
        for label in picture.labels:
            if label.text.isdigit():
                (self.numbers if label.at.imag < legend_top else self.listed_numbers).append(label)

        def on_map(shapes):
            return {shape for shape in shapes if 0 < shape.outlines[0][0].imag < legend_top}

        # The key has the puzzle's map, with the same signs showing, and leaves out only the dots.
        key_shapes, puzzle_shapes = on_map(picture.shapes), on_map(town.picture.shapes)
        assert len(puzzle_shapes - key_shapes) == len(town.middles), "the key has another map"
        assert find_signs(picture) == town.signs, "the key hides a sign"

        added = {line for shape in key_shapes - puzzle_shapes for line in shape.outlines}
        self.lines = [line for line in added if line[0] != line[-1]]
        arrows = [line[:3] for line in added if line[0] == line[-1] and len(line) == 4]
        assert len(added) == len(self.lines) + len(arrows) + len(self.numbers), "a stray mark"
        self.squares = {
            line: [square for square, _ in groupby(map(town.square_at, line))] for line in self.lines
        }
        self.arrows_on = self.by_line(arrows, lambda arrow: sum(arrow) / 3)
        self.numbers_on = self.by_line(self.numbers, lambda label: label.frame.origin)

    def by_line(self, marks, center):
        found = {line: [] for line in self.lines}
        for mark in marks:
            line = min(self.lines, key=lambda line: distance_to(line, center(mark)))
            assert distance_to(line, center(mark)) < self.town.scale, "a mark is off its line"
            found[line].append(mark)
        return found

    def hour_of_number(self, label):
        return hour_of([self.picture.gray_at(place(label.frame, p)) for p in ring(8, 12)])

    def line_numbered(self, number, hour):
        labels = [label for label in self.numbers if label.text == str(number)]
        assert len(labels) == 1, f"the map has {len(labels)} of number {number}"
        [label] = labels
        [line] = [line for line in self.lines if self.numbers_on[line] == [label]]
        assert self.hour_of_number(label) == hour, f"number {number} is in the wrong shade"
        assert self.town.square_at(label.frame.origin) in self.squares[line][:2]
        assert self.arrows_on[line], f"stretch {number} has no arrow"
        for arrow in self.arrows_on[line]:
            self.check_arrow(arrow, line)
        return line

    def check_arrow(self, arrow, line):
        center, tip = sum(arrow) / 3, min(arrow, key=lambda corner: distance_to(line, corner))
        a, b = nearest_edge(line, center)
        assert ((tip - center) / (b - a)).real > 0, "an arrow points backward"
        assert not any(map(self.is_under_sign, arrow)), "an arrow is under a sign"
        contrast = self.picture.gray_at(center) - self.picture.gray_at(2 * tip - center)
        assert abs(contrast) > 150, "an arrow doesn't show"

    def is_under_sign(self, point):
        return any(
            abs(sign.origin - point) < SIGN_REACH[name] * sign.scale
            for name, signs in self.town.signs.items()
            for sign in signs
        )

    def lane(self, line, here, there):
        """Returns spots along the line, in the alley between two squares."""
        border = self.town.border(here, there - here)
        a, b = nearest_edge(line, border)
        middle = a + (b - a) * ((border - a) / (b - a)).real
        assert abs(middle - border) < (20 - LANE_WIDTH / 2) * self.town.scale, "a line hits a wall"
        return [middle + (b - a) / abs(b - a) * self.town.scale * n for n in (0, -12, -6, 6, 12)]

    def unshared_spots(self, line):
        """Returns spots along the line in the squares that it has to itself. In the others, two
        lines may have to cross."""
        shared = {square for other in self.lines if other != line for square in self.squares[other]}
        return [point for point in line if self.town.square_at(point) not in shared]

    def hour_of_line(self, line, spots):
        """Looks across the line at each spot that isn't under a sign, or one of its own marks."""
        marks = [(sum(arrow) / 3, 6) for arrow in self.arrows_on[line]]
        marks += [(label.frame.origin, 12) for label in self.numbers_on[line]]
        grays, scale = [], self.town.scale
        for spot in spots:
            if not self.is_under_sign(spot) and all(abs(spot - at) > r * scale for at, r in marks):
                a, b = nearest_edge(line, spot)
                aside = 1j * (b - a) / abs(b - a) * scale
                grays += [self.picture.gray_at(spot + aside * n) for n in (-3, 0, 3)]
        return hour_of(grays)


def follow(key, town):
    """Walks the numbered lines by the rules. Returns a Stretch for each."""
    here, hour, lanes, stretches = town.entrance, "day", {}, []
    assert len(key.numbers) == len(key.lines)
    for number in range(1, len(key.lines) + 1):
        line = key.line_numbered(number, hour)
        squares, spots, retraced = key.squares[line], key.unshared_spots(line), 0
        assert squares[0] == here, f"stretch {number} starts in the wrong place"
        assert not town.bells.intersection(squares[1:-1]), f"stretch {number} ignores a bell"
        assert squares[-1] in town.bells or number == len(key.lines)
        for a, b in zip(squares, squares[1:]):
            assert town.lets_through(a, b, hour == "day"), f"stretch {number} is stopped at {a}"
            middle, *others = key.lane(line, a, b)
            spots += [middle, *others]
            earlier = lanes.setdefault(frozenset((a, b)), [])
            assert all(abs(lane - middle) > LANE_WIDTH * town.scale for lane in earlier)
            retraced += len(earlier) > 0
            earlier.append(middle)
        assert key.hour_of_line(line, spots) == hour, f"stretch {number} doesn't look like {hour}"
        stretches.append(Stretch(hour, len(squares) - 1, retraced, squares))
        here, hour = squares[-1], "night" if hour == "day" else "day"
    assert here == town.exit
    return stretches


def count_steps(stretches):
    return sum(stretch.steps for stretch in stretches)


def count_double_backs(stretches):
    return sum(stretch.retraced >= 3 for stretch in stretches)


def check_walk(stretches, town, size):
    assert count_steps(stretches) == town.fewest_steps(may_ring=True)
    assert count_double_backs(stretches) >= SIZES[size].key_double_backs


def check_page_text(key, stretches, name):
    picture, steps = key.picture, count_steps(stretches)
    listed = [f"{stretch.steps} steps by {stretch.hour}" for stretch in stretches]
    expected = [
        "Alleys That Change at Dusk",
        f"Key to {name}",
        f"· Shortest walk: {steps} steps, doubling back {count_double_backs(stretches)} times",
        "IN OUT",
        *LEGEND_WORDS,
        *(f"{number} {text}" for number, text in enumerate(listed, 1)),
    ]
    printed = " ".join(label.text for label in picture.labels if label not in key.numbers)
    assert printed == " ".join(expected), printed
    assert all(picture.is_legible(label) for label in picture.labels), "some words can't be read"
    for label, stretch, text in zip(key.listed_numbers, stretches, listed, strict=True):
        beside = min(picture.labels, key=lambda other: abs(other.at - label.at - 20))
        assert beside.text == text, f"{label.text} is beside {beside.text}"
        assert key.hour_of_number(label) == stretch.hour, f"the list has {label.text} in the wrong shade"


def check_key_in_words(words, stretches, town, name):
    expected = [f"{name}: {count_steps(stretches)} steps"]
    for number, stretch in enumerate(stretches, 1):
        expected.append(f"{number}. By {stretch.hour}: {with_counts(in_letters(stretch.squares))}")
    expected.append(f"Perfect walks: {len(town.shortest_walks())}")
    assert words.splitlines() == expected


def check(seed, size, gate=None):
    arguments = [seed, "--size", size, *(["--open", gate] if gate else [])]
    town = Town(draw(*arguments))
    key = Key(draw(*arguments, "--key"), town)
    stretches, name = follow(key, town), town_name(seed, town.side, gate)
    check_walk(stretches, town, size)
    check_page_text(key, stretches, name)
    check_key_in_words(run(*arguments, "--words"), stretches, town, name)


for case in towns_to_check(default_seeds=(1, 3)) + GATED_KEYS + OPENED:
    print("checking seed", *case, flush=True)
    check(*case)
