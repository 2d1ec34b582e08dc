#!/usr/bin/env python3
"""Checks what the built program's contest sheets add to their puzzles."""
from printed_town import DARK, EAST, LIGHT, NORTH, SOUTH, WEST, label_of
from program import SIZES, draw

NOTE = (
    "To enter, write down your walk from the dot at IN. "
    "N, E, S and W are each one step, and N is up the page. "
    "A count just before a letter repeats it, so 3W is WWW. "
    "Spaces and commas between moves mean nothing."
)


def as_printed(labels):
    return [(label.text, label.at, label.gray, label.size) for label in labels]


def additions(seed, size):
    puzzle, contest = draw(seed, "--size", size), draw(seed, "--size", size, "--contest")

    # The puzzle is all there, on a longer sheet of paper.
    shape_count, label_count = len(puzzle.shapes), len(puzzle.labels)
    assert contest.shapes[1:shape_count] == puzzle.shapes[1:], "the contest has another map"
    assert as_printed(contest.labels[:label_count]) == as_printed(puzzle.labels)

    # All that's new is below it. text_fits.py checks that the words fit, and are clear of the compass.
    shapes, labels = contest.shapes[shape_count:], contest.labels[label_count:]
    points = [point for shape in shapes for line in shape.outlines for point in line]
    for point in points + [label.at - 1j * label.size for label in labels]:
        assert 0 < point.real < contest.corner.real, "something is off the page"
        assert puzzle.corner.imag < point.imag < contest.corner.imag, "something covers the puzzle"
    assert " ".join(label.text for label in labels) == f"N E S W {NOTE}"
    assert all(contest.is_legible(label) for label in labels), "some words can't be read"

    center = label_of(contest, "N").frame.origin
    for letter, heading in zip("NESW", (NORTH, EAST, SOUTH, WEST)):
        offset = label_of(contest, letter).at - 6j - center
        assert abs(offset / abs(offset) - heading) < 0.05, f"{letter} is on the wrong side"
        gray = contest.gray_at(center + 11 * heading)
        assert gray < DARK if letter == "N" else gray > LIGHT, "the needle doesn't point north"
    return shapes, as_printed(labels)


# What's the same for every town can't give away a key.
first, *others = [additions(seed, size) for seed in (1, 85) for size in SIZES]
assert all(other == first for other in others), "the compass or the note depends on the town"
