#!/usr/bin/env python3
"""Marks ten thousand entries from the printed contest sheet, and compares the built program's marks.
Usage: mark_entries.py [FIRST_SEED LAST_SEED]"""
import os
import random
import tempfile
from functools import cache

from printed_town import HEADING_OF, HEADINGS, LETTERS, SOUTH, Town, in_letters, with_counts
from program import draw, run, title_and_key, towns_to_check

ENTRIES = 10_000
MAX_ADDED_SECONDS = 2


class Judge:
    def __init__(self, town):
        self.town, self.answers = town, [in_letters(walk) for walk in town.shortest_walks()]
        self.good_starts = {answer[:n] for answer in self.answers for n in range(len(answer) + 1)}
        self.steps_left = cache(lambda stop: town.fewest_steps(may_ring=True, start=stop))

    @cache
    def step(self, stop, heading):
        here, is_day = stop
        if self.town.lets_through(here, here + heading, is_day):
            return here + heading, is_day != (here + heading in self.town.bells)
        return None

    def mark(self, letters):
        stop, steps = (self.town.entrance, True), 0
        for letter in letters:
            here, heading = stop[0], HEADING_OF[letter]
            if (here, heading, steps + 1) == (self.town.exit, SOUTH, len(letters)):
                break
            stop, steps = self.step(stop, heading), steps + 1
            if not stop:
                way = self.town.ways.get(frozenset((here, here + heading)), "wall")
                return f"blocked at step {steps} by a {way.lower()}"
        if left := self.steps_left(stop):
            return f"ends {left} step{'s' * (left > 1)} from OUT"
        if letters[:steps] in self.answers:
            return f"perfect, {steps} steps"
        astray = next(n for n in range(steps + 1) if letters[:n] not in self.good_starts)
        return f"{steps} steps, {steps - len(self.answers[0])} too many, astray at step {astray}"

    def make_entry(self, rng):
        """A walk that heads for OUT but may wander, and then may be cut short or run on."""
        stop, letters, wandering = (self.town.entrance, True), "", rng.choice([0, 0.02, 0.2])
        while stop[0] != self.town.exit:
            options = [heading for heading in HEADINGS if self.step(stop, heading)]
            rng.shuffle(options)
            if rng.random() >= wandering:
                options.sort(key=lambda heading: self.steps_left(self.step(stop, heading)))
            stop, letters = self.step(stop, options[0]), letters + LETTERS[options[0]]
        end = rng.choice([len(letters), rng.randrange(len(letters))])
        return letters[:end] + "".join(rng.choices("NESW", k=rng.randrange(3)))


def marked(seed, size, lines, *options):
    """Returns the lines of the program's report, and how many seconds of work it took."""
    with tempfile.NamedTemporaryFile() as file:
        file.write(b"\n".join(lines))
        file.flush()
        start = os.times().children_user
        report = run(seed, "--size", size, *options, "--mark", file.name)
        return report.splitlines(), os.times().children_user - start


def check(seed, size, *options):
    judge, rng = Judge(Town(draw(seed, "--size", size, *options, "--contest"))), random.Random(seed)
    walks = [judge.make_entry(rng) for _ in range(ENTRIES // 5)] * 5
    marks = [judge.mark(walk) for walk in walks]
    perfect = sum(mark.startswith("perfect") for mark in marks)
    lines = [f"{i}: {rng.choice([str.lower, with_counts])(walk)}".encode() for i, walk in enumerate(walks)]
    report, seconds = marked(seed, size, lines, *options)
    title, _ = title_and_key(seed, "--size", size, *options)
    expected = [title, *(f"{i}: {mark}" for i, mark in enumerate(marks)), f"Perfect: {perfect} of {ENTRIES}"]
    for line, expected_line in zip(report, expected, strict=True):
        assert line == expected_line, f"{line}, but should be {expected_line}"
    _, bare_seconds = marked(seed, size, [], *options)
    assert seconds - bare_seconds < MAX_ADDED_SECONDS, f"marking added {seconds - bare_seconds} s"


def check_huge_entries():
    key = title_and_key(85, "--size", "small")[1].encode()
    lines = [
        b"Pacing: " + b"SN" * 5_000_000 + key,
        b"Bumping: " + b"99N" * 3_000_000,
        b"Counting: " + b"9" * 10_000_000 + b"S",
        b"Noise: " + random.Random(1).randbytes(10_000_000).translate(None, b"\r\n"),
        b"Key:" + key,
        ("\xa0 " * 2_000_000).join(["", "Spacing", ":", ""]).encode() + key,
    ]
    assert marked(85, "small", lines)[0] == [
        "No. 85 (7 × 7): 52 steps",
        "Pacing: 10000052 steps, 10000000 too many, astray at step 2",
        "Bumping: blocked at step 1 by a wall",
        "Line 3: can't be read",
        "Line 4: can't be read",
        "Key: perfect, 52 steps",
        "Spacing: perfect, 52 steps",
        "Perfect: 2 of 6",
    ]


for seed, size in towns_to_check(default_seeds=(1, 2)):
    print(f"checking seed {seed}, {size}", flush=True)
    check(seed, size)
check(85, "small", "--open", "6,3,S")
check(4, "large", "--open", "10,8,W")
check_huge_entries()
