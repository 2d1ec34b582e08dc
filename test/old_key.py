#!/usr/bin/env python3
"""Takes out each gate of some towns, and sends in the old key. The built program must warn exactly
when that's marked perfect, whatever it's asked for."""
import os
import subprocess

from picture import draw, run
from printed_town import LETTERS, Town


def gates_of(town):
    for alley, way in town.ways.items():
        if way != "open":
            here, there = sorted(alley, key=abs)
            yield f"{here.imag + 1:.0f},{here.real + 1:.0f},{LETTERS[there - here]}"


def attempt(*arguments):
    return subprocess.run([os.environ["PROGRAM"], *arguments], capture_output=True, encoding="utf-8")


def check(*town):
    title, *stretches, _ = run(*town, "--words").decode().splitlines()
    with open("key.txt", "w") as file:
        print("Old key:", *(stretch.split(":")[1] for stretch in stretches), file=file)

    outcomes = set()
    for i, gate in enumerate(gates_of(Town(draw(*town)))):
        marks = attempt(*town, "--open", gate, "--mark", "key.txt")
        wins = "Old key: perfect" in marks.stdout
        outcomes.add(wins)
        if marks.returncode == 1:
            assert "still" not in marks.stderr, f"{gate} was refused, so it needs no warning"
            continue

        name, steps = marks.stdout.split(":")[0], title.split(": ")[1]
        warning = f"alleys: {name} is still {steps}, so the old key is perfect\n" if wins else ""
        other = attempt(*town, "--open", gate, *[[], ["--key"], ["--contest"], ["--words"]][i % 4])
        for result in (marks, other):
            assert result.stderr == warning, f"{name} says {result.stderr!r}, and not {warning!r}"
            assert result.returncode == 0 and name in result.stdout and "still" not in result.stdout
    assert outcomes == {True, False}, "this town doesn't try both outcomes"


check("9", "--size", "small")
check("4", "--size", "small")
check("4", "--size", "medium")
