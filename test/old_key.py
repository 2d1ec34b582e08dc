#!/usr/bin/env python3
"""Takes out each gate of some towns, and sends in the old key. The built program must warn exactly
when that's marked perfect, whatever it's asked for."""
from printed_town import LETTERS, Town
from program import attempt, draw, title_and_key


def gates_of(town):
    for alley, way in town.ways.items():
        if way != "open":
            here, there = sorted(alley, key=abs)
            yield f"{here.imag + 1:.0f},{here.real + 1:.0f},{LETTERS[there - here]}"


def check(*town):
    title, key = title_and_key(*town)
    with open("key.txt", "w") as file:
        print("Old key:", key, file=file)

    outcomes = set()
    for i, gate in enumerate(gates_of(Town(draw(*town)))):
        marks = attempt(*town, "--open", gate, "--mark", "key.txt")
        wins = "Old key: perfect" in marks.stdout
        outcomes.add(wins)
        if marks.exit_code == 1:
            assert "still" not in marks.stderr, f"{gate} was refused, so it needs no warning"
            continue

        name, steps = marks.stdout.split(":")[0], title.split(": ")[1]
        warning = f"alleys: {name} is still {steps}, so the old key is perfect\n" if wins else ""
        other = attempt(*town, "--open", gate, *[[], ["--key"], ["--contest"], ["--words"]][i % 4])
        for result in (marks, other):
            assert result.stderr == warning, f"{name} says {result.stderr!r}, and not {warning!r}"
            assert result.exit_code == 0 and name in result.stdout and "still" not in result.stdout
    assert outcomes == {True, False}, "this town doesn't try both outcomes"


check("9", "--size", "small")
check("4", "--size", "small")
check("4", "--size", "medium")
