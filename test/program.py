"""Runs the built program for the scripts, and has what they all expect of its towns."""
import os
import subprocess
import sys
from collections import namedtuple

from picture import Picture

Result = namedtuple("Result", "exit_code stdout stderr")

# As README.md gives them. A town has `gate_pairs` sun gates, and as many moon gates.
Size = namedtuple("Size", "side towers gate_pairs key_double_backs")
SIZES = {"small": Size(7, 5, 10, 3), "medium": Size(9, 7, 17, 4), "large": Size(12, 10, 30, 6)}


def attempt(*arguments):
    ended = subprocess.run([os.environ["PROGRAM"], *map(str, arguments)], capture_output=True)
    return Result(ended.returncode, ended.stdout.decode(), ended.stderr.decode())


def run(*arguments):
    """Returns what the program prints. It must succeed."""
    result = attempt(*arguments)
    assert result.exit_code == 0, f"{arguments} exited with {result.exit_code}: {result.stderr}"
    return result.stdout


def draw(*arguments):
    return Picture(run(*arguments))


def title_and_key(*arguments):
    """Returns the first line of --words, and its stretches as one walk."""
    title, *stretches, _ = run(*arguments, "--words").splitlines()
    return title, " ".join(stretch.split(": ")[1] for stretch in stretches)


def town_name(seed, side, gate=None):
    opening = f", open {gate}" if gate else ""
    return f"No. {seed} ({side} × {side}{opening})"


def towns_to_check(default_seeds):
    """Pairs each size with each seed from FIRST_SEED to LAST_SEED, if the script was given those."""
    first, last = map(int, sys.argv[1:] or default_seeds)
    return [(seed, size) for seed in range(first, last + 1) for size in SIZES]
