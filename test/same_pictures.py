#!/usr/bin/env python3
"""Pins the built program's puzzles and keys, byte for byte. If this fails, a puzzle that's already
in print may no longer look like its key. Mend the code, not the fingerprint.

Each line of the list has a size, a seed, and the fingerprints of its puzzle and its key.
Usage: same_pictures.py [LIST]"""
import hashlib
import os
import sys
from concurrent.futures import ThreadPoolExecutor
from pathlib import Path

from program import run


def fingerprint(*arguments):
    return hashlib.sha256(run(*arguments).encode()).hexdigest()[:12]


def as_drawn(line):
    size, seed, _, _ = line.split()
    puzzle, key = fingerprint(seed, "--size", size), fingerprint(seed, "--size", size, "--key")
    return f"{size} {seed} {puzzle} {key}"


[path] = sys.argv[1:] or [Path(__file__).parent / "pictures.txt"]
pinned = Path(path).read_text().splitlines()
with ThreadPoolExecutor(os.cpu_count()) as pool:
    drawn = list(pool.map(as_drawn, pinned))
changes = [f"{before} is now {after}" for before, after in zip(pinned, drawn) if before != after]
assert pinned and not changes, "\n".join(["these pictures have changed:", *changes])
