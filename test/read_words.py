#!/usr/bin/env python3
"""Checks that the built program's words fit, in whichever font the reader's machine has.

The SVG only names its fonts. Where they're missing, Linux falls back on DejaVu Serif, which is about
a quarter wider than Liberation Serif, so the words are measured in that."""
from picture import draw

# In hundredths of the font's size, rounded up, for the wider of the upright and the italic letter.
LETTERS_BY_WIDTH = {
    32: "ijl .,·", 34: ":-", 38: "f", 40: "I()", 42: "tJ", 48: "r", 52: "s", 54: "z?", 58: "cvxy",
    60: "ae", 62: "ko", 64: "0123456789", 66: "bdghnpqu", 68: "LPTY", 70: "FSZ", 72: "X",
    74: "ABEV", 76: "KR", 78: "C", 80: "G", 82: "DOQ", 84: "×", 86: "wU", 88: "HN", 96: "m",
    104: "MW",
}
WIDTHS = {letter: width for width, letters in LETTERS_BY_WIDTH.items() for letter in letters}


def width_of(label):
    return sum(WIDTHS[letter] for letter in label.text) * label.size / 100


too_wide = [
    label.text
    for picture in [draw(1, "--size", "small"), draw(-(2**63), "--size", "large", "--key")]
    for label in picture.labels
    if label.text.startswith(("You enter", "Key to")) and width_of(label) > picture.corner.real
]
assert not too_wide, f"wider than the page: {too_wide}"
