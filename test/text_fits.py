#!/usr/bin/env python3
"""Checks that the words on the built program's sheets fit, in whichever font the reader's machine has.

The SVG only names its fonts. Where they're missing, Linux falls back on DejaVu Serif, which is about
a quarter wider than Liberation Serif, so the words are measured in that."""
from collections import namedtuple

from program import draw

# In hundredths of the font's size, rounded up, for the wider of the upright and the italic letter.
LETTERS_BY_WIDTH = {
    32: "ijl .,·", 34: ":-", 38: "f", 40: "I()", 42: "tJ", 48: "r", 52: "s", 54: "z?", 58: "cvxy",
    60: "ae", 62: "ko", 64: "0123456789", 66: "bdghnpqu", 68: "LPTY", 70: "FSZ", 72: "X",
    74: "ABEV", 76: "KR", 78: "C", 80: "G", 82: "DOQ", 84: "×", 86: "wU", 88: "HN", 96: "m",
    104: "MW",
}
WIDTHS = {letter: width for width, letters in LETTERS_BY_WIDTH.items() for letter in letters}
BOLD = 1.2  # No bold letter is wider than this, beside its plain one.

MARGIN = 20

Box = namedtuple("Box", "left top right bottom")


def box_of(label):
    width = sum(WIDTHS[letter] for letter in label.text) * label.size / 100
    width *= BOLD if label.style.get("font-weight") == "bold" else 1
    left = label.at.real - width * {"start": 0, "middle": 0.5}[label.style.get("text-anchor", "start")]
    descent = 0 if label.text.isupper() else 0.22 * label.size
    return Box(left, label.at.imag - 0.76 * label.size, left + width, label.at.imag + descent)


def box_around(shape):
    points, edge = sum(shape.outlines, ()), shape.width / 2 if shape.stroke else 0
    xs, ys = [p.real for p in points], [p.imag for p in points]
    return Box(min(xs) - edge, min(ys) - edge, max(xs) + edge, max(ys) + edge)


def overlap(a, b):
    return a.left < b.right and b.left < a.right and a.top < b.bottom and b.top < a.bottom


def faults(picture):
    """Every line of words must be inside the margins, and clear of all the others. Unless it's part
    of a sign, as a number or IN is, it must be clear of every shape but the paper too."""
    _paper, *shapes = map(box_around, picture.shapes)
    boxes = [(label.text, box_of(label)) for label in picture.labels]
    for text, box in boxes:
        if not (MARGIN <= box.left and box.right <= picture.corner.real - MARGIN):
            yield f"too wide for the page: {text}"
        if not (0 <= box.top and box.bottom <= picture.corner.imag):
            yield f"above or below the page: {text}"
        if any(other is not box and overlap(box, other) for _, other in boxes):
            yield f"runs into other words: {text}"
        is_in_sign = text.isdigit() or text in ("IN", "OUT")
        if not is_in_sign and any(overlap(box, shape) for shape in shapes):
            yield f"runs into a shape: {text}"


# Seeds of every length, and the longest of all in each size, each with a gate that can be taken out.
# The last has the longest kind of name.
TOWNS = [
    (10**1 - 1, "small", "1,4,E"),
    (10**2 - 1, "small", "1,3,E"),
    (10**3 - 1, "small", "1,5,S"),
    (10**4 - 1, "small", "1,7,S"),
    (10**5 - 1, "small", "1,3,E"),
    (10**6 - 1, "small", "1,4,S"),
    (10**7 - 1, "small", "1,4,E"),
    (10**8 - 1, "small", "1,2,E"),
    (10**9 - 1, "small", "1,1,S"),
    (10**10 - 1, "small", "2,2,E"),
    (10**11 - 1, "small", "1,1,S"),
    (10**12 - 1, "small", "2,4,E"),
    (10**13 - 1, "small", "1,3,E"),
    (10**14 - 1, "small", "1,4,E"),
    (10**15 - 1, "small", "1,4,E"),
    (10**16 - 1, "small", "1,5,S"),
    (10**17 - 1, "small", "1,1,S"),
    (10**18 - 1, "small", "1,2,E"),
    (-(2**63), "small", "1,2,S"),
    (-(2**63), "medium", "1,1,E"),
    (-(2**63), "large", "11,11,E"),
]

found = [
    f"seed {seed}, {size}: {fault}"
    for seed, size, gate in TOWNS
    for opening in ([], ["--open", gate])
    for options in ([], ["--key"], ["--contest"])
    for fault in faults(draw(seed, "--size", size, *opening, *options))
]
assert not found, "\n".join(found)
