"""Reads a town from a gray print of its puzzle. Like a reader, it learns the signs from the legend.
Lengths are in the map's own units, in which a step is 72 long and an alley is 40 wide."""
import math
from collections import defaultdict, deque
from itertools import groupby

from picture import place, ring

LIGHT, DARK = 200, 60
CLEAR = 240  # Only the paper and the paving are lighter than this.

MEANINGS = {
    "Sun gate": "open only by day",
    "Moon gate": "open only by night",
    "Bell tower": "swaps day and night",
}
LEGEND_WORDS = [words for entry in MEANINGS.items() for words in entry]

# Squares are numbered by complex numbers too, as column + row * 1j.
NORTH, EAST, SOUTH, WEST = HEADINGS = -1j, 1, 1j, -1
LETTERS = dict(zip(HEADINGS, "NESW"))
HEADING_OF = {letter: heading for heading, letter in LETTERS.items()}


def in_letters(squares):
    return "".join(LETTERS[b - a] for a, b in zip(squares, squares[1:]))


def with_counts(letters):
    runs = [(len(list(run)), letter) for letter, run in groupby(letters)]
    return " ".join(f"{count}{letter}" if count > 1 else letter for count, letter in runs)


def grays(picture, frame, offsets):
    return [picture.gray_at(place(frame, offset)) for offset in offsets]


def label_of(picture, text):
    [label] = [label for label in picture.labels if label.text == text]
    return label


def frame_near(picture, point):
    return min(picture.frames, key=lambda frame: abs(frame.origin - point))


def read_legend(picture):
    """Returns the frame of the sign that stands beside each name."""
    legend = {}
    for name, meaning in MEANINGS.items():
        at = label_of(picture, name).at
        below = min(picture.labels, key=lambda label: abs(label.at - at - 22j))
        assert below.text == meaning, f"the legend says: {name}, {below.text}"
        legend[name] = frame_near(picture, at - 32)

    sun, moon = legend["Sun gate"], legend["Moon gate"]
    assert min(grays(picture, sun, [0, *ring(5, 12)])) > LIGHT, "the sun isn't light"
    rim = [gray > CLEAR for gray in grays(picture, sun, ring(15, 120))]
    assert sum(a != b for a, b in zip(rim, rim[1:])) >= 16, "the sun isn't spiky"
    assert max(grays(picture, moon, ring(12, 120))) < DARK, "the moon isn't dark"
    assert min(grays(picture, moon, ring(15, 120))) > CLEAR, "the moon isn't round"
    return legend


def find_signs(picture):
    """Returns, for each name in the legend, the other frames where the page looks like its sign."""
    found = {}
    for name, sample in read_legend(picture).items():
        # Outside a sign, the legend has bare paper, and the map has whatever the sign stands on.
        offsets = [0.13 + 0.07j + p for radius in (3, 7, 10, 13, 16, 20) for p in ring(radius, 13)]
        look = zip(offsets, grays(picture, sample, offsets))
        look = [(offset, gray) for offset, gray in look if abs(offset) < 10 or gray < CLEAR]
        found[name] = {
            frame
            for frame in picture.frames
            if frame != sample and all(picture.gray_at(place(frame, p)) == gray for p, gray in look)
        }
    return found


def is_dot(picture, frame):
    return picture.gray_at(frame.origin) < LIGHT and min(grays(picture, frame, ring(5, 6))) > CLEAR


class Town:
    """An alley is the set of its two squares, and `ways` has the kind of each that isn't a wall."""

    def __init__(self, picture):
        self.picture, self.signs = picture, find_signs(picture)
        towers = self.signs["Bell tower"]
        self.number_squares([*towers, *(frame for frame in picture.frames if is_dot(picture, frame))])
        self.bells = {self.square_at(tower.origin) for tower in towers}
        self.entrance, self.exit = self.read_gap("IN", NORTH), self.read_gap("OUT", SOUTH)

        self.ways, gaps = {}, [(self.entrance, NORTH), (self.exit, SOUTH)]
        for square in self.middles:
            for heading in HEADINGS:
                if square + heading not in self.middles:
                    assert (square, heading) in gaps or self.is_built_up(square, heading), "a breach"
                elif heading in (EAST, SOUTH) and (way := self.read_way(square, heading)):
                    self.ways[frozenset((square, square + heading))] = way
        for gate in ["Sun gate", "Moon gate"]:
            assert list(self.ways.values()).count(gate) == len(self.signs[gate]), "a stray sign"

    def number_squares(self, frames):
        self.side, self.scale = math.isqrt(len(frames)), frames[0].scale
        assert self.side**2 == len(frames), f"{len(frames)} dots and towers aren't a square"
        from_north = sorted((frame.origin for frame in frames), key=lambda point: point.imag)
        self.middles = {}
        for row in range(self.side):
            from_west = sorted(from_north[row * self.side :][: self.side], key=lambda p: p.real)
            self.middles |= {complex(column, row): point for column, point in enumerate(from_west)}

    def square_at(self, point):
        return min(self.middles, key=lambda square: abs(self.middles[square] - point))

    def step_from(self, square, heading):
        """The offset on the page to the next square, or to where it would be, outside the town."""
        if square + heading in self.middles:
            return self.middles[square + heading] - self.middles[square]
        return self.middles[square] - self.middles[square - heading]

    def border(self, square, heading):
        return self.middles[square] + self.step_from(square, heading) / 2

    def is_built_up(self, square, heading):
        """Whether a thick wall runs from corner to corner, with no crack."""
        ahead, aside = self.step_from(square, heading) / 72, self.step_from(square, heading * 1j) / 72
        spots = [aside * n for n in range(-36, 37, 6)] + [ahead * 8, ahead * -8]
        return all(self.picture.gray_at(self.border(square, heading) + p) < LIGHT for p in spots)

    def read_way(self, square, heading):
        middle, step = self.border(square, heading), self.step_from(square, heading)
        for gate in ["Sun gate", "Moon gate"]:
            for sign in self.signs[gate]:
                if abs(sign.origin - middle) < 5 * self.scale:
                    aside = self.step_from(square, heading * 1j) / 72
                    bar = [self.picture.gray_at(sign.origin + aside * n) for n in (-19, 19)]
                    assert max(bar) < DARK, f"the gate at {square} doesn't bar its alley"
                    return gate
        # A tower fills its square, but elsewhere an open alley is clear from dot to dot.
        first, last = [-4 if end in self.bells else -28 for end in (square, square + heading)]
        if all(self.picture.gray_at(middle + step * n / 72) > CLEAR for n in range(first, 1 - last, 4)):
            return "open"
        assert self.is_built_up(square, heading), f"neither wall nor alley, {heading} of {square}"
        return None

    def read_gap(self, word, heading):
        """Returns the square inside the gap in the rampart that has this word, and a south arrow."""
        label = label_of(self.picture, word)
        arrow, square = label.frame, self.square_at(label.at)
        assert square + heading not in self.middles
        assert abs(arrow.origin - self.border(square, heading)) < 8 * self.scale
        assert max(grays(self.picture, arrow, [-14j, -6, 6, 8j])) < DARK, f"no arrow at {word}"
        assert min(grays(self.picture, arrow, [-6 - 4j, 6 - 4j])) > CLEAR, f"no gap at {word}"
        return square

    def lets_through(self, a, b, is_day):
        return self.ways.get(frozenset((a, b))) in ("open", "Sun gate" if is_day else "Moon gate")

    def fewest_steps(self, may_ring, start=None):
        """`start` is a square and whether it's day there. Without one, this counts from IN."""
        queue, seen = deque([(*(start or (self.entrance, True)), 0)]), set()
        while queue:
            here, is_day, steps = queue.popleft()
            if here == self.exit:
                return steps
            for there in (here + heading for heading in HEADINGS):
                if self.lets_through(here, there, is_day) and (may_ring or there not in self.bells):
                    state = (there, is_day != (there in self.bells))
                    if state not in seen:
                        seen.add(state)
                        queue.append((*state, steps + 1))
        return None

    def shortest_walks(self):
        """Returns every walk that crosses the town in the fewest steps, as a list of squares."""
        walks, seen = {(self.entrance, True): [[self.entrance]]}, set()
        while walks and all(here != self.exit for here, _ in walks):
            seen.update(walks)
            longer = defaultdict(list)
            for (here, is_day), ways_here in walks.items():
                for there in (here + heading for heading in HEADINGS):
                    state = (there, is_day != (there in self.bells))
                    if self.lets_through(here, there, is_day) and state not in seen:
                        longer[state] += [walk + [there] for walk in ways_here]
            walks = longer
        return walks.get((self.exit, True), []) + walks.get((self.exit, False), [])

    def double_backs(self, walk):
        walked, retraced = set(), [0]
        for a, b in zip(walk, walk[1:]):
            retraced[-1] += frozenset((a, b)) in walked
            walked.add(frozenset((a, b)))
            if b in self.bells:
                retraced.append(0)
        return sum(steps >= 3 for steps in retraced)

    def sketch(self):
        """Draws the town in the letters that src/sketches.tests reads."""
        letters = {2 * square: "B" if square in self.bells else "." for square in self.middles}
        letters |= {2 * self.entrance: "A", 2 * self.exit: "Z"}
        for (a, b), way in self.ways.items():
            alley = "-" if a.imag == b.imag else "|"
            letters[a + b] = {"open": alley, "Sun gate": "s", "Moon gate": "m"}[way]
        span = range(2 * self.side - 1)
        rows = ["".join(letters.get(complex(x, y), " ") for x in span) for y in span]
        return "".join(row.rstrip() + "\n" for row in rows)
