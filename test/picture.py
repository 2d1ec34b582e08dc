"""Prints an SVG in gray, a point at a time, so that a test can ask what a reader sees there.

It drops class names, and refuses any markup that it can't paint. It gives every line round ends,
and leaves out dashed lines, so nothing that matters may rest on those."""
import math
import re
from collections import defaultdict, namedtuple
from xml.etree import ElementTree

# A point is a complex number, with x to the east and y to the south, in the page's units.
# A frame is where a group's transform puts its origin, and how much it scales.
Frame = namedtuple("Frame", "origin scale")
Paint = namedtuple("Paint", "gray opacity")
Shape = namedtuple("Shape", "outlines fill stroke width")
Label = namedtuple("Label", "text at gray size frame shapes_below style")

KNOWN_ATTRIBUTES = set(
    """class transform viewBox width height x y cy r points d fill fill-opacity stroke stroke-width
    stroke-opacity stroke-linecap stroke-linejoin stroke-dasharray font-family font-size font-style
    font-weight text-anchor""".split()
)
CELL = 40


class Picture:
    """`frames` has each place that a group is simply moved to, which is where to look for signs."""

    def __init__(self, source):
        svg = ElementTree.fromstring(source)
        assert svg.get("viewBox") == f"0 0 {svg.get('width')} {svg.get('height')}"
        self.corner = complex(float(svg.get("width")), float(svg.get("height")))
        self.shapes, self.labels, self.frames, self.cells = [], [], set(), defaultdict(list)
        self.add(svg, {"fill": "#000000", "stroke": "none", "stroke-width": "1"}, Frame(0j, 1))

    def add(self, element, inherited, frame):
        assert set(element.attrib) <= KNOWN_ATTRIBUTES, f"can't paint {element.attrib}"
        tag, style = element.tag.split("}")[1], inherited | element.attrib
        if "transform" in element.attrib:
            frame = transformed(frame, element.get("transform"))
            if "scale" not in element.get("transform"):
                self.frames.add(frame)
        if tag in ("svg", "g"):
            for child in element:
                self.add(child, style, frame)
        elif tag == "text":
            at, size = place(frame, anchor(element)), float(style["font-size"]) * frame.scale
            ink = paint(style, "fill")
            assert ink.opacity == 1 and len(element) == 0
            label = Label(element.text, at, ink.gray, size, frame, len(self.shapes), style)
            self.labels.append(label)
        elif tag != "title":
            lines = tuple(tuple(place(frame, p) for p in line) for line in outlines(tag, element))
            stroke = None if "stroke-dasharray" in style else paint(style, "stroke")
            width = float(style["stroke-width"]) * frame.scale
            self.add_shape(Shape(lines, paint(style, "fill"), stroke, width))

    def add_shape(self, shape):
        """Files the shape under each cell that it may paint, with the edges that come near it."""
        near = defaultdict(list)
        if shape.fill:
            near.update((cell, []) for cell in cells_around(sum(shape.outlines, ()), 0))
        if shape.stroke:
            for line in shape.outlines:
                for edge in zip(line, line[1:]):
                    for cell in cells_around(edge, shape.width / 2):
                        near[cell].append(edge)
        for cell, edges in near.items():
            self.cells[cell].append((len(self.shapes), shape, edges))
        self.shapes.append(shape)

    def paints_at(self, point):
        """Yields each paint that's laid on a point, from the top down, with its shape's number."""
        if not (0 < point.real < self.corner.real and 0 < point.imag < self.corner.imag):
            return
        for number, shape, edges in reversed(self.cells[point.real // CELL, point.imag // CELL]):
            if any(distance_to_edge(point, *edge) <= shape.width / 2 for edge in edges):
                yield number, shape.stroke
            if shape.fill and sum(winding(point, line) for line in shape.outlines) != 0:
                yield number, shape.fill

    def gray_at(self, point):
        """From 0 for black to 255 for white. Letters are left out."""
        gray, showing = 0, 1
        for _, layer in self.paints_at(point):
            gray += showing * layer.opacity * layer.gray
            showing *= 1 - layer.opacity
            if showing == 0:
                break
        return round(gray + showing * 255)

    def is_legible(self, label):
        point = label.at - 0.35j * label.size
        top = next(self.paints_at(point), None)
        is_on_top = top is not None and top[0] < label.shapes_below
        return is_on_top and label.size >= 10 and abs(self.gray_at(point) - label.gray) > 150


def place(frame, offset):
    return frame.origin + frame.scale * offset


def transformed(frame, transform):
    for name, arguments in re.findall(r"(\w+)\((.*?)\)", transform):
        if name == "translate":
            frame = Frame(place(frame, complex(*numbers(arguments))), frame.scale)
        else:
            assert name == "scale" and float(arguments) > 0, f"can't paint {transform}"
            frame = Frame(frame.origin, frame.scale * float(arguments))
    return frame


def paint(style, part):
    if style[part] == "none":
        return None
    red, green, blue = bytes.fromhex(style[part].removeprefix("#"))
    return Paint(0.299 * red + 0.587 * green + 0.114 * blue, float(style.get(f"{part}-opacity", 1)))


def numbers(text):
    return [float(number) for number in re.findall(r"[^\s,]+", text)]


def points(values):
    return [complex(x, y) for x, y in zip(values[::2], values[1::2], strict=True)]


def anchor(element):
    return complex(float(element.get("x", 0)), float(element.get("y", 0)))


def ring(radius, count):
    return [radius * 1j ** (4 * i / count) for i in range(count)]


def outlines(tag, element):
    """Returns the shape as lines through points. A closed one ends where it began."""
    if tag == "path":
        return path_outlines(element.get("d"))
    if tag == "polyline":
        return [points(numbers(element.get("points")))]
    if tag == "polygon":
        corners = points(numbers(element.get("points")))
    elif tag == "circle":
        corners = [1j * float(element.get("cy", 0)) + p for p in ring(float(element.get("r")), 24)]
    else:
        assert tag == "rect", f"can't paint {tag}"
        across, down = float(element.get("width")), 1j * float(element.get("height"))
        corners = [anchor(element) + p for p in (0, across, across + down, down)]
    return [corners + corners[:1]]


def path_outlines(path):
    lines = []
    for command, arguments in re.findall(r"([A-Za-z])([^A-Za-z]*)", path):
        values = numbers(arguments)
        if command == "M":
            lines.append(points(values))
            continue
        line = lines[-1]
        if command == "L":
            line += points(values)
        elif command == "l":
            for offset in points(values):
                line.append(line[-1] + offset)
        elif command == "H":
            line.append(complex(*values, line[-1].imag))
        elif command == "V":
            line.append(complex(line[-1].real, *values))
        elif command in "QC":
            line += [on_curve([line[-1], *points(values)], i / 6) for i in range(1, 7)]
        elif command == "A":
            line += arc(line[-1], *values)
        else:
            assert command == "Z", f"can't paint {path}"
            line.append(line[0])
    return lines


def on_curve(controls, part):
    while len(controls) > 1:
        controls = [a + (b - a) * part for a, b in zip(controls, controls[1:])]
    return controls[0]


def arc(start, radius_x, radius_y, rotation, is_large, is_clockwise, x, y):
    """Squashes the ellipse into a circle of radius 1, and follows that."""
    assert rotation == 0
    a, b = [complex(p.real / radius_x, p.imag / radius_y) for p in (start, complex(x, y))]
    half = min(abs(b - a) / 2, 1)
    side = 1j if is_large != is_clockwise else -1j
    center = (a + b) / 2 + side * (b - a) / abs(b - a) * math.sqrt(1 - half**2)
    angle = 2 * (math.pi - math.asin(half) if is_large else math.asin(half))
    turn = math.e ** ((1j if is_clockwise else -1j) * angle / 8)
    on_circle = [center + (a - center) * turn**i for i in range(1, 9)]
    return [complex(p.real * radius_x, p.imag * radius_y) for p in on_circle]


def cells_around(corners, margin):
    def span(values):
        return range(int((min(values) - margin) // CELL), int((max(values) + margin) // CELL) + 1)

    xs, ys = span([p.real for p in corners]), span([p.imag for p in corners])
    return [(x, y) for x in xs for y in ys]


def distance_to_edge(point, a, b):
    part = min(max(((point - a) / (b - a)).real, 0), 1) if a != b else 0
    return abs(a + (b - a) * part - point)


def winding(point, line):
    turns, y = 0, point.imag
    for a, b in zip(line, line[1:] + line[:1]):
        if (a.imag > y) != (b.imag > y):
            if point.real < a.real + (y - a.imag) * (b.real - a.real) / (b.imag - a.imag):
                turns += 1 if b.imag > a.imag else -1
    return turns
