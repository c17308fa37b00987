#!/usr/bin/env python3
"""Checks that the creases in $PROGRAM's pictures look like dashed lines once they're painted.

It works out the color that ends up at each point of a crease, from the page's own style and the
order of its shapes. Points are complex numbers, in the pictures' own units.
"""
import cmath
import math
import re
import sys
from itertools import product
from multiprocessing import Pool

from page_reader import lines, numbers, pairs, rows, sections
from program import temporary_run

INK = "#111"
STEP = 10

# In print, these are about half a millimeter and three millimeters.
SHORTEST_DASH, LONGEST_DASH = 30, 200


def points(text):
    return [complex(*pair) for pair in pairs(text)]


def read_style(path):
    """Maps each class to its properties."""
    style = {}
    with open(path) as file:
        for names, body in re.findall(r"^(\..*?) \{ (.*?) \}$", file.read(), re.M):
            for name in re.findall(r"\.([\w-]+)", names):
                style.setdefault(name, {}).update(rule.split(": ") for rule in body.split("; "))
    return style


def inside(corners):
    sides = list(zip(corners, corners[1:] + corners[:1]))
    return lambda at: len({((at - a) / (b - a)).imag > 0 for a, b in sides}) == 1


def stroke(path, look):
    def distance(at, a, b):
        return abs(a + min(max(((at - a) / (b - a)).real, 0), 1) * (b - a) - at)

    reach = int(look["stroke-width"]) / 2
    return lambda at: any(distance(at, a, b) < reach for a, b in zip(path, path[1:]))


def coats(picture, style):
    """Yields each color in the order that it's painted, with a test for the points that it covers."""
    for tag, name, attributes in re.findall(r'<(\w+) class="(.*?)"(.*?)/>', picture):
        look, values = style[name], " ".join(re.findall(r'="(.*?)"', attributes))
        if tag == "polygon":
            corners = points(values)
            yield look["fill"], inside(corners)
            yield look["stroke"], stroke(corners + corners[:1], look)
        elif tag == "line":
            yield look["stroke"], straight_stroke(*points(values), look)
        elif tag == "circle":
            x, y, radius = numbers(values)
            yield look["fill"], lambda at, center=complex(x, y), radius=radius: abs(at - center) < radius
        elif name == "tip":
            x, y, degrees, left, top, right, bottom, other_bottom = numbers(values)
            corners = complex(left, top), complex(right, bottom), complex(right, other_bottom)
            turn = cmath.rect(1, math.radians(degrees))
            yield look["fill"], inside([complex(x, y) + turn * corner for corner in corners])
        elif name != "grid":  # The grid is too faint to hide anything.
            a, b, c = points(values)
            curve = [(1 - t) ** 2 * a + 2 * t * (1 - t) * b + t**2 * c for t in (n / 8 for n in range(9))]
            yield look["stroke"], stroke(curve, look)


def straight_stroke(start, end, look):
    is_on_line = stroke([start, end], look)
    dash, gap = numbers(look.get("stroke-dasharray", "1 0"))
    return lambda at: abs(at - start) % (dash + gap) < dash and is_on_line(at)


def dashes_seen(picture, style):
    """Returns the length of each unbroken stretch of ink along the crease."""
    [ends] = lines(picture, "crease")
    start, end = (complex(*at) for at in ends)
    top_down, length = list(coats(picture, style))[::-1], abs(end - start)
    seen = ""
    for along in range(STEP // 2, int(length), STEP):
        at = start + (end - start) * along / length
        seen += "#" if next(color for color, covers in top_down if covers(at)) == INK else " "
    return [STEP * len(dash) for dash in seen.split()]


def looks_dashed(dashes):
    return max(dashes, default=0) <= LONGEST_DASH and sum(dash >= SHORTEST_DASH for dash in dashes) >= 2


def is_clear_run(options):
    """Whether every crease looks dashed, on the paper and on its key."""
    with temporary_run(options) as folder:
        unclear = []
        for name in ("paper", "key"):
            path = f"{folder}/{name}-1.html"
            style = read_style(path)
            for number, section in enumerate(sections(path), 1):
                creased = [picture for picture in rows(section)[0] if lines(picture, "crease")]
                assert creased, f"{options}: question {number} has no crease"
                seen = [dashes_seen(picture, style) for picture in creased]
                unclear += [(name, number, dashes) for dashes in seen if not looks_dashed(dashes)]
    if unclear:
        print(f"{options}: {len(unclear)} creases don't look dashed, such as {unclear[0]}", flush=True)
    return not unclear


RUNS = [
    "--seed 5",
    # These have the shortest creases, which an arrow could hide.
    "--grid 8 --folds 4 --punches 1 --questions 1000 --seed 4",
    "--grid 7 --folds 4 --punches 1 --questions 500 --seed 4",
]
for grid, folds in product(range(4, 9), range(1, 5)):
    RUNS.append(f"--grid {grid} --folds {folds} --questions {30 * folds} --seed {grid}")

if __name__ == "__main__":
    with Pool() as pool:
        verdicts = pool.map(is_clear_run, RUNS, chunksize=1)
    sys.exit(0 if all(verdicts) else "a crease can't be made out")
