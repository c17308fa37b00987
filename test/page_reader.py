"""Reads the pictures off a paper or a key, as a candidate would. Points are in the pictures' own units."""
import re
from glob import glob

from paper_model import all_orientations, side

HALF_SIDE = 840
LETTERS = "ABCDE"


def numbers(text):
    return [int(number) for number in re.findall(r"-?\d+", text)]


def pairs(text):
    values = numbers(text)
    return list(zip(values[::2], values[1::2]))


def sections(path):
    with open(path) as file:
        return re.findall(r"<section>(.*?)</section>", file.read(), re.S)


def rows(section):
    return [re.findall(r"<g .*?</g>", svg, re.S) for svg in re.findall(r"<svg.*?</svg>", section, re.S)]


def circles(picture, kind="hole"):
    found = re.findall(rf'<circle class="{kind}" cx="(.*?)" cy="(.*?)"', picture)
    return frozenset((int(x), int(y)) for x, y in found)


def lines(picture, kind):
    pattern = rf'<line class="{kind}" x1="(.*?)" y1="(.*?)" x2="(.*?)" y2="(.*?)"'
    return [pairs(" ".join(ends)) for ends in re.findall(pattern, picture)]


def cell_centers(grid):
    centers = [(2 * at + 1 - grid) * HALF_SIDE // grid for at in range(grid)]
    return [(x, y) for x in centers for y in centers]


def read_fold(picture):
    """Returns the ends of the crease, ordered so that the arrow starts on its positive side."""
    [ends] = lines(picture, "crease")
    tail, _, head = pairs(re.search(r'class="arrow" d="(.*?)"', picture)[1])
    assert side(ends, tail) * side(ends, head) < 0, "the arrow doesn't cross the crease"
    return tuple(ends if side(ends, tail) > 0 else ends[::-1])


def layers_drawn_at(picture, point):
    polygons = [pairs(points) for points in re.findall(r'points="(.*?)"', picture)]
    return sum(all(side(edge, point) > 0 for edge in zip(p, p[1:] + p[:1])) for p in polygons)


def is_clear_of_lines(picture, punch, radius):
    """Whether the whole circle misses the edge of every layer that's drawn, even a hidden one."""
    for polygon in map(pairs, re.findall(r'points="(.*?)"', picture)):
        for a, b in zip(polygon, polygon[1:] + polygon[:1]):
            start, along = complex(*a) - complex(*punch), complex(*b) - complex(*a)
            nearest = min(max((-start / along).real, 0), 1)
            if abs(start + nearest * along) <= radius:
                return False
    return True


def middle_lines(picture):
    xs, ys = zip(*pairs(" ".join(re.findall(r'points="(.*?)"', picture))))
    x, y = (min(xs) + max(xs)) / 2, (min(ys) + max(ys)) / 2
    return [((x, y), (x + dx, y + dy)) for dx, dy in ((1, 0), (0, 1), (1, 1), (1, -1))]


def questions(*folders):
    """Returns the questions in these folders, each the same way up, and checks that none repeats."""
    found = []
    for folder in folders:
        shown = [section for path in glob(f"{folder}/paper-*.html") for section in sections(path)]
        # The papers of a run share their example, so that only counts once.
        examples = {section for section in shown if "<h2>Example<" in section}
        for section in [*examples, *(section for section in shown if section not in examples)]:
            *folds, punched = rows(section)[0]
            turned = all_orientations(tuple(map(read_fold, folds)), circles(punched))
            found.append(min((creases, tuple(sorted(punches))) for creases, punches in turned))
    assert len(set(found)) == len(found), f"a question is repeated in {folders}"
    return found
