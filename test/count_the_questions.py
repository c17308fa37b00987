#!/usr/bin/env python3
"""Counts the different questions of each kind by the written rules, and compares $PROGRAM's refusal.

It tries every fold and punch, and shares no code with the program. The unit is a quarter of a cell.
"""
import os
from itertools import combinations, product
from multiprocessing import Pool

from paper_model import all_orientations, follow, free_cells, pierced, reflect, side, unfold
from program import run

STEPS = [step for step in product((-1, 0, 1), repeat=2) if step != (0, 0)]


def creases(grid):
    """Yields each line of the grid, and each diagonal through its corners, once for each side."""
    corners = range(-2 * grid, 2 * grid + 1, 4)
    for dx, dy in STEPS:
        for reach in {dx * x + dy * y for x, y in product(corners, repeat=2)}:
            x, y = (d * reach // (dx * dx + dy * dy) for d in (dx, dy))
            yield (x - dy, y + dx), (x + dy, y - dx)


def triangles(cells):
    """Cuts each cell along its diagonals. Maps a point inside each triangle to its corners."""
    return {
        (x + dx, y + dy): [(x, y), (x + 2 * (dx - dy), y + 2 * (dy + dx)), (x + 2 * (dx + dy), y + 2 * (dy - dx))]
        for x, y in cells
        for dx, dy in ((1, 0), (0, 1), (-1, 0), (0, -1))
    }


def middle_lines(shape):
    xs, ys = zip(*(corner for corners in shape.values() for corner in corners))
    x, y = (min(xs) + max(xs)) // 2, (min(ys) + max(ys)) // 2
    return [((x, y), (x + dx, y + dy)) for dx, dy in ((1, 0), (0, 1), (1, 1), (1, -1))]


def foldings(lines, shape, count):
    """Yields each allowed sequence of folds, and the middle lines of the paper before each."""
    if count == 0:
        yield (), ()
        return
    middles = middle_lines(shape)
    for fold in lines:
        flap = [point for point in shape if side(fold, point) > 0]
        if 8 * len(flap) >= len(shape) and all(reflect(fold, point) in shape for point in flap):
            staying = {point: corners for point, corners in shape.items() if side(fold, point) < 0}
            for folds, later_middles in foldings(lines, staying, count - 1):
                yield (fold, *folds), (middles, *later_middles)


def makes_a_question(cells, folds, middles, papers, punches):
    right = pierced(cells, folds, punches)
    for step, fold in enumerate(folds):
        if not any(side(fold, follow(folds[:step], cell)[0]) > 0 for cell in right):
            return False
    singles = [{step: mirror} for step in range(len(folds)) for mirror in [None, *middles[step]]]
    wrong = {unfold(folds, papers, punches, single) for single in singles} - {None, right}
    return len(wrong) >= 4 and any(len(holes) == len(right) for holes in wrong)


def count_questions(grid, fold_count, punch_count):
    cells = list(product(range(2 - 2 * grid, 2 * grid, 4), repeat=2))
    count, seen = 0, set()
    for folds, middles in foldings(list(creases(grid)), triangles(cells), fold_count):
        papers = [free_cells(cells, folds[:step]) for step in range(fold_count + 1)]
        for punches in map(frozenset, combinations(papers[-1], punch_count)):
            if (folds, punches) not in seen and makes_a_question(cells, folds, middles, papers, punches):
                count += 1
                seen.update(all_orientations(folds, punches))
    return count


def check_count(grid, fold_count, punch_count):
    count = count_questions(grid, fold_count, punch_count)
    options = f"--grid {grid} --folds {fold_count} --punches {punch_count} --questions {count + 1} --seed 1"
    print(options, flush=True)
    message = run(f"unmade {options}", 1)
    assert f" grid has {count} with {fold_count} fold" in message, (options, message)
    assert not os.path.exists("unmade")


KINDS = [
    *product([4], (2, 3, 4), (1, 2, 3)),
    *product(range(4, 9), [1], (1, 2)),
    *product(range(5, 9), [2], [1]),
    (4, 1, 3), (5, 1, 3), (6, 1, 3), (5, 2, 2), (6, 2, 2), (5, 3, 1), (6, 3, 1),
]

if __name__ == "__main__":
    with Pool() as pool:
        pool.starmap(check_count, KINDS, chunksize=1)
