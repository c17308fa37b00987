"""A model of folded paper, which shares no code with the program.

A line is a pair of points. A fold is the line of its crease, and lifts the paper on its positive side.
"""


def side(ends, point):
    (ax, ay), (bx, by) = ends
    return (bx - ax) * (point[1] - ay) - (by - ay) * (point[0] - ax)


def reflect(ends, point):
    (ax, ay), (bx, by) = ends
    twice, length = 2 * side(ends, point), (bx - ax) ** 2 + (by - ay) ** 2
    return (point[0] + twice * (by - ay) // length, point[1] - twice * (bx - ax) // length)


def follow(folds, point):
    """Returns where the point lands, and whether a crease runs through it."""
    is_creased = False
    for fold in folds:
        is_creased |= side(fold, point) == 0
        if side(fold, point) > 0:
            point = reflect(fold, point)
    return point, is_creased


def pierced(cells, folds, punches):
    return frozenset(cell for cell in cells if follow(folds, cell)[0] in punches)


def free_cells(cells, folds):
    """Returns the cells that have paper after these folds, and no crease."""
    landings = [follow(folds, cell) for cell in cells]
    return {at for at, _ in landings} - {at for at, is_creased in landings if is_creased}


def unfold(folds, papers, punches, mistakes):
    """Returns the holes that come from these mistakes, or None if nobody would make them.

    `papers` has the free cells before each fold. `mistakes` maps a fold's position to the line that's
    used for its crease, or to None if the fold is forgotten.
    """
    holes = punches
    for step in reversed(range(len(folds))):
        if mirror := mistakes.get(step, folds[step]):
            images = {reflect(mirror, hole) for hole in holes if reflect(folds[step], hole) in papers[step]}
            if not images <= papers[step] - holes:
                return None
            holes = holes | images
    return holes


def all_orientations(folds, punches):
    for flip in (1, -1):
        # A mirror image swaps the sides of each crease, so its ends are swapped back.
        creases = [tuple((flip * x, y) for x, y in fold)[::flip] for fold in folds]
        dots = [(flip * x, y) for x, y in punches]
        for _ in range(4):
            creases = [tuple((-y, x) for x, y in crease) for crease in creases]
            dots = [(-y, x) for x, y in dots]
            yield tuple(creases), frozenset(dots)
