#!/usr/bin/env python3
"""Plays guessing tricks on the papers that $PROGRAM makes, without looking at any fold.

Each line that it prints has the percentage that each trick got, in this order: the most holes, the
fewest, the most shared holes, the fewest, the greatest difference and the least. After those six
comes the trick of picking the choice that contains the most others. The last two, ruling out and
least symmetry, are only measured for README.md, which describes them.
"""
import re
import sys
from fractions import Fraction
from glob import glob
from itertools import product
from multiprocessing import Pool

from page_reader import LETTERS, circles, rows, sections
from program import temporary_run

LIMIT = Fraction(30, 100)

# The seventh trick has no limit in the spec. This one notices if it's no longer worked against.
CONTAINING_LIMIT = Fraction(40, 100)

# Small grids only have to come close. This kind alone needs that, since the most holes would get 28%
# of its questions even if its wrong choices were picked against no other trick.
CRAMPED, CLOSE = "--grid 4 --folds 4 --punches 3", Fraction(33, 100)


def symmetries(choice):
    """Counts the sheet's middle lines that mirror the holes onto themselves."""
    images = zip(*(((-x, y), (x, -y), (y, x), (-y, -x)) for x, y in choice))
    return sum(set(image) == choice for image in images)


def trick_marks(choices, answer):
    """Returns what each trick gets for one question."""
    holes = [len(choice) for choice in choices]
    shared = [sum(len(choice & other) for other in choices if other != choice) for choice in choices]
    difference = [sum(len(choice ^ other) for other in choices) for choice in choices]
    contained = [sum(other < choice for other in choices) for choice in choices]
    not_ruled_out = [holes.count(count) > 1 and inner > 0 for count, inner in zip(holes, contained)]
    asymmetry = [(len(choice) > min(holes), -symmetries(choice)) for choice in choices]
    tricks = [*product((holes, shared, difference), (max, min))]
    tricks += [(contained, max), (not_ruled_out, max), (asymmetry, max)]
    return [Fraction(scores[answer] == pick(scores), scores.count(pick(scores))) for scores, pick in tricks]


def play(options):
    """Returns the fold count of each question in a run, and what each trick gets for it."""
    with temporary_run(options) as folder:
        played = []
        for path in glob(f"{folder}/paper-*.html"):
            for asked, key in zip(sections(path), sections(path.replace("/paper-", "/key-"))):
                steps, choices = rows(asked)
                answer = LETTERS.index(re.search(r": (\w)</h2>", key)[1])
                played.append((len(steps) - 1, trick_marks(list(map(circles, choices)), answer)))
        return played


def is_fair(label, played):
    rates = [sum(trick) / len(played) for trick in zip(*(marks for _, marks in played))]
    limit = CLOSE if label.startswith(CRAMPED) else LIMIT
    is_ok = max(rates[:6]) <= limit and rates[6] <= CONTAINING_LIMIT
    print("ok  " if is_ok else "OVER", *(f"{float(100 * rate):4.1f}" for rate in rates), label, flush=True)
    return is_ok


def is_fair_run(options, played):
    """Judges the run as a whole, and in rising papers each number of folds above one by itself."""
    verdicts = [is_fair(options, played)]
    if "--folds" not in options:
        for count in sorted({folds for folds, _ in played} - {1}):
            part = [question for question in played if question[0] == count]
            verdicts.append(is_fair(f"  those with {count} folds", part))
    return all(verdicts)


RUNS = [
    "--papers 100 --seed 1",
    "--folds 2 --papers 50 --questions 20 --seed 2",
    "--grid 7 --folds 3 --punches 1 --papers 50 --questions 20 --seed 3",
    "--grid 8 --folds 4 --punches 3 --papers 50 --questions 20 --seed 4",
    "--papers 104 --seed 6",
    # These are all the one-fold questions of their kinds.
    "--folds 1 --questions 418 --seed 1",
    "--grid 7 --folds 1 --punches 1 --questions 44 --seed 1",
    # Half of these questions have one fold.
    "--grid 8 --punches 3 --papers 250 --questions 4 --seed 7",
    "--grid 7 --papers 500 --questions 2 --seed 8",
]

# Every kind of question follows. These kinds have fewer than 1,000, so their runs use them all.
SCARCE = {
    (4, 2, 1): 36, (4, 2, 2): 143, (4, 2, 3): 316,
    (4, 3, 1): 93, (4, 3, 2): 284, (4, 3, 3): 398,
    (4, 4, 1): 196, (4, 4, 2): 350, (4, 4, 3): 217,
    (5, 2, 1): 55, (5, 2, 2): 469, (5, 3, 1): 198, (5, 4, 1): 692,
    (6, 2, 1): 169, (6, 3, 1): 735, (7, 2, 1): 236, (8, 2, 1): 526,
}
for seed, kind in enumerate(product(range(4, 9), (2, 3, 4), (1, 2, 3))):
    options = "--grid {} --folds {} --punches {}".format(*kind)
    RUNS.append(f"{options} --questions {SCARCE.get(kind, 1000)} --seed {seed}")

if __name__ == "__main__":
    with Pool() as pool:
        verdicts = list(map(is_fair_run, RUNS, pool.imap(play, RUNS)))
    sys.exit(0 if all(verdicts) else "a trick got over its limit")
