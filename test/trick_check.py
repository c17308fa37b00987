"""Plays guessing tricks on a run's papers, without looking at any fold, and judges their rates.

Each line that it prints has the percentage that each trick got, in this order: the most holes, the
fewest, the most shared holes, the fewest, the greatest difference and the least. After those six
comes the trick of picking the choice that contains the most others. The last two, ruling out and
least symmetry, are only measured for README.md, which describes them.
"""
import re
from fractions import Fraction
from glob import glob
from itertools import product

from page_reader import LETTERS, circles, rows, sections
from program import temporary_run

LIMIT = Fraction(30, 100)

# The seventh trick has no limit in the spec. This one notices if it's no longer worked against.
CONTAINING_LIMIT = Fraction(40, 100)

# Small grids only have to come close. This kind alone needs that, since the most holes would get 28%
# of its questions even if its wrong choices were picked against no other trick.
CRAMPED, CLOSE = "--grid 4 --folds 4 --punches 3", Fraction(33, 100)


def symmetries(choice):
    """Counts the sheet's middle lines that mirror the holes onto themselves."""
    images = zip(*(((-x, y), (x, -y), (y, x), (-y, -x)) for x, y in choice))
    return sum(set(image) == choice for image in images)


def trick_marks(choices, answer):
    """Returns what each trick gets for one question."""
    holes = [len(choice) for choice in choices]
    shared = [sum(len(choice & other) for other in choices if other != choice) for choice in choices]
    difference = [sum(len(choice ^ other) for other in choices) for choice in choices]
    contained = [sum(other < choice for other in choices) for choice in choices]
    not_ruled_out = [holes.count(count) > 1 and inner > 0 for count, inner in zip(holes, contained)]
    asymmetry = [(len(choice) > min(holes), -symmetries(choice)) for choice in choices]
    tricks = [*product((holes, shared, difference), (max, min))]
    tricks += [(contained, max), (not_ruled_out, max), (asymmetry, max)]
    return [Fraction(scores[answer] == pick(scores), scores.count(pick(scores))) for scores, pick in tricks]


def play(options):
    """Returns the fold count of each question in a run, and what each trick gets for it."""
    with temporary_run(options) as folder:
        played = []
        for path in glob(f"{folder}/paper-*.html"):
            for asked, key in zip(sections(path), sections(path.replace("/paper-", "/key-"))):
                steps, choices = rows(asked)
                answer = LETTERS.index(re.search(r": (\w)</h2>", key)[1])
                played.append((len(steps) - 1, trick_marks(list(map(circles, choices)), answer)))
        return played


def resists_tricks(label, played):
    rates = [sum(trick) / len(played) for trick in zip(*(marks for _, marks in played))]
    limit = CLOSE if label.startswith(CRAMPED) else LIMIT
    is_ok = max(rates[:6]) <= limit and rates[6] <= CONTAINING_LIMIT
    print("ok  " if is_ok else "OVER", *(f"{float(100 * rate):4.1f}" for rate in rates), label, flush=True)
    return is_ok


def run_resists_tricks(options, played):
    """Judges the run as a whole, and in rising papers each number of folds above one by itself."""
    verdicts = [resists_tricks(options, played)]
    if "--folds" not in options:
        for count in sorted({folds for folds, _ in played} - {1}):
            part = [question for question in played if question[0] == count]
            verdicts.append(resists_tricks(f"  those with {count} folds", part))
    return all(verdicts)
