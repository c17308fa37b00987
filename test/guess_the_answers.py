#!/usr/bin/env python3
"""Plays six guessing tricks on the papers that $PROGRAM makes, without looking at any fold.

Each line that it prints has the percentage that each trick got, in this order: the most holes, the
fewest, the most shared holes, the fewest, the greatest difference and the least.
"""
import os
import re
import subprocess
import sys
import tempfile
from fractions import Fraction
from glob import glob

from sit_the_test import LETTERS, circles, rows, sections

LIMIT = Fraction(30, 100)


def trick_marks(choices, answer):
    """Returns what each trick gets for one question."""
    holes = [len(choice) for choice in choices]
    shared = [sum(len(choice & other) for other in choices if other != choice) for choice in choices]
    difference = [sum(len(choice ^ other) for other in choices) for choice in choices]
    return [
        Fraction(scores[answer] == pick(scores), scores.count(pick(scores)))
        for scores in (holes, shared, difference)
        for pick in (max, min)
    ]


def play(options):
    """Returns the fold count of each question in a run, and what each trick gets for it."""
    with tempfile.TemporaryDirectory(dir=".") as parent:
        command = [os.environ["PROGRAM"], f"{parent}/out", *options.split()]
        subprocess.run(command, check=True, stdout=subprocess.DEVNULL)
        played = []
        for path in glob(f"{parent}/out/paper-*.html"):
            for asked, key in zip(sections(path), sections(path.replace("/paper-", "/key-"))):
                steps, choices = rows(asked)
                answer = LETTERS.index(re.search(r": (\w)</h2>", key)[1])
                played.append((len(steps) - 1, trick_marks(list(map(circles, choices)), answer)))
        return played


def is_fair(label, played):
    rates = [sum(trick) / len(played) for trick in zip(*(marks for _, marks in played))]
    verdict = "ok  " if max(rates) <= LIMIT else "OVER"
    print(verdict, *(f"{float(100 * rate):4.1f}" for rate in rates), label, flush=True)
    return max(rates) <= LIMIT


def is_fair_run(options):
    """Judges the run as a whole, and in rising papers each number of folds above one by itself."""
    played = play(options)
    verdicts = [is_fair(options, played)]
    if "--folds" not in options:
        for count in sorted({folds for folds, _ in played} - {1}):
            part = [question for question in played if question[0] == count]
            verdicts.append(is_fair(f"  those with {count} folds", part))
    return all(verdicts)


RUNS = [
    "--papers 100 --seed 1",
    "--folds 2 --papers 50 --questions 20 --seed 2",
    "--grid 7 --folds 3 --punches 1 --papers 50 --questions 20 --seed 3",
    "--grid 8 --folds 4 --punches 3 --papers 50 --questions 20 --seed 4",
    "--papers 104 --seed 6",
]

if __name__ == "__main__":
    verdicts = [is_fair_run(options) for options in RUNS]
    sys.exit(0 if all(verdicts) else "a trick got over 30%")
