#!/usr/bin/env python3
"""Checks that no guessing trick gets over its limit on the papers that $PROGRAM makes.

It prints the rates that README.md gives, in the order that trick_check.py describes.
"""
import sys
from itertools import product
from multiprocessing import Pool

from trick_check import play, run_resists_tricks

RUNS = [
    "--papers 100 --seed 1",
    "--folds 2 --papers 50 --questions 20 --seed 2",
    "--grid 7 --folds 3 --punches 1 --papers 50 --questions 20 --seed 3",
    "--grid 8 --folds 4 --punches 3 --papers 50 --questions 20 --seed 4",
    "--papers 104 --seed 6",
    # These are all the one-fold questions of their kinds.
    "--folds 1 --questions 418 --seed 1",
    "--grid 7 --folds 1 --punches 1 --questions 44 --seed 1",
    # Half of these questions have one fold.
    "--grid 8 --punches 3 --papers 250 --questions 4 --seed 7",
    "--grid 7 --papers 500 --questions 2 --seed 8",
]

# Every kind of question follows. These kinds have fewer than 1,000, so their runs use them all.
SCARCE = {
    (4, 2, 1): 36, (4, 2, 2): 143, (4, 2, 3): 316,
    (4, 3, 1): 93, (4, 3, 2): 284, (4, 3, 3): 398,
    (4, 4, 1): 196, (4, 4, 2): 350, (4, 4, 3): 217,
    (5, 2, 1): 55, (5, 2, 2): 469, (5, 3, 1): 198, (5, 4, 1): 692,
    (6, 2, 1): 169, (6, 3, 1): 735, (7, 2, 1): 236, (8, 2, 1): 526,
}
for seed, kind in enumerate(product(range(4, 9), (2, 3, 4), (1, 2, 3))):
    options = "--grid {} --folds {} --punches {}".format(*kind)
    RUNS.append(f"{options} --questions {SCARCE.get(kind, 1000)} --seed {seed}")

if __name__ == "__main__":
    with Pool() as pool:
        verdicts = list(map(run_resists_tricks, RUNS, pool.imap(play, RUNS)))
    sys.exit(0 if all(verdicts) else "a trick got over its limit")
