#!/usr/bin/env python3
"""Sits the papers that $PROGRAM makes, from their pictures alone, and checks each key.

It reads the creases, arrows and punches off the page as a candidate would, so it also covers the
drawing, which no proof does.
"""
import re
from multiprocessing import Pool

from page_reader import cell_centers, sections
from program import run
from question_check import check_question


def kind_asked(options, at, questions):
    """Returns how many folds and punches the question at this position should have."""
    given = {name: int(value) for name, value in re.findall(r"--(\w+) (\d+)", options)}
    return given.get("folds", 1 + 3 * at // questions), given.get("punches", 2)


def check_sitting(grid, papers, questions, options, seed=1):
    command = f"--grid {grid} --papers {papers} --questions {questions} --seed {seed} {options}"
    print(command, flush=True)
    folder = "out" + command.replace(" ", "")
    printed = run(f"{folder} {command}")
    assert re.fullmatch(rf"Wrote {papers} papers? of {questions} questions, with --seed {seed}\n", printed)
    cells, seen = cell_centers(grid), set()
    for number in range(1, papers + 1):
        paper_path, key_path = f"{folder}/paper-{number}.html", f"{folder}/key-{number}.html"
        both = zip(sections(paper_path), sections(key_path))
        answers = [
            check_question(cells, kind_asked(options, at, questions), asked, key, seen)
            for at, (asked, key) in enumerate(both)
        ]
        with open(key_path) as file:
            assert re.findall(r'"answer">\d+\. <b>(\w)', file.read()) == answers
    assert len(seen) == papers * questions


SITTINGS = [
    (6, 1, 12, "", 5),
    (6, 100, 12, "", 1),
    (6, 50, 20, "--folds 2", 2),
    (7, 50, 20, "--folds 3 --punches 1", 3),
    (8, 50, 20, "--folds 4 --punches 3", 4),
    (6, 104, 12, "", 6),
    (6, 40, 30, ""),
    # This uses every question of its kind.
    (4, 5, 7, "--folds 1"),
]
for grid in range(4, 9):
    SITTINGS.append((grid, 3, 12, ""))
    for fold_count in range(1, 5):
        for punch_count in range(1, 4):
            options = f"--folds {fold_count} --punches {punch_count}"
            SITTINGS.append((grid, 1, 3 if fold_count == 1 else 20, options))

if __name__ == "__main__":
    with Pool() as pool:
        pool.starmap(check_sitting, SITTINGS, chunksize=1)
