#!/usr/bin/env python3
"""Solves $PROGRAM's examples from their pictures, and compares each run with one that has no example."""
import re
import shutil
from itertools import product
from multiprocessing import Pool
from pathlib import Path

from page_reader import cell_centers, questions, rows, sections
from program import checksum, in_own_folder, pages, run
from question_check import check_question

# The program wrote this before it had examples. Its sitting has 3 of the 9 questions of a SMALL kind.
OLD_HISTORY = Path(__file__).resolve().with_name("before_examples.history")
SMALL = "--grid 4 --folds 1 --punches 1"


def check_example(folder, grid=6, punch_count=2):
    """Checks that every paper starts with one example, and that it's as sound as a question."""
    papers = sorted(Path(folder).glob("paper-*.html"))
    [shown] = {sections(path)[0] for path in papers}
    [key] = {sections(path)[0] for path in Path(folder).glob("key-*.html")}
    assert "<h2>Example</h2>" in shown and "<h2>Example: " in key
    asked = shown[: shown.rindex("<svg")]
    answer = check_question(cell_centers(grid), (1, punch_count), asked, key, set())
    assert rows(shown)[2] == rows(key)[0] and shown.endswith(f"</svg>\n<p>The answer is {answer}.</p>\n")
    assert len(questions(folder)) == 1 + sum(len(sections(path)) - 1 for path in papers)


def without_codes(folder):
    return {name: re.sub(rb"aper [0-9A-F]{6}-", b"", page) for name, page in pages(folder).items()}


def check_only_the_example_differs(shown, plain):
    example = re.compile(rb"<section>\n<h2>Example.*?</section>\n", re.S)
    assert {name: example.sub(b"", page, 1) for name, page in without_codes(shown).items()} == without_codes(plain)


def check_default_and_hardest_papers():
    assert run("mon --example --seed 5") == run("plain --seed 5") == "Wrote 1 paper of 12 questions, with --seed 5\n"
    check_example("mon")
    check_only_the_example_differs("mon", "plain")

    finals = "--example finals --papers 3 --questions 20 --folds 4 --grid 8 --punches 3 --seed 2"
    assert run(finals) == "Wrote 3 papers of 20 questions, with --seed 2\n"
    check_example("finals", 8, 3)


def check_a_reprint():
    wrote = "Wrote 2 papers of 12 questions, with --seed 7\n"
    assert run("tue --history used --folds 2 --papers 2 --example --seed 7") == wrote + "Recorded as sitting 1\n"
    assert run("again --history used --reprint 1") == wrote + "Reprinted sitting 1\n"
    check_example("tue")
    assert pages("again") == pages("tue")
    assert "reprint" in run("wed --history used --reprint 1 --example", 2)


def check_every_kind():
    for grid, punch_count, seed in product(range(4, 9), range(1, 4), range(10)):
        name = f"{grid}-{punch_count}-{seed}"
        options = f"--grid {grid} --punches {punch_count} --papers 2 --questions 2 --seed {seed}"
        assert run(f"shown{name} {options} --example") == run(f"plain{name} {options}")
        check_example(f"shown{name}", grid, punch_count)
        check_only_the_example_differs(f"shown{name}", f"plain{name}")


def check_the_last_questions():
    """104 default papers leave two of the 418 one-fold questions, and the example takes one."""
    run("full --papers 104 --seed 6 --example --history used")
    run("plain --papers 104 --seed 6")
    check_example("full")
    check_only_the_example_differs("full", "plain")
    assert "with 1 left. The example needs" in run("over --questions 1 --example --history used", 1)
    run("last --folds 2 --example --history used --seed 1")
    assert sum(len(folds) == 1 for folds, _ in questions("full", "last")) == 418
    assert "with 0 left" in run("over --folds 2 --example --history used", 1)
    run("back --papers 104 --example --history used --recent 1 --seed 1")
    assert sum(len(folds) == 1 for folds, _ in questions("last", "back")) == 418


def check_an_old_history():
    """The checksums are of the pages that the program made before it had examples."""
    for folder, option in ("plain", ""), ("shown", "--example"), ("same", "--example"):
        shutil.copy(OLD_HISTORY, f"{folder}.history")
        assert run(f"{folder} --history {folder}.history {SMALL} --questions 5 --seed 2 {option}").endswith(" 2\n")
    run("first --history shown.history --reprint 1")
    assert checksum("first") == "9db684f36b034381" and checksum("plain") == "965508d365f44309"
    check_example("shown", 4, 1)
    check_only_the_example_differs("shown", "plain")
    assert pages("same") == pages("shown") and len(questions("first", "shown")) == 9


if __name__ == "__main__":
    checks = [
        check_the_last_questions, check_every_kind, check_default_and_hardest_papers, check_a_reprint,
        check_an_old_history,
    ]
    with Pool() as pool:
        pool.map(in_own_folder, checks, chunksize=1)
