#!/usr/bin/env python3
"""Runs $PROGRAM with histories on a real disk, and finds any repeats from the pictures alone."""
import os
import time
from multiprocessing import Pool
from pathlib import Path

from page_reader import questions
from program import checksum, finish, in_own_folder, pages, run, start
from trick_check import play, run_resists_tricks


def check_a_week():
    def wrote(what, seed, second_line):
        return f"Wrote {what} questions, with --seed {seed}\n{second_line}\n"

    assert run("mon --history used --papers 90 --seed 1") == wrote("90 papers of 12", 1, "Recorded as sitting 1")
    assert run("tue --history used --papers 15 --seed 2", 1) == (
        "foldpunch: too few different questions: the 6 by 6 grid has 418 with 1 fold and 2 punches, with 58 left. "
        "Ask for fewer, or change --grid, --folds, --punches or --recent\n"
    )
    assert run("tue --history used --folds 1 --questions 58 --seed 1") == wrote(
        "1 paper of 58", 1, "Recorded as sitting 2"
    )
    assert run("wed --history used --recent 1 --papers 90 --seed 3") == wrote(
        "90 papers of 12", 3, "Recorded as sitting 3"
    )
    assert run("again --history used --reprint 2") == wrote("1 paper of 58", 1, "Reprinted sitting 2")
    assert run("thu --history used --grid 4 --folds 1 --questions 35 --seed 4") == wrote(
        "1 paper of 35", 4, "Recorded as sitting 4"
    )
    assert sum(len(folds) == 1 for folds, _ in questions("mon", "tue")) == 418
    assert len(questions("tue", "wed")) == 58 + 1080
    assert pages("again") == pages("tue")
    assert os.stat("used").st_mode & 0o777 == 0o600

    # Monday and Wednesday share some questions, which only count once.
    two_folds = {question for question in questions("mon") + questions("wed") if len(question[0]) == 2}
    refusal = run("fri --history used --folds 2 --questions 2177", 1)
    assert len(two_folds) < 720 and f"has 2177 with 2 folds and 2 punches, with {2177 - len(two_folds)} left" in refusal

    Path("rooms.txt").write_text("Monday, room 4\n")
    assert "rooms.txt" in run("fri --history rooms.txt --seed 5", 1)
    assert "--history" in run("fri --recent 2 --seed 5", 2)
    assert sorted(os.listdir()) == ["again", "mon", "rooms.txt", "thu", "tue", "used", "wed"]


def check_old_seeds():
    """The checksums are of the pages that the program made before it had histories."""
    for at, (options, expected) in enumerate([
        ("--seed 5", "cc9f0b1caaac6d51"),
        ("--papers 104 --seed 6", "e9998836ce23cde9"),
        ("--grid 8 --folds 4 --punches 3 --papers 3 --seed 4", "74cafcab2a759cbe"),
    ]):
        for folder, history in (f"plain{at}", ""), (f"recorded{at}", f"--history used{at}"):
            run(f"{folder} {options} {history}")
            assert checksum(folder) == expected, folder


def check_taking_turns():
    folders = [f"room{at}" for at in range(8)]
    processes = [start(f"{folder} --history used --papers 13 --seed 1") for folder in folders]
    numbers = [int(finish(process).split()[-1]) for process in processes]
    assert sorted(numbers) == list(range(1, 9)) and len(questions(*folders)) == 8 * 13 * 12
    for folder, number in zip(folders, numbers):
        run(f"again{number} --history used --reprint {number}")
        assert pages(f"again{number}") == pages(folder)


def check_full_output():
    for folder, options, last_line in [
        ("plain", "", ""),
        ("mon", "--history used", "foldpunch: sitting 1 is recorded\n"),
        ("again", "--history used --reprint 1", "foldpunch: sitting 1 is recorded\n"),
    ]:
        with open("/dev/full", "w") as full:
            message = finish(start(f"{folder} {options}", full), 1)
        assert "standard output" in message.splitlines()[0], message
        assert message.endswith(f"foldpunch: the pages are all written to {folder}\n{last_line}"), message
        assert list(pages(folder)) == ["key-1.html", "paper-1.html"]


def check_guessing_the_last_questions():
    """What's left at the end is the least like a fresh run, as it has the folds with the most room."""
    for at, (spent, last) in enumerate([
        (["--folds 2 --questions 1177"], "--folds 2 --questions 1000"),
        (["--folds 2 --questions 1841", "--folds 3 --questions 7824"], "--papers 84"),
        (["--punches 3 --folds 1 --questions 3009"], "--punches 3 --papers 500 --questions 2"),
    ]):
        for number, options in enumerate(spent):
            run(f"spent{at}-{number} --history used{at} {options} --seed 1")
        options = f"{last} --history used{at} --seed 2"
        assert run_resists_tricks(options, play(options))


def check_speed():
    """It's slowest when the history has all but four of each kind of default question."""
    for at, options in enumerate([
        "--folds 1 --questions 414",
        "--folds 2 --questions 2173",
        "--folds 3 --questions 8156",
        "--grid 8 --folds 2 --papers 9257 --questions 1",
    ]):
        run(f"spent{at} --history used {options} --seed 1")
    began = time.monotonic()
    assert run("out --history used --seed 1").endswith("sitting 5\n")
    seconds = time.monotonic() - began
    print(f"a default run with 20,000 questions in its history took {seconds:.1f} s")
    assert seconds < 5


if __name__ == "__main__":
    checks = [
        check_speed, check_guessing_the_last_questions, check_a_week, check_old_seeds, check_taking_turns,
        check_full_output,
    ]
    with Pool() as pool:
        pool.map(in_own_folder, checks, chunksize=1)
