"""Solves a question from its pictures alone, and checks its choices and its key."""
import html
import re

from page_reader import (
    LETTERS, circles, is_clear_of_lines, layers_drawn_at, lines, middle_lines, numbers, read_fold, rows,
)
from paper_model import all_orientations, follow, free_cells, pierced, side, unfold


def line_name(ends):
    (ax, ay), (bx, by) = ends
    if ax == bx or ay == by:
        return "vertical" if ax == bx else "horizontal"
    return "falling diagonal" if (bx - ax) * (by - ay) > 0 else "rising diagonal"


def read_mistakes(folds, middles, reason, marked):
    """Returns the mistakes that the key gives for a choice, in the form that `unfold` takes."""
    sentences, drawn, mistakes = reason.split(". "), lines(marked, "wrong-line"), {}
    steps = [numbers(sentence)[0] - 1 for sentence in sentences]
    assert len(steps) <= 2 and steps == sorted(set(steps), reverse=True), reason
    for step, sentence in zip(steps, sentences):
        if sentence.startswith("Forgot"):
            assert f"its {line_name(folds[step])} crease" in sentence
            mistakes[step] = None
        else:
            mistakes[step] = mirror = drawn.pop(0)
            assert f"paper's {line_name(mirror)} middle line" in sentence
            assert side(mirror, middles[step][0][0]) == 0, "the line misses the middle"
    assert not drawn, "a line is drawn but not explained"
    return mistakes


def check_no_hints(choice_pictures):
    """Someone who reads the file learns no more than someone who sees the holes."""
    blanks = {re.sub(r'<circle class="hole"[^>]*>|translate\(.*?\)|\w</text>', "", p) for p in choice_pictures}
    assert len(blanks) == 1, "a choice is drawn differently"
    for picture in choice_pictures:
        holes = [(int(y), int(x)) for x, y in re.findall(r'cx="(.*?)" cy="(.*?)"', picture)]
        assert holes == sorted(set(holes)), "the holes aren't in reading order"


def check_question(cells, kind, asked, key, seen):
    (*fold_pictures, punch_picture), choice_pictures = rows(asked)
    folds, punches = tuple(map(read_fold, fold_pictures)), circles(punch_picture)
    choices = [circles(picture) for picture in choice_pictures]
    assert "".join(re.search(r">(\w)</text>", picture)[1] for picture in choice_pictures) == LETTERS

    assert (len(folds), len(punches)) == kind, "it isn't what was asked for"
    assert punches.union(*choices) <= set(cells), "a hole isn't at the center of a cell"
    check_no_hints(choice_pictures)

    right = pierced(cells, folds, punches)
    assert len(set(choices)) == 5, "two choices are the same"
    answer = choices.index(right)
    assert f": {LETTERS[answer]}</h2>" in key, "the key names another choice"
    assert len(right) == sum(layers_drawn_at(punch_picture, punch) for punch in punches)
    assert not any(follow(folds, cell)[1] for cell in right), "a punch is on a crease"
    [radius] = {int(size) for size in re.findall(r' r="(.*?)"', asked)}
    assert all(is_clear_of_lines(punch_picture, punch, radius) for punch in punches), "a hole is cut"
    for step, fold in enumerate(folds):
        assert any(side(fold, follow(folds[:step], cell)[0]) > 0 for cell in right), "a fold is idle"
    assert seen.isdisjoint(all_orientations(folds, punches)), "the question is a repeat"
    seen.add((folds, punches))

    papers = [free_cells(cells, folds[:step]) for step in range(len(folds))]
    middles = [middle_lines(picture) for picture in fold_pictures]
    singles = [{step: mirror} for step in range(len(folds)) for mirror in [None, *middles[step]]]
    from_one_mistake = {unfold(folds, papers, punches, single) for single in singles}
    given = []
    unfolding, marked_choices = rows(key)
    assert circles(unfolding[-1]) == right
    for at, marked in enumerate(marked_choices):
        assert circles(marked, "extra") == choices[at] - right
        assert circles(marked, "missing") == right - choices[at]
        reason = html.unescape(re.search(rf"<li><b>{LETTERS[at]}</b> (.*?)</li>", key)[1])
        if at == answer:
            assert reason.startswith("Right") and numbers(reason) == [len(right)] * 2
        else:
            mistakes = read_mistakes(folds, middles, reason, marked)
            assert unfold(folds, papers, punches, mistakes) == choices[at], reason
            assert len(mistakes) == 1 or choices[at] not in from_one_mistake, "one mistake would do"
            given.append(list(mistakes.values()))
    assert [None] in given, "no choice just forgets a fold"
    assert sum(len(choice) == len(right) for choice in choices) >= 2, "counting holes finds the answer"
    return LETTERS[answer]
