# Notes

## Open questions about the spec
- **Should more guessing tricks have a limit?** Only the six do. README.md's "ruling out" gets up to
  53%, because every question has to have a choice with the right number of holes and one that forgets
  a fold. In a trial, picking wrong choices against it as well cut it from 40-50% to 33-36%, but every
  seed would give new papers. "Least symmetry" gets up to 78% of one-fold questions with one punch,
  since a wrong mirror there is always a middle line of the sheet. Curing that needs a new kind of mistake.
- **May the output folder be there already?** It may if it's empty, and it's then filled in place, to
  keep its permissions. A crash can leave it with only some of its files. Refusing every folder that
  exists would rule that out.
- **Which questions of a rising run count toward the 30%?** It's read strictly. Once a run has 1,000
  questions in all, the limit holds for the whole run, for its two-fold questions by themselves, and
  for its three-fold ones.
- **Does a choice with two mistakes count as the one that forgets a fold?** It's taken not to, so
  each question has a choice whose only mistake is to forget one.

## Rules that must always hold
1. Exactly one choice is right: it shows the holes that a real sheet would have, and the key names it.
2. No two choices of a question show the same holes.
3. The unfolded sheet has as many holes as the layers that were punched.
4. No part of a hole lands on a crease or an edge, even one that's hidden inside the stack.
5. A paper never repeats a question, even rotated or mirrored.
6. Each wrong choice shows exactly the holes that the key's mistakes for it lead to.
7. A candidate's paper doesn't give its answers away.
8. On grids 6 to 8, in a run of 1,000 questions or more with two to four folds, none of the six
   tricks in README.md gets over 30%. That includes rising papers. Smaller grids come close.

## Other rules
- A crease runs along a line of the grid, or diagonally through the corners of its cells. A punch is
  at the center of a cell.
- A flap is at least an eighth of the shape that's folded, and never overhangs the paper under it.
- A crease is always seen as a dashed line, even along the edge of an earlier flap or under the arrow.
- A fold lifts every layer beyond its crease, toward the viewer.
- Every fold matters: at least one punch goes through its flap.
- A wrong mirror uses the vertical, horizontal or a diagonal line through the middle of the paper as
  it was before that fold. It's only offered if every hole lands in a free cell that could be punched.
- A wrong choice comes from one mistake, or from two on different folds. The second is made with the
  holes that the first one left. The key explains them in the order of unfolding, and draws each line
  that was mistaken for a crease.
- If there are several ways to reach the same holes, the key gives one of them, and never two mistakes
  where one would do.
- Each question has a wrong choice with as many holes as the right one, and one whose only mistake is
  to forget a fold.
- A puzzle is only used if single mistakes give it four different wrong choices, including those two.
- Wrong choices are picked so that, by each score in README.md, the right one takes every rank about
  as often as it can. That's kept up through a run, for each number of folds by itself.
- Without `--folds`, the first third of a paper has one fold, the next two and the last three.
- Questions are compared by their folds, in order, and their punches. Two that are folded differently
  may unfold to the same holes, and both may be on a paper.
- If there are too few different questions, nothing is written, and the message says how many exist.
  It counts a question and its rotations and mirror images as one.
- The output folder has to be new or empty, and the folder above it has to exist. An empty one keeps
  its owner, group and permissions, and may be named by a link or as `.`.
- A new folder appears whole or not at all. An empty one only gets its files once they're all written,
  but a crash or a disk fault while they're moved in can leave just some of them.
- A paper and its key show the same code, which comes from the run's questions. Runs with different
  papers share one only by a chance of 1 in 16 million, even with one seed. Only the key shows the seed.
