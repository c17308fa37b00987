# Notes

## Open questions about the spec
- **Should a reprint that's refused say that its sitting is recorded?** It's taken not to, since it has
  left nothing. One that fails after its folder was accepted does say so.

## Rules that must always hold
1. Exactly one choice is right: it shows the holes that a real sheet would have, and the key names it.
2. No two choices of a question show the same holes.
3. The unfolded sheet has as many holes as the layers that were punched.
4. No part of a hole lands on a crease or an edge, even one that's hidden inside the stack.
5. A paper never repeats a question, even rotated or mirrored. Its example counts as one.
6. Each wrong choice shows exactly the holes that the key's mistakes for it lead to.
7. A candidate's paper doesn't give away the answer to any numbered question of the run.
8. On grids 6 to 8, in a run of 1,000 questions or more with two to four folds, none of the six
   tricks in README.md gets over 30%. That holds with a history too. A rising run is held to it as a
   whole, for its two-fold questions and for its three-fold ones. Smaller grids come close. No other
   trick has a limit.
9. No sitting shares a question, even rotated or mirrored, with a recorded sitting that it was to avoid.
   The example of either counts as one.
10. Every paper made with a history is recorded in it, and no recorded sitting is ever lost or changed.
11. A reprint is exactly what was first written.
12. Papers appear whole or not at all. Where a crash or a disk fault prevents that, `UNFINISHED.txt`
    stands beside any pages that arrived.
13. The example's stated answer is the one that a real sheet would give.
14. Adding `--example` to a run changes none of its numbered questions, choices or answers.
15. A run never ignores a history that it's given, or keeps one in its output folder.
16. A run that fails and leaves pages or a recorded sitting says so, and gives the sitting's number. That
    goes for a reprint too.

## Other rules
- A crease runs along a line of the grid, or diagonally through the corners of its cells. A punch is
  at the center of a cell.
- A flap is at least an eighth of the shape that's folded, and never overhangs the paper under it.
- A crease is always seen as a dashed line, even along the edge of an earlier flap or under the arrow.
- A fold lifts every layer beyond its crease, toward the viewer.
- Every fold matters: at least one punch goes through its flap.
- A wrong mirror uses the vertical, horizontal or a diagonal line through the middle of the paper as
  it was before that fold. It's only offered if every hole lands in a free cell that could be punched.
- A wrong choice comes from one mistake, or from two on different folds. The second is made with the
  holes that the first one left. The key explains them in the order of unfolding, and draws each line
  that was mistaken for a crease.
- If there are several ways to reach the same holes, the key gives one of them, and never two mistakes
  where one would do.
- Each question has a wrong choice with as many holes as the right one, and one whose only mistake is
  to forget a fold. A choice with two mistakes doesn't count as that one.
- A puzzle is only used if single mistakes give it four different wrong choices, including those two.
- Wrong choices are picked so that, by each score in README.md, the right one takes every rank about
  as often as it can. That's kept up through a run, for each number of folds by itself.
- Without `--folds`, the first third of a paper has one fold, the next two and the last three.
- The example keeps every rule for a one-fold question, and counts toward those that a run needs. It
  doesn't count toward the guessing limit.
- Questions are compared by their folds, in order, and their punches. Two that are folded differently
  may unfold to the same holes, and both may be on a paper. Questions on different grids are never
  repeats.
- If there are too few different questions, nothing is written, and the message says how many exist.
  With a history, it also says how many of those were left before the run. It counts a question and
  its rotations and mirror images as one. A run is only refused so if it needs more than are left.
- The output folder has to be new or empty, and the folder above it has to exist. An empty one keeps
  its owner, group and permissions, and may be named by a link or as `.`.
- A folder that has only the `UNFINISHED.txt` of a crashed run counts as empty. One with any page in it
  doesn't, even for a reprint.
- A paper and its key show the same code, which comes from the run's questions and its example. Runs
  with different papers share one only by a chance of 1 in 16 million, even with one seed. Only the key
  shows the seed.
- Without a history, or with a new one, a seed makes the same papers and keys as it did before there
  were histories. The same seed, options and history make the same papers.
- A history inside the output folder is refused with exit 1, whatever links lead to it. If that folder
  doesn't exist yet, and it takes several links or a link to a folder to get there, the message says
  that access is denied or that there's no such file, and not that it's in the output folder.
- A history that's empty, cut short, damaged or something else is refused by name, and left as it is.
- A run that's refused records nothing. A crash, a disk fault or something that's put in the output
  folder during the run may leave a sitting recorded without its papers.
- A sitting "may be recorded" if saving the history failed, and the file then has it or can't be read.
- A pipe that's closed before the summary is printed is a failure like a full disk, with exit 1.
- Runs that use one history take turns, and wait as long as that takes.
- A new history is readable by its owner alone. An existing one keeps its group and permissions.
  It's replaced whole by each run, so its folder has to be writable. It may be named by a symbolic link.
- A reprint isn't a sitting, so `--recent` doesn't count it. It only needs to read the history.
  `--reprint 0` is a missing sitting, and exits with 1.
- A default run with 20,000 questions in its history takes under five seconds.
