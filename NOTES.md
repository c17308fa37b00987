# Notes

## Open questions about the spec
There are none.

## Rules that must always hold
1. Exactly one choice is right: it shows the holes that a real sheet would have, and the key names it.
2. No two choices of a question show the same holes.
3. The unfolded sheet has as many holes as the layers that were punched.
4. No part of a hole lands on a crease or an edge, even one that's hidden inside the stack.
5. Each wrong choice shows exactly the holes that the key's mistakes for it lead to.
6. A paper never repeats a question, and no sitting shares one with a recorded sitting that it was to
   avoid. A question that's rotated or mirrored is still the same one.
7. A candidate's paper doesn't give away the answer to any numbered question of the run.
8. On grids 6 to 8, in a run of 1,000 questions or more with two to four folds, none of the six
   tricks in README.md gets over 30%. That holds with a history too. A rising run is held to it as a
   whole, for its two-fold questions and for its three-fold ones. Smaller grids come close. No other
   trick has a limit.
9. The example keeps every rule for a one-fold question, so its stated answer is a real sheet's, and
   it counts as a question in rule 6. It doesn't count in rule 8. Adding `--example` to a run changes
   none of its numbered questions, choices or answers.
10. A run never ignores a history that it's given, or keeps one in its output folder, whatever links
    lead there. Every paper made with a history is recorded in it, and no recorded sitting is ever lost
    or changed.
11. A reprint is exactly what was first written.
12. Papers appear whole or not at all. Where a crash or a disk fault prevents that, `UNFINISHED.txt`
    stands beside any pages that arrived.
13. A run that's refused records nothing. A run or a reprint that fails, and leaves pages or a recorded
    sitting, says so and gives the sitting's number. It says that the sitting "may be recorded" if saving
    the history failed, and the file then has it or can't be read. A reprint that's refused has left
    nothing, so it needn't say that its sitting is recorded.

## Other rules
**Questions**
- A diagonal crease runs through the corners of the cells. A fold lifts every layer beyond its crease,
  toward the viewer.
- A wrong choice's second mistake is made with the holes that the first one left. The key draws each
  line that was mistaken for a crease. If several sets of mistakes lead to the same holes, it gives one.
- A puzzle is only used if single mistakes give it four different wrong choices, including one with as
  many holes as the right choice and one that forgets a fold.
- Wrong choices are picked so that, by each score in README.md, the right one takes every rank about
  as often as it can. That's kept up through a run, for each number of folds by itself.
- Questions on different grids are never repeats.
- A paper's code comes from the run's questions and its example. Runs with different papers share one
  only by a chance of 1 in 16 million, even with one seed.

**The output**
- The folder above the output folder has to exist. An empty output folder keeps its owner, group and
  permissions, and may be named by a link or as `.`. One that has only the `UNFINISHED.txt` of a crashed
  run counts as empty. One with any page in it doesn't, even for a reprint.
- A pipe that's closed before the summary is printed is a failure like a full disk, with exit 1.

**The history**
- A new history makes the same papers and keys as none.
- A history in the output folder is refused with a message that says so, except in one case. If that
  folder doesn't exist yet, and it takes several links or a link to a folder to get there, the message
  says that access is denied or that there's no such file.
- A history that's empty, cut short, damaged or something else is refused by name, and left as it is.
- A run waits for its turn at a history as long as that takes.
- A new history is readable by its owner alone, and an existing one keeps its group and permissions.
  Its folder has to be writable.
- A reprint isn't a sitting, so `--recent` doesn't count it. It only needs to read the history.
  `--reprint 0` is a missing sitting, and exits with 1.
