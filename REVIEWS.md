# Reviews

## 2027-01-07, of commit 98fbbf4

One small bug was found. No answer was wrong, and nothing panicked.

### Bug: a link gets a new history into the output folder

    mkdir mon
    ln -s mon/used used
    tmp/main mon --history used --seed 1

**The right answer** is exit 1, with nothing written. TICKET.md and NOTES.md say that a history inside
the output folder is refused, and NOTES.md lets a symbolic link name a history. Named directly, as
`--history mon/used`, the same file is refused with "it's in the output folder".

**The program** exits with 0 and prints "Recorded as sitting 1". `mon` then holds `used` beside the
paper and its key. Two things were seen to follow:

- Clearing out the pages with `rm mon/*` takes the history too. `tmp/main tue --history used --seed 1`
  then starts again at sitting 1, and writes the very paper that Monday's candidates had.
- If the pages can't be written (tried with `ulimit -f 50` and SIGXFSZ ignored), the run exits with 1
  and leaves `used` in `mon`. Rule 12 says that a failed run leaves the folder empty. The reprint that
  the message advises is refused for `mon`, with "it already exists".

### For the owner to decide

NOTES.md or README.md allows each of these, so they aren't counted as bugs.

- **A paper can ask one question twice, with its folds in another order.** With `--punches 1 --seed 100`,
  questions 5 and 8 have the same two creases, the same punch and the same unfolded holes. Of seeds 1
  to 500, this many gave a paper with the same punches and unfolded holes twice: none by default, 5 with
  `--punches 1`, 6 with `--grid 4`, and 182 with `--grid 4 --folds 4 --punches 3`.
- **The example can show a numbered question's right picture.** With `--grid 4 --seed 79 --example`, it
  unfolds to just the holes of question 1, from a different fold. Nothing on the paper says so. That
  was 1 of 500 seeds on grid 4, and none of 500 by default.
- **Tricks without a limit still pay,** as README.md says. Ruling out got 37% of `--papers 100 --seed 21`,
  and least symmetry got 78% of the 44 one-fold, one-punch questions on grid 7.
- **A history with two hard links silently becomes two histories,** since each run replaces it. After
  `ln h other`, a run with each name and `--seed 1` made the same paper, under the same sitting number.

### What was tried

- Every question of the 40 kinds that have under 6,000, which is 44,544 in all, was solved from its
  pictures and compared with its key. That took in each step of the unfolding, and each arrowhead.
- About 60 runs of 1,000 questions on grids 6 to 8, with several lengths of paper, and many on the last
  questions that a history leaves. None of the six tricks got over 27%.
- Extreme seeds and counts, repeated options, and titles that are empty, markup or not UTF-8.
- Histories that are cut short, empty, a key, a pipe, a folder, reached through links, or replaced
  during a run. Six runs at once into one folder, of which one wrote and was recorded.
- 480 runs that were sent a signal at a random moment, about half of them after their pages were
  written. No history was harmed, no page went unrecorded, and a rerun or a reprint gave the right pages.
- A history of 1,667 default sittings with examples (54 MB). The next run took half a second.

There's no browser here, so the pages were read as SVG and never seen.
