# Reviews

## 2027-01-07, of commit 98fbbf4

One small bug was found. No answer was wrong, and nothing panicked.

### Bug: a link gets a new history into the output folder

    mkdir mon
    ln -s mon/used used
    tmp/main mon --history used --seed 1

**The right answer** is exit 1, with nothing written. TICKET.md and NOTES.md say that a history inside
the output folder is refused, and NOTES.md lets a symbolic link name a history. Named directly, as
`--history mon/used`, the same file is refused with "it's in the output folder".

**The program** exits with 0 and prints "Recorded as sitting 1". `mon` then holds `used` beside the
paper and its key. Two things were seen to follow:

- Clearing out the pages with `rm mon/*` takes the history too. `tmp/main tue --history used --seed 1`
  then starts again at sitting 1, and writes the very paper that Monday's candidates had.
- If the pages can't be written (tried with `ulimit -f 50` and SIGXFSZ ignored), the run exits with 1
  and leaves `used` in `mon`. Rule 12 says that a failed run leaves the folder empty. The reprint that
  the message advises is refused for `mon`, with "it already exists".

### For the owner to decide

NOTES.md or README.md allows each of these, so they aren't counted as bugs.

- **A paper can ask one question twice, with its folds in another order.** With `--punches 1 --seed 100`,
  questions 5 and 8 have the same two creases, the same punch and the same unfolded holes. Of seeds 1
  to 500, this many gave a paper with the same punches and unfolded holes twice: none by default, 5 with
  `--punches 1`, 6 with `--grid 4`, and 182 with `--grid 4 --folds 4 --punches 3`.
- **The example can show a numbered question's right picture.** With `--grid 4 --seed 79 --example`, it
  unfolds to just the holes of question 1, from a different fold. Nothing on the paper says so. That
  was 1 of 500 seeds on grid 4, and none of 500 by default.
- **Tricks without a limit still pay,** as README.md says. Ruling out got 37% of `--papers 100 --seed 21`,
  and least symmetry got 78% of the 44 one-fold, one-punch questions on grid 7.
- **A history with two hard links silently becomes two histories,** since each run replaces it. After
  `ln h other`, a run with each name and `--seed 1` made the same paper, under the same sitting number.

### What was tried

- Every question of the 40 kinds that have under 6,000, which is 44,544 in all, was solved from its
  pictures and compared with its key. That took in each step of the unfolding, and each arrowhead.
- About 60 runs of 1,000 questions on grids 6 to 8, with several lengths of paper, and many on the last
  questions that a history leaves. None of the six tricks got over 27%.
- Extreme seeds and counts, repeated options, and titles that are empty, markup or not UTF-8.
- Histories that are cut short, empty, a key, a pipe, a folder, reached through links, or replaced
  during a run. Six runs at once into one folder, of which one wrote and was recorded.
- 480 runs that were sent a signal at a random moment, about half of them after their pages were
  written. No history was harmed, no page went unrecorded, and a rerun or a reprint gave the right pages.
- A history of 1,667 default sittings with examples (54 MB). The next run took half a second.

There's no browser here, so the pages were read as SVG and never seen.

## 2027-01-07, of commit 9566b40

This looked where the review above didn't. The code is the same, so its bug still stands. Two more
small ones were found. Neither gives a wrong answer or loses a page, and nothing panicked.

### Bug: a run is refused for its folder, but is recorded

    tmp/main mon --history used --papers 100 --seed 1 &
    sleep 0.1; mkdir mon; wait

The folder has to be made while the run is at work.

**The right answer** is to fill `mon`, which is empty, or else to refuse it and record nothing. NOTES.md
says that the folder may be new or empty, and that a run that's refused records nothing. It allows a
sitting without its papers only after a crash or a disk fault.

**The program** exits with 1 and says "can't make mon: it already exists", yet sitting 1 is recorded.
It does say so, and the `--reprint 1` that it advises works. But running the command again is refused,
since only 18 of the 418 one-fold questions are left.

### Bug: a run that fails at the very end leaves its pages

    mkdir mon
    tmp/main mon --history used > /dev/full    # as with a log on a full disk

**The right answer** is a failure that leaves `mon` empty, or a success. Rule 12 says that a run that
fails leaves an existing folder empty, and README.md that it leaves no pages, and exits with 1 or 2.

**The program** exits with 101 and says only "The program couldn't write its standard output". `mon`
has the paper and its key, with no `UNFINISHED.txt`, and nothing says that a sitting was recorded.

A new folder keeps its pages too if the disk fails the last sync. This exits with 1 and "can't make
out: it may or may not have been done", and `out` has all four pages:

    strace -f -o /dev/null -e inject=fsync:error=EIO:when=8 tmp/main out --seed 2 --papers 2

In both cases the pages are all there, so the owner may prefer to change the promise.

### For the owner to decide

- **Of two histories, the first is silently ignored.** After `tmp/main a --history north --seed 1`,
  `tmp/main b --history north --history south --seed 1` exits with 0 and writes the very same paper.
  Someone with a history for each campus could expect both to be avoided, or a refusal.
- **With one seed, `--recent` brings back whole papers.** Of three runs with `--history used --recent 1
  --seed 1`, the third is the first again, byte for byte, with the same code and answers.
- **A sitting can be recorded without a word.** If the disk fails the sync just after the history is
  replaced, the message is only "can't use the history", with no advice to reprint. NOTES.md allows it.
- **The example can be blamed wrongly.** `--folds 1 --questions 500 --example` advises leaving out
  `--example`, though only 418 questions exist.

### What was tried

- 3,208 runs on a real disk, each with an I/O error, a full disk or a kill at a chosen system call. They
  covered new and empty folders, with no history, a new one, an old one and a reprint. No history was
  harmed, no page went unrecorded, and no partial set lacked its warning. In 60, a run succeeded but
  left something hidden beside its pages.
- 3,000 questions from each of the 20 kinds that have over 6,000 were solved from their pictures and
  compared with their keys. For a tenth, the order and the face of each drawn layer were compared with
  a separate model of the paper.
- Some papers, a key and the shortest arrow were painted from their SVG by a script, and looked at.
  They read clearly. There's still no browser here, so the text and the page breaks weren't seen.
- The six tricks on up to 40,000 questions of each kind with one to three folds on grids 6 to 8, and on
  the last 1,000 that a history leaves of eight kinds. No such run gave a trick over 27%.
- Answer letters over 7,500 seeds. The example's letter and the previous question's are no guide, and
  nor are those of a nearby seed. Reusing a seed with a history repeats question 1's letter 26% of the
  time, against 20% by chance.
- Paths through linked folders and `..`, chains and loops of links, devices, and names that are long or
  not UTF-8. Nine runs at once starting one history by three names, 15 times over, took turns.
- Groups, owners and access lists of folders and histories, and reprints with odd titles. It all ran as
  root, so being denied access wasn't tried.
- 10,000 papers took 2 seconds, and 20,000 four-fold questions with a history took 9. The slowest
  refusal seen, of `--grid 8 --punches 3 --papers 1000000`, took a minute.
