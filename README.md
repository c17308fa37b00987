# foldpunch

foldpunch makes spatial reasoning tests for recruiters who need fresh questions at every sitting. It
writes illustrated papers for the candidates, and a key to each paper for the marker.

In each question, a square sheet is folded along horizontal, vertical or diagonal lines, and holes are
punched through it. The candidate picks which of five pictures shows the sheet unfolded. The four wrong
ones come from forgetting a fold or mirroring one the wrong way, and the key explains each mistake.

It's proved that every question has exactly one right choice, and that no paper repeats a question.
The drawing of the pages and the saving of files are only tested, and nobody has checked the layout in
a browser. The full lists start at [What's proved](#whats-proved).

## Your first sitting

**1. Build the program.** Run `stet build` in this folder, which writes the command `tmp/main`.

**2. Make the papers.** This makes two different papers in a new folder, `monday`. It records their
questions in a new file, `used`, so that later sittings can avoid them.

    $ tmp/main monday --history used --papers 2 --example --title "Graduate intake" --seed 5
    Wrote 2 papers of 12 questions, with --seed 5
    Recorded as sitting 1
    $ ls -1 monday
    key-1.html
    key-2.html
    paper-1.html
    paper-2.html

The commands on this page have seeds so that, run in order, they give the output that's shown. **Leave
out `--seed` for a real sitting,** since anyone who knows the seed can make the keys.

**3. Print them.** Open `paper-1.html` and `paper-2.html` in a browser, look over the print preview, and
print one paper for each candidate. Each starts with instructions and a worked example, and its questions
rise from one fold to three. Candidates circle one letter for each question.

**4. Mark them.** A paper has a code at the top, and so does its key. The paper marked `6BA2CD-1` goes
with `key-1.html`, which begins:

    Key to Graduate intake
    Paper 6BA2CD-1, made with seed 5. Keep this and the seed from candidates.
    1. D 2. E 3. C 4. D 5. D 6. E 7. D 8. A 9. A 10. E 11. E 12. A

Below the answers, the key unfolds each sheet step by step, and draws and explains the one or two
mistakes behind each wrong choice. For a candidate who circled E in question 1, it says:

    E Forgot fold 1: the holes were not copied across its vertical crease.

## Options

Each run is given a folder to make, or an empty one to fill, and any of these options.

| Option | What it sets | Default |
|-|-|-|
| `--papers N` | How many papers | 1 |
| `--questions N` | Questions on each paper | 12 |
| `--folds N` | Folds in each question, 1 to 4 | rising from 1 to 3 |
| `--punches N` | Punches in each question, 1 to 3 | 2 |
| `--grid N` | Cells along each side of the sheet, 4 to 8 | 6 |
| `--seed N` | With the same options, makes the same papers again | random |
| `--title TEXT` | The heading | Paper Folding Test |
| `--example` | Shows a worked example before question 1 | none |
| `--history FILE` | The record of earlier sittings, to avoid and to add to | none |
| `--recent N` | Avoids only the history's last N sittings | all of them |
| `--reprint N` | Writes the history's sitting N again | |

For instance, this makes a short practice paper, and records nothing:

    $ tmp/main warm-up --grid 4 --folds 2 --punches 1 --questions 5 --seed 8
    Wrote 1 paper of 5 questions, with --seed 8

The papers of one run share no numbered question. Without a history, separate runs may share one by
chance. The default options have enough questions for 104 papers. If a run asks for too many, nothing
is written, and the message says how many exist.

## A worked example

With `--example`, every paper of the run starts with the same one-fold question, on the run's grid and
with its number of punches. The paper unfolds it and names its answer, and the key explains its wrong
choices. It has no number and earns no mark. A seed gives the same numbered questions with it as
without it, under a different code.

The example is never one of the run's numbered questions, and a history counts it as a used question.
So it needs a one-fold question of its own, and the run is refused if none is left. The message only
advises leaving out `--example` if the run would then have enough questions.

## Later sittings

Give every sitting the same `--history`. A run then uses no question that the file records, even rotated
or mirrored, and is recorded as its next sitting. A missing file is started, in a folder that has to
exist and can't be the output folder, even by way of links.

    $ tmp/main tuesday --history used --papers 3 --seed 6
    Wrote 3 papers of 12 questions, with --seed 6
    Recorded as sitting 2

When too few questions are left, the message says how many, and `--recent` lets older ones come back.
Here, `--recent 1` avoids Tuesday's questions, but may use Monday's again.

    $ tmp/main wednesday --history used --papers 100 --seed 7
    foldpunch: too few different questions: the 6 by 6 grid has 418 with 1 fold and 2 punches, with 397 left. Ask for fewer, or change --grid, --folds, --punches or --recent
    $ tmp/main wednesday --history used --papers 100 --recent 1 --seed 7
    Wrote 100 papers of 12 questions, with --seed 7
    Recorded as sitting 3

`--reprint` writes a sitting's papers and keys exactly as they were, to a new or empty folder. It takes
no option but `--history`. Monday's was sitting 1, so this writes the files of `monday` again:

    $ tmp/main monday-again --history used --reprint 1
    Wrote 2 papers of 12 questions, with --seed 5
    Reprinted sitting 1

## Looking after seeds and histories

- Only the key shows the seed, so keep it as secret as the keys.
- A seed only makes the same papers again with the same options, and with the history as it was before
  that run. Another version of the program may make different papers from it.
- Don't reuse a seed with `--recent`. Once its earlier sitting is no longer avoided, that can bring back
  a whole paper, with the same answers.
- A history holds every paper and key, in 10 to 30 KB for each default paper, so a reprint doesn't depend
  on the version that makes it. Keep it as secret as the keys, and back it up: one that's damaged is
  refused, and can't be repaired.
- A copy or a hard link of a history becomes a separate history, since each run replaces the file that it
  was given. Runs with the two can then repeat each other's questions. A symbolic link names the same one.

## If a run fails

The program exits with 2 for an option that's wrong or given twice, so a run can't have two histories. It
exits with 1 if the folder can't be made, the history can't be used, there aren't enough different
questions or the summary can't be printed.

A run that fails says what it left. If it fails at the very end, as when it can't print its summary, its
pages may stay, and it says that they're all written. If its sitting is or may be recorded, it gives the
number, and advises `--reprint` if the pages aren't there. Running it again would use up more questions.

If a run is killed while it fills a folder that was already there, or its disk fails so that it can't
clear up, `UNFINISHED.txt` stands beside any pages that arrived. Print nothing from such a folder, unless
the run said that they're all written. Such a run may also leave a hidden folder with keys in it, inside
the output folder or beside it.

If someone makes the output folder while the run is at work, it's still filled. But if there's something
in it by the time that the pages are ready, that's left alone and the run fails, though its sitting may
be recorded.

## Guessing

A candidate might guess from the five choices alone. There are three ways to score a choice without
looking at a fold:

- **Holes:** how many it has.
- **Shared holes:** a point for each of its holes in each other choice.
- **Difference:** the cells where it and another choice disagree, summed over the other four.

Picking the highest or the lowest of each makes six tricks. A tie among k choices that includes the
right one counts as 1/k. Blind guessing gets 20%.

The wrong choices are picked to work against these tricks. On grids 6 to 8, none gets over 30% of a
run of 1,000 questions or more with two to four folds, or of such a run of rising papers.

These are the percentages that test/guess_the_answers.py measured. It makes a run of each grid,
number of folds and number of punches, with 1,000 questions or all that there are. Where a row
covers several runs, it has each trick's highest rate.

| Questions | Most holes | Fewest | Most shared | Fewest | Greatest difference | Least |
|-|-:|-:|-:|-:|-:|-:|
| `--papers 100 --seed 1` | 24.7 | 0.0 | 23.1 | 15.1 | 24.7 | 10.2 |
| Its two-fold questions | 24.3 | 0.0 | 25.4 | 13.3 | 24.8 | 14.6 |
| Its three-fold questions | 24.8 | 0.0 | 23.6 | 12.4 | 24.2 | 15.9 |
| Grids 6 to 8, two folds | 25.0 | 0.0 | 26.0 | 14.2 | 25.4 | 15.1 |
| Grids 6 to 8, three folds | 24.6 | 0.0 | 24.1 | 13.7 | 24.5 | 17.5 |
| Grids 6 to 8, four folds | 25.5 | 0.0 | 23.8 | 12.4 | 23.4 | 18.3 |
| Grid 5, two to four folds | 27.9 | 0.0 | 25.4 | 13.2 | 25.5 | 18.5 |
| Grid 4, two to four folds | 31.6 | 0.0 | 26.9 | 11.8 | 28.7 | 18.8 |

A short run has less room to even out, and a trick can be lucky on any one paper. Over 600 runs of
one default paper, the best of the six got 27% of all the questions, and 29% of the three-fold ones.

**Other tricks aren't ruled out,** and these three are known to beat 30%. The same script measures
them.

- **Containing:** pick the choice that wholly contains the most others. That score is worked against
  too, but it still gets 30% to 35% with two to four folds.
- **Ruling out:** cross off each choice that contains no other, and each whose number of holes no
  other has, and guess among the rest. It gets 37% of the default papers, and 36% to 53% with two to
  four folds.
- **Least symmetry:** cross off the choices with the fewest holes, and pick the one with the fewest
  lines of symmetry. It gets 28% of the default papers, and 35% of the one-fold questions that they
  draw on. With `--punches 1` on grid 7, it gets 78% of one-fold questions and 46% of two-fold ones.

## What's proved

`stet prove --thorough` proves these for every question that the program makes, examples included,
against the definition of folded paper in src/physics.stet. They're about the questions before they're
drawn, and they don't say that a run finishes.

**The puzzle**

- It has the grid, the number of folds and the number of punches that were asked for. On a rising
  paper, each third has one fold more than the last. An example always has one fold.
- Creases follow the grid, no flap overhangs, and a punch goes through the flap of every fold.
- Each punch is at the center of a cell. No crease or edge of any layer, even a hidden one, passes
  through the inside of that cell, and the radius that holes are drawn with is under half a cell.
- No question has the same folds and punches as another on any paper of the run, even when it's
  rotated or mirrored. That goes for the example too. Folds in another order count as different, so
  two questions may still unfold to the same holes.

**The choices**

- Exactly one has the holes that a real sheet would have, and it's recorded as the answer. It has as
  many holes as the layers that were punched.
- No two have the same holes, and every hole is in a cell of the sheet.
- Each wrong choice has just the holes that its recorded mistakes lead to, as src/mistakes.stet
  defines them. With no mistakes, that definition gives the real sheet's holes.
- A wrong choice has one mistake, or two on different folds in the order of unfolding. It never has
  two where one would give the same holes.
- A wrong mirror is a vertical, horizontal or diagonal line through the middle of the paper as it was
  before that fold, and isn't the crease. Each hole that it copies lands in a free cell that could be
  punched. The middle is that of the smallest upright box that holds the paper.
- One wrong choice has the right number of holes, and one only forgets a fold.

**The run**

- A run has an example just when it's asked for. Adding one changes no numbered question, choice or
  answer, given the same seed, options and earlier questions to avoid.
- A run is only refused for too few questions if it needs more than are left, counting its example.
  The count of those left is exact, with a question's rotations and mirror images counted as one.
  Both rest on the program's list of ways to fold, which is only tested. So is the total that the
  message gives beside that count when there's a history.
- A shortage is put down to the example if the same run works without it. If that's refused too, both
  have the same shortage, and the example isn't blamed. That the message follows this is only tested.

**The history**

These are about the questions that a history lists, once it has been read. It's only tested that a
sitting's list is that of its pages, example and all, and that the file is looked after.

- A new sitting repeats no question from the sittings that it has to avoid, even rotated or mirrored.
  Those are all of them, or the last N with `--recent N`. That `--recent` lets the older questions come
  back is only tested.
- A run adds one sitting, and changes no earlier one. A refusal for too few questions changes nothing.
- A history reads back from its bytes just as it was.
- A run with a history writes no page until the step that records its sitting has succeeded.

## What's checked on every run

The 30% limit isn't proved of the way that choices are picked. Each run that it covers is scored
before anything is written, and the program would stop with a panic if a trick got more. It's proved
that the check scores the tricks by the holes that a candidate sees, that no papers get past it, and
that it stops just the runs that break the limit. The limit is stated in src/guessing.stet,
without the code that scores and picks choices.

## What's only tested

`stet test --thorough --scripts` tests the following, and no proof covers them.

**The pages**

- The options reach the questions, and the pictures and the key show those questions and answers
  faithfully. test/sit_the_test.py solves over 7,800 questions from their pictures alone, and checks
  each against its options and its key.
- Every paper and key shows the run's example, its sentence names the right choice, and nothing else on
  the pages changes but the code. test/work_the_example.py solves over 150 examples from their pictures,
  and tries a history from before there were examples.
- Every crease looks dashed, even along the edge of an earlier flap or under the arrow.
  test/see_the_creases.py works out the colors along each one. No test opens the pages in a browser,
  so their layout in print is unchecked.
- The key's words and lines give each wrong choice's mistakes.
- A paper has none of its key's marks, and draws its right choice just like its wrong ones.
- A paper's code is on its own key, and not on the key to other questions.
- Old seeds make the same pages, and the commands on this page give the output that's shown.

**The questions**

- The list of ways to fold leaves none out, and each flap is at least an eighth of the shape. The choice
  of the next fold is compared with a plain model for every shape that can come up.
- The message for too few questions prints the count. test/count_the_questions.py counts 30 kinds of
  question for itself, and compares.
- Runs keep within the 30% limit and so don't panic, even on the last questions that a history leaves.
  The tricks' rates on grids 4 and 5 are tested too, and so is that of the containing trick. Nothing
  limits ruling out or least symmetry.
- Questions are found for every size of grid, and answers are spread evenly over A to E.

**The command and its files**

- An option that's given twice is refused, and so is a history in the output folder.
- A new folder is written whole or not at all. An empty one keeps its permissions, is left empty by a
  run that fails to fill it, and has `UNFINISHED.txt` beside any pages that a crash leaves.
- A run that fails says what it left of its pages and its sitting, whichever call to the disk fails.
- A folder that's made at any moment of a run is filled if it's empty, and else left alone.
- Two runs at once never mix their files, and runs with one history take turns.
- A sitting's recorded pages show its recorded questions, and a reprint has the same bytes.
  test/keep_a_history.py compares the files, and looks for repeats in their pictures.
- A kill, a power cut or a disk fault harms no recorded sitting and leaves no page unrecorded, and a
  refused folder records nothing.
- A history that's cut or changed is refused. A checksum finds accidents, and not forgery.
- A history is private or keeps its permissions.
- A default run with 20,000 questions in its history takes under five seconds.
