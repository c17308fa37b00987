# foldpunch

Makes fold-and-punch reasoning questions for aptitude tests. It folds a square sheet along
horizontal, vertical and diagonal grid lines, tracks every layer and punches through the stack. Each
question has five choices: the unfolded sheet, and four wrong ones that come from forgetting a fold
or mirroring one the wrong way. A wrong choice may make two such mistakes, on different folds.

## Running it

    stet build
    tmp/main monday
    tmp/main finals --papers 4 --questions 20 --title "Graduate intake"
    tmp/main warm-up --grid 4 --folds 2 --punches 1 --seed 7

Each run makes a new folder. Open its files in a browser to print them:

- `paper-1.html`, `paper-2.html` and so on are for the candidates.
- `key-1.html`, `key-2.html` and so on are for the marker. A key lists the answers, unfolds each
  sheet step by step, and draws and explains the mistakes behind each wrong choice.

| Option | What it sets | Default |
|-|-|-|
| `--papers N` | How many papers | 1 |
| `--questions N` | Questions on each paper | 12 |
| `--folds N` | Folds in each question, 1 to 4 | rising from 1 to 3 |
| `--punches N` | Punches in each question, 1 to 3 | 2 |
| `--grid N` | Cells along each side of the sheet, 4 to 8 | 6 |
| `--seed N` | With the same options, makes the same papers again | random |
| `--title TEXT` | The heading | Paper Folding Test |

The papers of one run share no question. Separate runs may share one by chance, so to be sure that
several sittings don't, make all their papers at once. Keep the seed as secret as the keys.

It exits with 2 for a wrong option, and with 1 if the folder can't be made or there aren't enough
different questions. The default options have enough for 104 papers.

## Guessing

There are three ways to score a choice without looking at a fold:

- **Holes:** how many it has.
- **Shared holes:** a point for each of its holes in each other choice.
- **Difference:** the cells where it and another choice disagree, summed over the other four.

Picking the highest or the lowest of each makes six tricks. A tie among k choices that includes the
right one counts as 1/k.

## What's proved

These hold for every question that the program makes, against the definition of folded paper in
src/physics.stet:

- Exactly one choice has the holes that a real sheet would have, and it's recorded as the answer.
- No two choices have the same holes.
- The right choice has as many holes as the layers that were punched.
- No punch is centered on a crease or an edge of any layer, even a hidden one.
- No question has the same folds and punches as another on any paper of the run, even when it's
  rotated or mirrored.

## What's only tested

- That the pictures and the key show those questions and answers faithfully. test/sit_the_test.py
  solves over 2,300 questions from their pictures alone, and checks each against its key.
- That each wrong choice comes from the mistake that the key gives for it.
- That creases follow the grid, and punches are at the centers of cells, which keeps the whole of
  each hole clear of the creases.
- That questions are found for every size of grid, and that answers are spread evenly over A to E.
- That a paper has none of its key's marks, and that a folder is written whole or not at all.
