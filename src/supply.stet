// Deals puzzles in a random order until there are none left. Nothing is dealt twice, so running out
// means that every puzzle has been dealt, and not that a search was unlucky.
import random { Rng }
import ./combinations {
  combination_count, enough_sites, is_combination, is_in_reading_order, none_is_missing,
}
import ./folding { is_listed, is_sequence }
import ./geometry { Fold, Point }
import ./physics { is_on_sheet, is_site, spot }
import ./puzzle { Puzzle, Recipe, is_of_kind, is_same, no_flap_overhangs }
import ./stack { Grid, Stack }

// One way to fold the sheet, and the punches that have been dealt with it, in reading order.
type Sequence {
  folds: List<Fold>,
  dealt: Set<List<Point>> = Set(),
  // Where it can be punched. That's kept from its first deal, since a full history takes many.
  sites: List<Point>? = none,
}

pub data Kind { grid: Grid, fold_count: Size, punch_count: Size }

pub fn Kind.includes(self, recipe: Recipe) -> Bool {
  recipe.grid == @grid and recipe.folds.size == @fold_count and recipe.punches.size == @punch_count
}

// Whether a full supply of this kind has a puzzle. It has each set of punches in one order only.
pub spec fn is_stocked(kind: Kind, puzzle: Puzzle) -> Bool {
  is_of_kind(puzzle, kind.grid, kind.fold_count, kind.punch_count)
    and no_flap_overhangs(puzzle)
    and is_listed(kind.grid, kind.fold_count, puzzle.stack.folds)
    and is_in_reading_order(puzzle.punches)
}

spec fn are_the_sites(grid: Grid, folds: [Fold], sites: [Point]) -> Bool {
  is_in_reading_order(sites) and every point: Point {
    sites.has(point) == (is_on_sheet(grid, spot(point)) and is_site(grid, folds, spot(point)))
  }
}

spec fn is_sound(kind: Kind, sequence: Sequence) -> Bool {
  is_sequence(kind.grid, kind.fold_count, sequence.folds)
    and is_listed(kind.grid, kind.fold_count, sequence.folds)
    and (if sequence.sites is some(sites) { are_the_sites(kind.grid, sequence.folds, sites) })
    and every punches in sequence.dealt {
      punches.size == kind.punch_count
        and is_in_reading_order(punches)
        and every punch in punches { is_site(kind.grid, sequence.folds, spot(punch)) }
    }
}

pub type Supply { pub readonly kind: Kind, sequences: List<Sequence> }
  claim every sequence in @sequences { is_sound(@kind, sequence) }

spec fn holds(sequence: Sequence, puzzle: Puzzle) -> Bool {
  sequence.folds == puzzle.stack.folds and not sequence.dealt.has(puzzle.punches)
}

// Whether a puzzle is still to be dealt.
pub spec fn is_left(supply: Supply, puzzle: Puzzle) -> Bool {
  is_stocked(supply.kind, puzzle) and any sequence in supply.sequences { holds(sequence, puzzle) }
}

pub fn Supply.new(kind: Kind) -> Supply {
  claim result.kind == kind
  claim every puzzle: Puzzle { is_left(result, puzzle) == is_stocked(kind, puzzle) }

  sequences = folding.sequences(kind.grid, kind.fold_count).map(folds => Sequence { folds })
  Supply { kind, sequences }
}

// Picks the folds first, so that those with more room for punches aren't favored.
pub fn Supply.deal(edit self, edit rng: Rng) -> Puzzle? {
  claim @kind == old @kind
  claim if result is some(puzzle) { is_stocked(@kind, puzzle) }

  // It only runs out when no puzzle is left, and none is lost without being dealt.
  claim every other: Puzzle {
    if is_left(old self, other) {
      result is some(puzzle) and (is_left(self, other) or is_same(puzzle, other))
    }
  }

  while not @sequences.is_empty() {
    invariant every other: Puzzle {
      if is_left(old self, other) {
        any sequence in @sequences { holds(sequence, other) }
      }
    }

    at = rng.below(@sequences.size)
    if @sequences[at].deal(@kind, edit rng) is some(puzzle) { return puzzle }
    _ = @sequences.swap_remove(at)
  }

  none
}

fn Sequence.deal(edit self, kind: Kind, edit rng: Rng) -> Puzzle? {
  proved require is_sound(kind, self)
  claim is_sound(kind, self)
  claim if result is some(puzzle) { is_stocked(kind, puzzle) }
  claim every other: Puzzle {
    if is_stocked(kind, other) and holds(old self, other) {
      result is some(puzzle) and (holds(self, other) or is_same(puzzle, other))
    }
  }

  stack = Stack.of(kind.grid, @folds)
  sites = @sites else stack.punch_sites()
  if @sites is none { @sites = sites }
  if @dealt.size == combination_count(sites.size, kind.punch_count) {
    prove every other: Puzzle {
      if is_stocked(kind, other) { not holds(self, other) }
    } by {
      if other.stack.folds == @folds {
        none_is_missing(sites, kind.punch_count, @dealt, other.punches)
      }
    }

    return none
  }

  proof enough_sites(sites, kind.punch_count, @dealt)
  loop {
    invariant identical(self, Sequence { ..old self, sites })

    punches = draw_punches(sites, kind.punch_count, edit rng)
    if @dealt.add(punches) {
      puzzle = Puzzle.of(stack, punches) else panic("different punch sites can be punched together")
      return puzzle
    }
  }
}

fn draw_punches(sites: [Point], count: Size, edit rng: Rng) -> List<Point> {
  proved require is_in_reading_order(sites), count <= sites.size
  claim is_combination(sites, count, result)

  rng.sample(sites, count).sorted_by(punch => (punch.y, punch.x))
}
