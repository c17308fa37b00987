// The holes of a choice as a bit for each cell, which is quick to compare and to score.
part proofs/patterns

import ./geometry { Point }
import ./guessing { holes_in_both, holes_in_just_one }
import ./physics { is_cell, spot }
import ./stack { Grid }

pub type Pattern = u64

pub spec fn are_in_cells(grid: Int, holes: Set<Point>) -> Bool {
  every hole in holes { is_cell(grid, spot(hole)) }
}

spec fn bit_of(grid: Int, cell: Point) -> Int {
  opaque

  (cell.y + grid) / 2 * grid + (cell.x + grid) / 2
}

// Whether a pattern has the bit of each of these holes, and no other.
pub spec fn encodes(grid: Int, holes: Set<Point>, bits: Pattern) -> Bool {
  are_in_cells(grid, holes) and every at in 0..64 {
    has_bit(bits, at) == any hole in holes { bit_of(grid, hole) == at }
  }
}

pub fn pattern(grid: Grid, holes: Set<Point>) -> Pattern {
  proved require are_in_cells(grid, holes)
  claim encodes(grid, holes, result)

  var bits: Pattern = 0
  for hole in holes {
    invariant every at in 0..64 {
      has_bit(bits, at) == any done in holes { not _rest.has(done) and bit_of(grid, done) == at }
    }

    proof cells_have_own_bits(grid, hole, hole)
    proof set_bit_if(bits, bit_of(grid, hole), true)
    bits |= u64(1) << ((hole.y + grid) / 2 * grid + (hole.x + grid) / 2)
  }

  bits
}

// A set of sets of holes.
pub type PatternSet { pub readonly grid: Grid, patterns: Set<Pattern> }

pub spec fn includes(set: PatternSet, holes: Set<Point>) -> Bool {
  opaque

  any bits in set.patterns { encodes(set.grid, holes, bits) }
}

pub fn PatternSet.new(grid: Grid) -> PatternSet {
  claim result.grid == grid and every holes: Set<Point> { not includes(result, holes) }

  PatternSet { grid, patterns: Set() }
}

// Returns false if it had these holes already.
pub fn PatternSet.add(edit self, holes: Set<Point>) -> Bool {
  proved require are_in_cells(@grid, holes)
  claim @grid == old @grid and result == not includes(old self, holes)
  claim every other: Set<Point> {
    includes(self, other) == (other == holes or includes(old self, other))
  }

  bits = pattern(@grid, holes)
  prove every other: Set<Point> { encodes(@grid, other, bits) == (other == holes) } by {
    if encodes(@grid, other, bits) { patterns_match_holes(@grid, other, bits, holes, bits) }
  }

  prove every other in @patterns {
    if encodes(@grid, holes, other) { other == bits }
  } by {
    patterns_match_holes(@grid, holes, other, holes, bits)
  }

  @patterns.add(bits)
}

// Two choices have the same pattern just when they have the same holes.
pub proof fn patterns_match_holes(
  grid: Grid,
  a: Set<Point>,
  a_bits: Pattern,
  b: Set<Point>,
  b_bits: Pattern,
) {
  require encodes(grid, a, a_bits), encodes(grid, b, b_bits)
  claim (a_bits == b_bits) == (a == b)

  if a_bits == b_bits {
    // Each hole sets its bit, and in the other pattern only the same hole can have set that.
    prove every hole in a { b.has(hole) } by { bit_shows_hole(grid, b, b_bits, hole) }

    // The same goes the other way around.
    prove every hole in b { a.has(hole) } by { bit_shows_hole(grid, a, a_bits, hole) }
  }
}

// Counting the bits of patterns is the same as counting holes.
pub proof fn bits_count_holes(
  grid: Grid,
  a: Set<Point>,
  a_bits: Pattern,
  b: Set<Point>,
  b_bits: Pattern,
) {
  require encodes(grid, a, a_bits), encodes(grid, b, b_bits)
  claim a_bits.count_ones() == a.size
  claim (a_bits & b_bits).count_ones() == holes_in_both(a, b)
  claim (a_bits ^ b_bits).count_ones() == holes_in_just_one(a, b)

  shared_bits_count_holes(grid, a, a_bits, a, a_bits)
  shared_bits_count_holes(grid, a, a_bits, b, b_bits)
  shared_bits_count_holes(grid, b, b_bits, a, a_bits)
  shared_bits_count_holes(grid, b, b_bits, b, b_bits)
  differing_bits(a_bits, b_bits)
  holes_are_shared_or_not(a, b)
  holes_are_shared_or_not(b, a)
  prove (a_bits & b_bits) == (b_bits & a_bits)
    and (a_bits & a_bits) == a_bits
    and (b_bits & b_bits) == b_bits
}
