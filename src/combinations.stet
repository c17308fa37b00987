// The ways to choose some punches out of the places that can be punched.
import ./geometry { Point }

pub spec fn reads_before(a: Point, b: Point) -> Bool { a.y < b.y or (a.y == b.y and a.x < b.x) }

// Any set of points can be listed in this order in just one way.
pub spec fn is_in_reading_order(points: [Point]) -> Bool {
  every j in 0..points.size {
    every i in 0..j { reads_before(points[i], points[j]) }
  }
}

pub spec fn is_combination(sites: [Point], count: Int, punches: [Point]) -> Bool {
  punches.size == count
    and is_in_reading_order(punches)
    and every punch in punches { sites.has(punch) }
}

// Pascal's triangle.
pub spec fn binomial(total: Int, chosen: Int) -> Int {
  claim result >= 0
  claim if chosen > total >= 0 { result == 0 }

  if chosen <= 0 { return Int(chosen == 0) }
  if total <= 0 { return 0 }
  binomial(total - 1, chosen) + binomial(total - 1, chosen - 1)
}

// Returns the number of ways to choose `chosen` things out of `total`.
pub fn combination_count(total: Size, chosen: Size) -> Int {
  claim result == binomial(total, chosen)

  var count = 1
  for at in 0..chosen {
    proof next_binomial(total, at)
    count = count * (total - at) / (at + 1)
  }

  count
}

// Once there are as many different combinations as that, none is missing.
pub proof fn none_is_missing(
  sites: [Point],
  count: Size,
  found: Set<List<Point>>,
  punches: List<Point>,
) {
  require is_in_reading_order(sites), found.size == binomial(sites.size, count)
  require every other in found { is_combination(sites, count, other) }
  require is_combination(sites, count, punches)
  claim found.has(punches)

  is_listed(sites, count, punches)
  pigeonhole(found.keys(), other => other, combinations(sites, count))
}

// If any combination is missing, there are enough sites to make one.
pub proof fn enough_sites(sites: [Point], count: Size, found: Set<List<Point>>) {
  require is_in_reading_order(sites), found.size != binomial(sites.size, count)
  require every other in found { is_combination(sites, count, other) }
  claim count <= sites.size

  if found.keys().first() is some(punches) { is_listed(sites, count, punches) }
}

proof fn next_binomial(total: Int, chosen: Int) {
  require total >= 0, chosen >= 0
  claim binomial(total, chosen + 1) * (chosen + 1) == binomial(total, chosen) * (total - chosen)

  if total > 0 {
    next_binomial(total - 1, chosen)
    if chosen > 0 { next_binomial(total - 1, chosen - 1) }
  }
}

spec fn combinations(sites: [Point], count: Int) -> List<List<Point>> {
  claim result.size == binomial(sites.size, count)

  if count <= 0 {
    return if count == 0 { [[]] } else { [] }
  }

  last = sites.last() else return []
  earlier = sites[..sites.size - 1]
  combinations(earlier, count) + combinations(earlier, count - 1).map(punches => punches + [last])
}

proof fn is_listed(sites: [Point], count: Int, punches: [Point]) {
  require is_in_reading_order(sites), is_combination(sites, count, punches)
  claim combinations(sites, count).has(punches)

  if count > 0 {
    earlier = sites[..sites.size - 1]
    if punches[count - 1] == sites[sites.size - 1] {
      is_listed(earlier, count - 1, punches[..count - 1])
    } else {
      is_listed(earlier, count, punches)
    }
  }
}
