// Chooses which sets of the candidate points to try. There may be far too many to try them all.
import ./digits { Digits }
import ./point { Point }
import ./row { Row }

// Lower is simpler. A point and its negative differ only in the last part, so they sort together.
fn complexity(point: Point, row: Row) -> (Int, Int, Int, Bool) {
  digits = row.entries.sum(entry => Digits(entry.abs()).size())
  (digits + row.bits, point.denominator, point.numerator.abs(), point.numerator < 0)
}

// The candidates whose weights fit in a word in a set of `size`, simplest first.
fn ranked(candidates: [Point], size: Size) -> List<Point> {
  claim every point in result { candidates.has(point) }

  var usable =
    candidates.filter_map(point => (complexity(point, try Row.of(try point.weights(size))), point))
  usable.sort_by(((key, _)) => key)
  usable.map(((_, point)) => point)
}

// Up to `limit` sets of `size` candidates. The first has the simplest points, and each later one is
// an earlier one with a point exchanged for the next simplest.
pub fn point_sets(candidates: [Point], size: Size, limit: Size) -> List<List<Point>> {
  claim every set in result {
    every point in set { candidates.has(point) }
  }

  points = ranked(candidates, size)
  if points.size < size { return [] }

  var sets: List<List<Int>> = [List.filled_by(size, rank => rank)]
  var seen = Set<List<Int>>()
  var next = 0
  while next < sets.size < limit {
    for at in reverse 0..size {
      var ranks = copy sets[next]
      ranks[at] += 1
      is_free = ranks[at] < (ranks.get(at + 1) else points.size)
      if is_free and seen.add(ranks) { sets.push(ranks) }
    }

    next += 1
  }

  sets.first_items(limit).map(ranks => ranks.map(rank => points[rank]))
}
