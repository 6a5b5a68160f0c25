// The holes that a suggested hold may be bolted into.

import ./mending_rules { is_hole, squared_gap }
import ./wall { Coordinate, Point }

// The millimeters from one bolt hole to the next.
pub type Spacing = Int where 50 <= it <= 500

// A wall's bolt holes, in rows and columns that go on in all four directions.
pub data Grid {
  // Any one of the holes.
  hole: Point,
  across: Spacing,
  up: Spacing,
} where hole.x.abs() <= 900_000 and hole.y.abs() <= 900_000, "a hole is over 900 m from the origin"

// Of equally near holes, this is the lowest, and then the leftmost.
pub fn Grid.nearest_hole(self, place: Point) -> Point {
  claim is_hole(self, result)
  claim every other: Point {
    if is_hole(self, other) { squared_gap(place, result) <= squared_gap(place, other) }
  }

  claim every other: Point {
    if is_hole(self, other) and squared_gap(place, result) == squared_gap(place, other) {
      result.y <= other.y and result.x <= other.x
    }
  }

  (x, y) = (nearest_line(@hole.x, @across, place.x), nearest_line(@hole.y, @up, place.y))
  prove every other: Point {
    if is_hole(self, other) { beats(x, other.x, place.x) and beats(y, other.y, place.y) }
  } by {
    no_line_is_nearer(@hole.x, @across, place.x, x, other.x)
    no_line_is_nearer(@hole.y, @up, place.y, y, other.y)
  }

  Point { x, y }
}

// Of the rows or columns that are evenly spaced from `known`, returns the one nearest to `at`. A
// tie goes to the lesser.
fn nearest_line(known: Coordinate, spacing: Spacing, at: Coordinate) -> Int {
  claim (result - known).floor_mod(spacing) == 0
  claim -spacing <= 2 * (result - at) < spacing

  past = (at - known).floor_mod(spacing)
  if 2 * past <= spacing { at - past } else { at - past + spacing }
}

// `line` is nearer to `at` than `other` is, or else as near and no greater.
spec fn beats(line: Int, other: Int, at: Int) -> Bool {
  (gap, other_gap) = ((line - at) * (line - at), (other - at) * (other - at))
  gap < other_gap or (gap == other_gap and line <= other)
}

proof fn no_line_is_nearer(known: Int, spacing: Spacing, at: Int, line: Int, other: Int) {
  require (line - known).floor_mod(spacing) == 0 and -spacing <= 2 * (line - at) < spacing
  claim if (other - known).floor_mod(spacing) == 0 { beats(line, other, at) }

  prove if (other - known).floor_mod(spacing) == 0 {
    other == line or (other - line).abs() >= spacing
  }
}
