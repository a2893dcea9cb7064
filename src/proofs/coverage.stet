// Why a search of nine squares misses nobody.
part of coverage

proof fn nine_squares_are_enough(here: Point, other: Point, range: Positive) {
  claim if geometry.is_within(here, other, range) {
    squares_near(here, range).has(square_of(other, range))
  }

  if geometry.is_within(here, other, range) {
    strips_touch(here.x, other.x, range)
    strips_touch(here.y, other.y, range)
  }
}

proof fn strips_touch(a: geometry.Coordinate, b: geometry.Coordinate, range: Positive) {
  require -range <= a - b <= range
  claim -1 <= a.floor_div(range) - b.floor_div(range) <= 1
}
