// Why a search of nine squares misses nobody.
part of coverage

proof fn nine_squares_are_enough(here: Point, other: Point, range: Positive) {
  claim if geometry.is_within(here, other, range) {
    squares_near(here, range).has(square_of(other, range))
  }

  if geometry.is_within(here, other, range) {
    side_is_short(here.x - other.x, here.y - other.y, range)
    side_is_short(here.y - other.y, here.x - other.x, range)
    strips_touch(here.x, other.x, range)
    strips_touch(here.y, other.y, range)
    spec east = other.x.floor_div(range) - here.x.floor_div(range)
    spec north = other.y.floor_div(range) - here.y.floor_div(range)
    prove squares_near(here, range)[3 * (north + 1) + east + 1] == square_of(other, range)
  }
}

proof fn side_is_short(side: Int, other_side: Int, range: Int) {
  require range > 0, side * side + other_side * other_side <= range * range
  claim -range <= side <= range
}

proof fn strips_touch(a: geometry.Coordinate, b: geometry.Coordinate, range: Positive) {
  require -range <= a - b <= range
  claim -1 <= a.floor_div(range) - b.floor_div(range) <= 1
}
