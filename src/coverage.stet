// Who is within range of whom. The map is cut into squares as wide as the range, so a search only
// has to look in nine of them.
part proofs/coverage

import ./geometry { Point, squared_distance }
import ./scenario { Positive }

type Square = (Int, Int)

pub type Coverage { pub readonly range: Positive, squares: Map<Square, List<Point>> }
  claim every square, radios in @squares {
    every radio in radios { square_of(radio, @range) == square }
  }

pub spec fn Coverage.has(self, radio: Point) -> Bool {
  @squares.get(square_of(radio, @range)) is some(radios) and radios.has(radio)
}

pub fn Coverage.new(radios: [Point], range: Positive) -> Coverage {
  claim result.range == range
  claim every point: Point { result.has(point) == radios.has(point) }

  var squares = Map<Square, List<Point>>()
  for radio in radios {
    squares.get_or_insert(square_of(radio, range), []).push(radio)
  }

  Coverage { range, squares }
}

pub spec fn Coverage.reaches(self, here: Point, other: Point) -> Bool {
  @has(other) and other != here and geometry.is_within(here, other, @range)
}

// The other radios that one at `here` can hear.
pub fn Coverage.around(self, here: Point) -> List<Point> {
  claim every other in result { @reaches(here, other) }
  claim every other: Point {
    if @reaches(here, other) { result.has(other) }
  } by {
    nine_squares_are_enough(here, other, @range)
  }

  var found = List<Point>()
  near = squares_near(here, @range)
  for index, square in near {
    invariant every other in found { @reaches(here, other) }
    invariant every other: Point {
      if @reaches(here, other) and near[..index].has(square_of(other, @range)) { found.has(other) }
    }

    radios = @squares.get(square) else continue
    spec earlier = found
    for at, radio in radios {
      invariant found == earlier + radios[..at].filter(other => @reaches(here, other))

      if radio != here and is_in_range(here, radio, @range) { found.push(radio) }
    }
  }

  found
}

pub fn is_in_range(a: Point, b: Point, range: Positive) -> Bool {
  squared_distance(a, b) <= i128(range) * range
}

fn square_of(point: Point, range: Positive) -> Square {
  (point.x.floor_div(range), point.y.floor_div(range))
}

fn squares_near(point: Point, range: Positive) -> List<Square> {
  (column, row) = square_of(point, range)
  List.filled_by(9, i => (column + i % 3 - 1, row + i / 3 - 1))
}
