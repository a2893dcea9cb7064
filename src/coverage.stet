// Who is within range of whom. The map is cut into squares as wide as the range, so a search only
// has to look in nine of them.
import ./geometry { Point, squared_distance }
import ./scenario { Positive }

type Square = (Int, Int)

pub type Coverage { range: Positive, squares: Map<Square, List<Point>> }

pub fn Coverage.new(radios: [Point], range: Positive) -> Coverage {
  var squares = Map<Square, List<Point>>()
  for radio in radios {
    squares.get_or_insert(square_of(radio, range), []).push(radio)
  }

  Coverage { range, squares }
}

// The other radios that one at `here` can hear.
pub fn Coverage.around(self, here: Point) -> List<Point> {
  var found = List<Point>()
  for square in squares_near(here, @range) {
    radios = @squares.get(square) else continue
    for radio in radios {
      if radio != here and is_in_range(here, radio, @range) { found.push(radio) }
    }
  }

  found
}

// Takes the radios in range of `here` off the map, including any at `here`, and returns them.
pub fn Coverage.remove_around(edit self, here: Point) -> List<Point> {
  var removed = List<Point>()
  for square in squares_near(here, @range) {
    edit radios = @squares.get(square) else continue
    radios.retain(radio => {
      is_near = is_in_range(here, radio, @range)
      if is_near { removed.push(radio) }
      not is_near
    })
  }

  removed
}

fn is_in_range(a: Point, b: Point, range: Positive) -> Bool {
  squared_distance(a, b) <= i128(range) * range
}

fn square_of(point: Point, range: Positive) -> Square {
  (point.x.floor_div(range), point.y.floor_div(range))
}

fn squares_near(point: Point, range: Positive) -> List<Square> {
  (column, row) = square_of(point, range)
  List.filled_by(9, i => (column + i % 3 - 1, row + i / 3 - 1))
}
