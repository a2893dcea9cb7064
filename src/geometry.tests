import math { tau }

const origin = Point { x: 0, y: 0 }

test "the corners of the map are measured exactly" {
  south_west = Point { x: -max_coordinate, y: -max_coordinate }
  north_east = Point { x: max_coordinate, y: max_coordinate }
  expect squared_distance(south_west, north_east) == 8_000_000_000_000_000_000
  expect cross(south_west, north_east, origin) == 0
}

test "a sweep tells apart directions that a float can't" {
  a = Point { x: max_coordinate - 1, y: max_coordinate - 2 }
  b = Point { x: max_coordinate, y: max_coordinate - 1 }
  sweep = Sweep { center: origin, start: Point { x: 1, y: 0 } }
  expect sweep.meets_before(a, b) and not sweep.meets_before(b, a)
}

test "in a straight line, going on comes before turning back" {
  sweep = Sweep { center: origin, start: Point { x: -2, y: -2 } }
  ahead = Point { x: 3, y: 3 }
  expect sweep.meets_before(ahead, sweep.start) and not sweep.meets_before(sweep.start, ahead)
}

// Floats are a fair judge on a small grid, where different directions are degrees apart.
fn angle_between(start: Point, point: Point) -> F64 {
  angle = F64(point.y).atan2(F64(point.x)) - F64(start.y).atan2(F64(start.x))
  if angle < 1e-9 { angle + tau } else { angle }
}

test "a sweep agrees with measured angles, for every three directions on a small grid" {
  var points = List<Point>()
  for x in -3..=3 {
    for y in -3..=3 {
      if x != 0 or y != 0 { points.push(Point { x, y }) }
    }
  }

  for start in points {
    sweep = Sweep { center: origin, start }
    for a in points {
      for b in points {
        expect sweep.meets_before(a, b)
          == (angle_between(start, a) < angle_between(start, b) - 1e-9)
      }
    }
  }
}
