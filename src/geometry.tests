import math { tau }
import ./maps { at }

const origin = Point { x: 0, y: 0 }

test "the corners of the map are measured exactly" {
  south_west = Point { x: -max_coordinate, y: -max_coordinate }
  north_east = Point { x: max_coordinate, y: max_coordinate }
  expect squared_distance(south_west, north_east) == 8_000_000_000_000_000_000
  expect cross(south_west, north_east, origin) == 0
}

test "a sweep tells apart directions that a float can't" {
  a = Point { x: max_coordinate - 1, y: max_coordinate - 2 }
  b = Point { x: max_coordinate, y: max_coordinate - 1 }
  sweep = Sweep { center: origin, start: Point { x: 1, y: 0 } }
  expect sweep.meets_before(a, b) and not sweep.meets_before(b, a)
}

test "in a straight line, going on comes before turning back" {
  sweep = Sweep { center: origin, start: Point { x: -2, y: -2 } }
  ahead = Point { x: 3, y: 3 }
  expect sweep.meets_before(ahead, sweep.start) and not sweep.meets_before(sweep.start, ahead)
}

// Floats are a fair judge on a small grid, where different directions are degrees apart.
fn angle_between(start: Point, point: Point) -> F64 {
  angle = F64(point.y).atan2(F64(point.x)) - F64(start.y).atan2(F64(start.x))
  if angle < 1e-9 { angle + tau } else { angle }
}

test "a sweep agrees with measured angles, for every three directions on a small grid" {
  var points = List<Point>()
  for x in -3..=3 {
    for y in -3..=3 {
      if x != 0 or y != 0 { points.push(Point { x, y }) }
    }
  }

  for start in points {
    sweep = Sweep { center: origin, start }
    for a in points {
      for b in points {
        expect sweep.meets_before(a, b)
          == (angle_between(start, a) < angle_between(start, b) - 1e-9)
      }
    }
  }
}

test "a link crosses a line only by passing right through it" {
  target = at(10, 0)
  expect crossing(origin, target, at(2, 1), at(2, -1)) == Crossing { behind: 4, ahead: 16 }
  expect crossing(origin, target, at(2, -1), at(2, 1)) is none    // The other way.
  expect crossing(origin, target, at(2, 1), at(2, 0)) is none     // It ends on the line.
  expect crossing(origin, target, at(0, 1), at(0, -1)) is none    // Through the start.
  expect crossing(origin, target, at(10, 1), at(10, -1)) is none  // Through the target.
  expect crossing(origin, target, at(11, 1), at(11, -1)) is none  // Past the target.
  expect crossing(origin, target, at(-1, 0), at(11, 0)) is none   // Along the line.
}

test "crossings a billionth of a unit apart are put in order" {
  far = max_coordinate
  (start, target) = (at(-far, 0), at(far, 0))
  first = crossing(start, target, at(0, 1), at(1, -far)) else panic("it crosses")
  second = crossing(start, target, at(0, 1), at(2, -far)) else panic("it crosses")
  expect second.is_beyond(first) and not first.is_beyond(second) and not first.is_beyond(first)
  expect first.is_beyond(start_of_line)
}
