// The smallest upright rectangle around some points.
import ./geometry { Point }

// `low` is its southwest corner, and `high` its northeast one.
pub data Bounds { low: Point, high: Point }

pub fn Bounds.new(point: Point) -> Bounds { Bounds { low: point, high: point } }

pub spec fn Bounds.has(self, point: Point) -> Bool {
  @low.x <= point.x <= @high.x and @low.y <= point.y <= @high.y
}

pub fn Bounds.joined(self, other: Bounds) -> Bounds {
  Bounds {
    low: Point { x: min(@low.x, other.low.x), y: min(@low.y, other.low.y) },
    high: Point { x: max(@high.x, other.high.x), y: max(@high.y, other.high.y) },
  }
}

pub fn Bounds.nearest_point(self, place: Point) -> Point {
  Point { x: place.x.clamp(@low.x, @high.x), y: place.y.clamp(@low.y, @high.y) }
}

pub fn Bounds.farthest_point(self, place: Point) -> Point {
  Point {
    x: if 2 * place.x < @low.x + @high.x { @high.x } else { @low.x },
    y: if 2 * place.y < @low.y + @high.y { @high.y } else { @low.y },
  }
}

// How far apart they are in x or in y, whichever is more. It's at most 0 if they overlap.
pub fn Bounds.separation(self, other: Bounds) -> Int {
  across = max(@low.x, other.low.x) - min(@high.x, other.high.x)
  max(across, max(@low.y, other.low.y) - min(@high.y, other.high.y))
}
