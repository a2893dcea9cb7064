// Small maps for tests. A grid is full of the awkward cases: ties, straight lines and circles.
import graph
import ./geometry { Point }

pub fn at(x: Int, y: Int) -> Point { Point { x, y } }

// The points of a grid whose bits are set in the mask.
pub fn grid(width: Int, height: Int, mask: Int) -> List<Point> {
  var points = List<Point>()
  for cell in 0..width * height {
    if (mask >> cell) & 1 == 1 { points.push(at(cell % width, cell / width)) }
  }

  points
}

// The tests' own, so that a slip in geometry's can't change what they expect.
pub fn squared_distance(a: Point, b: Point) -> Int { (a.x - b.x).pow(2) + (a.y - b.y).pow(2) }

pub fn in_range(radios: [Point], here: Point, squared_range: Int) -> List<Point> {
  radios.filter(other => other != here and squared_distance(here, other) <= squared_range)
}

// The radios that a chain of links leads to, including the one where it starts.
pub fn reachable(radios: [Point], from: Point, squared_range: Int) -> List<Point> {
  graph.reachable([from], here => in_range(radios, here, squared_range)).keys()
}
