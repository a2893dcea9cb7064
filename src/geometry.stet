// Exact plane geometry on whole numbers, with x to the east and y to the north. Nothing here
// divides or rounds.
must not panic

part proofs/geometry

// Within this limit a squared distance fits in an Int, and a product of two fits in an i128.
pub const max_coordinate = 1_000_000_000

pub type Coordinate = Int where -max_coordinate <= it <= max_coordinate
pub data Point { x: Coordinate, y: Coordinate }

pub fn squared_distance(a: Point, b: Point) -> Int {
  claim result == (a.x - b.x) * (a.x - b.x) + (a.y - b.y) * (a.y - b.y)

  dot(a, b, b)
}

// Whether a is strictly closer to the target than b is.
pub fn is_closer(a: Point, b: Point, target: Point) -> Bool {
  claim result == (squared_distance(b, target) - squared_distance(a, target) >= 1)

  squared_distance(a, target) < squared_distance(b, target)
}

pub spec fn is_within(a: Point, b: Point, distance: Int) -> Bool {
  squared_distance(a, b) <= distance * distance
}

// The dot product of the rays from origin to a and to b. It's positive if they make an acute angle.
pub fn dot(origin: Point, a: Point, b: Point) -> Int {
  (a.x - origin.x) * (b.x - origin.x) + (a.y - origin.y) * (b.y - origin.y)
}

// The cross product of the same rays. It's positive if b is to the left of the ray to a, negative
// if it's to the right, and 0 if the three points are in a straight line.
pub fn cross(origin: Point, a: Point, b: Point) -> Int {
  (a.x - origin.x) * (b.y - origin.y) - (a.y - origin.y) * (b.x - origin.x)
}

// A ray that turns counterclockwise around `center`, starting just past the direction of `start`.
// So that direction is the last that it meets, after a full turn.
pub data Sweep { center: Point, start: Point }

// Whether the ray meets a strictly before b.
pub fn Sweep.meets_before(self, a: Point, b: Point) -> Bool {
  a_is_early = @is_in_first_half(a)
  if a_is_early != @is_in_first_half(b) { return a_is_early }

  // Two directions in the same half are less than 180 degrees apart, so the side decides.
  cross(@center, a, b) > 0
}

// Whether the ray meets the point after more than 0 degrees, and at most 180.
fn Sweep.is_in_first_half(self, point: Point) -> Bool {
  side = cross(@center, @start, point)
  side > 0 or (side == 0 and dot(@center, @start, point) < 0)
}

// Whether each of two segments has its ends on opposite sides of the other.
pub spec fn do_cross(a: Point, b: Point, c: Point, d: Point) -> Bool {
  are_opposite(cross(a, b, c), cross(a, b, d)) and are_opposite(cross(c, d, a), cross(c, d, b))
}

pub spec fn are_opposite(p: Int, q: Int) -> Bool { p < 0 < q or q < 0 < p }

// A place on a line from a start to a target, as the ratio of the parts behind it and ahead of it.
pub data Crossing { behind: Int, ahead: Int } where behind >= 0 and ahead > 0

// The place is behind / whole() of the way along its line.
pub spec fn Crossing.whole(self) -> Int { @behind + @ahead }

// Whether this place on the line from start to target is exactly in line with a and b.
pub spec fn Crossing.is_in_line(self, start: Point, target: Point, a: Point, b: Point) -> Bool {
  // How far the place is from a, times whole().
  east = @whole() * (start.x - a.x) + @behind * (target.x - start.x)
  north = @whole() * (start.y - a.y) + @behind * (target.y - start.y)
  east * (b.y - a.y) == north * (b.x - a.x)
}

pub const start_of_line = Crossing { behind: 0, ahead: 1 }

// Where the line from start to target passes through the link, from its right side to its left.
// Touching isn't crossing, so it's none if an end of either one lies on the other.
pub fn crossing(start: Point, target: Point, from: Point, to: Point) -> Crossing? {
  claim (result is not none) == (do_cross(start, target, from, to) and cross(from, to, start) < 0)
  claim if result is some(place) {
    place.behind > 0 and place.is_in_line(start, target, from, to)
  }

  behind = -cross(from, to, start)
  ahead = cross(from, to, target)
  link_straddles_line = cross(start, target, from) > 0 and cross(start, target, to) < 0
  if link_straddles_line and behind > 0 and ahead > 0 { Crossing { behind, ahead } } else { none }
}

// Whether this is strictly nearer the target than another place on the same line.
pub fn Crossing.is_beyond(self, other: Crossing) -> Bool {
  // It has the smaller fraction of the line still ahead of it.
  claim result == (@ahead * other.whole() < other.ahead * @whole())

  i128(@behind) * other.ahead > i128(other.behind) * @ahead
}
