// Why the links that are kept never cross, and why setting the others aside is safe.
part of links

// Of two links that cross, at least one is blocked by an end of the other.
pub proof fn crossing_links_are_blocked(a: Point, b: Point, c: Point, d: Point) {
  require geometry.do_cross(a, b, c, d)
  claim blocks(c, a, b) or blocks(d, a, b) or blocks(a, c, d) or blocks(b, c, d)

  // With no witness every dot product here is positive, and the two sides have opposite signs.
  prove cross(a, b, d) * dot(c, a, b) - cross(a, b, c) * dot(d, a, b)
    == cross(c, d, b) * dot(a, c, d) - cross(c, d, a) * dot(b, c, d)

  if dot(c, a, b) > 0 and dot(d, a, b) > 0 and dot(a, c, d) > 0 and dot(b, c, d) > 0 {
    difference_has_sign(cross(a, b, d), cross(a, b, c), dot(c, a, b), dot(d, a, b))
    difference_has_sign(cross(c, d, b), cross(c, d, a), dot(a, c, d), dot(b, c, d))
  }
}

proof fn difference_has_sign(p: Int, q: Int, m: Int, n: Int) {
  require geometry.are_opposite(p, q), m > 0, n > 0
  claim (p * m - q * n > 0) == (p - q > 0) and p != q
}

// A witness is nearer to both ends than they are to each other. So it's in range of both, and two
// shorter links stand in for the one that's set aside.
pub proof fn witness_is_nearer(witness: Point, a: Point, b: Point) {
  require blocks(witness, a, b)
  claim squared_distance(witness, a) < squared_distance(a, b)
  claim squared_distance(witness, b) < squared_distance(a, b)
}

proof fn shortest_link_is_clear(here: Point, neighbors: [Point]) {
  claim neighbors.is_empty() or any end in neighbors {
    every witness in neighbors { not blocks(witness, here, end) }
  }

  if neighbors.min_by(end => squared_distance(here, end)) is some(nearest) {
    prove every witness in neighbors { not blocks(witness, here, nearest) }
  }
}

// A link never passes over a radio that's in a straight line between its ends.
pub proof fn radio_in_line_blocks(a: Point, middle: Point, b: Point) {
  require middle != a and middle != b
  require min(a.x, b.x) <= middle.x <= max(a.x, b.x), min(a.y, b.y) <= middle.y <= max(a.y, b.y)
  claim blocks(middle, a, b)
}

// So a radio never keeps two links in the same direction.
pub proof fn same_direction_blocks(here: Point, a: Point, b: Point) {
  require a != b, cross(here, a, b) == 0, dot(here, a, b) > 0
  claim blocks(a, here, b) or blocks(b, here, a)

  // In one direction, the dot product is the product of the two lengths.
  one_is_no_larger(dot(here, a, a), dot(here, b, b), dot(here, a, b))
}

proof fn one_is_no_larger(p: Int, q: Int, mean: Int) {
  require mean > 0, mean * mean == p * q
  claim p <= mean or q <= mean
}

// If a link cuts the line from a radio to a target, and neither of its ends is closer to the
// target, then that radio stands in its circle.
pub proof fn fence_is_blocked(start: Point, target: Point, a: Point, b: Point) {
  require geometry.crossing(start, target, a, b) is not none
  require not geometry.is_closer(a, start, target), not geometry.is_closer(b, start, target)
  claim blocks(start, a, b)

  spec left = cross(start, target, a)
  spec right = -cross(start, target, b)
  spec behind = -cross(a, b, start)

  // From start, right * a + left * b is behind * target. These are its dot products with a and b.
  prove right * dot(start, a, a) + left * dot(start, a, b) == behind * dot(start, a, target)
    and left * dot(start, b, b) + right * dot(start, a, b) == behind * dot(start, b, target)
  if dot(start, a, b) > 0 {
    under_half(right, dot(start, a, a), left, dot(start, a, b), behind, dot(start, a, target))
    under_half(left, dot(start, b, b), right, dot(start, a, b), behind, dot(start, b, target))
  }
}

proof fn under_half(share: Int, square: Int, rest: Int, product: Int, whole: Int, along: Int) {
  require share * square + rest * product == whole * along
  require rest > 0, product > 0, whole > 0, square >= 0, 2 * along <= square
  claim 2 * share < whole
}
