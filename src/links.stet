// Which links a radio keeps for boundary walks. It sets a link aside if another neighbor stands in
// the circle that has the link as its diameter. What's left is known as the Gabriel graph: no two
// of its links cross, and it joins all the radios that were joined before.
must not panic

part proofs/links

import ./geometry { Point, cross, dot, squared_distance }

// A witness on the circle itself counts. Otherwise a square would keep both of its diagonals.
pub fn blocks(witness: Point, a: Point, b: Point) -> Bool {
  claim result == (witness != a and witness != b and is_in_circle(witness, a, b))

  witness != a and witness != b and dot(witness, a, b) <= 0
}

// Whether a point is no farther from the middle of a link than its ends are. Lengths are doubled,
// so that they're whole.
pub spec fn is_in_circle(point: Point, a: Point, b: Point) -> Bool {
  (east, north) = (2 * point.x - a.x - b.x, 2 * point.y - a.y - b.y)
  east * east + north * north <= squared_distance(a, b)
}

// Returns the neighbors to which the radio at `here` keeps a link.
pub fn kept(here: Point, neighbors: [Point]) -> List<Point> {
  claim every end in result { neighbors.has(end) }
  claim every end in neighbors {
    result.has(end) == every witness in neighbors { not blocks(witness, here, end) }
  }

  // Setting links aside never leaves a radio with none.
  claim result.is_empty() == neighbors.is_empty()

  proof shortest_link_is_clear(here, neighbors)

  // A near neighbor blocks most links on its side, so few are tested against the whole table.
  var undecided = copy neighbors, found = List<Point>()
  loop {
    decreases undecided.size
    invariant every end in undecided { neighbors.has(end) }

    // Only clear links are found, and no clear link is discarded.
    invariant every end in found { neighbors.has(end) and is_clear(here, end, neighbors) }
    invariant every end in neighbors {
      if is_clear(here, end, neighbors) { found.has(end) or undecided.has(end) }
    }

    nearest = undecided.min_by(end => squared_distance(here, end)) else return found
    if is_clear(here, nearest, neighbors) { found.push(nearest) }
    undecided.retain(end => end != nearest and not blocks(nearest, here, end))
  }
}

fn is_clear(a: Point, b: Point, witnesses: [Point]) -> Bool {
  not witnesses.any(witness => blocks(witness, a, b))
}
