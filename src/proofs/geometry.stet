// Why directions in a sweep, and places on a line, are in a consistent order.
part of geometry

// A sweep never puts three directions in a circular order.
pub proof fn sweep_is_transitive(sweep: Sweep, a: Point, b: Point, c: Point) {
  require sweep.start != sweep.center, a != sweep.center, b != sweep.center, c != sweep.center
  require sweep.meets_before(a, b), sweep.meets_before(b, c)
  claim sweep.meets_before(a, c)

  spec o = sweep.center
  spec s = sweep.start

  // Within one half, this makes the turn from a to c a weighted sum of the other two turns.
  prove cross(o, s, b) * cross(o, a, c)
    == cross(o, s, a) * cross(o, b, c) + cross(o, s, c) * cross(o, a, b)
  along_start(sweep, a, b)
  if sweep.is_in_first_half(a) == sweep.is_in_first_half(c) {
    if sweep.is_in_first_half(a) {
      weighted_sum(
        cross(o, s, a),
        cross(o, s, b),
        cross(o, s, c),
        cross(o, a, b),
        cross(o, b, c),
        cross(o, a, c),
      )
    } else {
      weighted_sum(
        -cross(o, s, a),
        -cross(o, s, b),
        -cross(o, s, c),
        cross(o, a, b),
        cross(o, b, c),
        cross(o, a, c),
      )
    }
  }
}

proof fn weighted_sum(a: Int, b: Int, c: Int, ab: Int, bc: Int, ac: Int) {
  require b * ac == a * bc + c * ab, a > 0, b >= 0, c >= 0, ab > 0, bc > 0
  claim ac > 0
}

// Within a half, a point that's in line with the start comes last.
proof fn along_start(sweep: Sweep, a: Point, b: Point) {
  require sweep.start != sweep.center, a != sweep.center, b != sweep.center
  claim if sweep.is_in_first_half(a) == sweep.is_in_first_half(b)
      and cross(sweep.center, sweep.start, a) == 0 {
    cross(sweep.center, a, b) <= 0
  }

  spec o = sweep.center
  spec s = sweep.start
  if sweep.is_in_first_half(a) == sweep.is_in_first_half(b) and cross(o, s, a) == 0 {
    not_positive(dot(o, s, s), cross(o, a, b), dot(o, s, a), cross(o, s, b))
  }
}

proof fn not_positive(scale: Int, value: Int, p: Int, q: Int) {
  require scale > 0, scale * value == p * q, (p <= 0 and q >= 0) or (p >= 0 and q <= 0)
  claim value <= 0
}

// Two points are tied only if they're in the very same direction.
pub proof fn sweep_has_no_false_ties(sweep: Sweep, a: Point, b: Point) {
  require sweep.start != sweep.center, a != sweep.center, b != sweep.center
  claim not (sweep.meets_before(a, b) and sweep.meets_before(b, a))
  claim (sweep.meets_before(a, b) or sweep.meets_before(b, a))
    == not (cross(sweep.center, a, b) == 0 and dot(sweep.center, a, b) > 0)

  spec o = sweep.center
  spec s = sweep.start
  prove dot(o, a, a) > 0 and dot(o, b, b) > 0 and dot(o, s, s) > 0
  if cross(o, a, b) == 0 {
    // Then b is a multiple of a, and the factor has the sign of their dot product.
    prove dot(o, a, a) * cross(o, s, b)
      == dot(o, a, b) * cross(o, s, a) + dot(o, s, a) * cross(o, a, b)
    has_a_direction(o, s, a)
    same_signs(dot(o, a, a), cross(o, s, b), dot(o, a, b), cross(o, s, a))
    same_signs(dot(o, a, a), dot(o, s, b), dot(o, a, b), dot(o, s, a))
  }
}

proof fn has_a_direction(o: Point, a: Point, b: Point) {
  require a != o, b != o
  claim cross(o, a, b) != 0 or dot(o, a, b) != 0

  prove dot(o, a, a) > 0 and dot(o, b, b) > 0
}

proof fn same_signs(scale: Int, left: Int, factor: Int, right: Int) {
  require scale > 0, factor != 0, scale * left == factor * right
  claim (left == 0) == (right == 0)
  claim (left > 0) == if factor > 0 { right > 0 } else { right < 0 }
}

pub proof fn beyond_is_transitive(a: Crossing, b: Crossing, c: Crossing) {
  claim if a.is_beyond(b) and b.is_beyond(c) { a.is_beyond(c) }
}
