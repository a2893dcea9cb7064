// Why one point of a rectangle shows whether any of it is in a link's circle.
part of thinning

// Along one axis, a point's share of the dot product is least where it's nearest the middle.
proof fn least_near_middle(a: Int, b: Int, low: Int, high: Int, other: Int) {
  spec near = max(low, min((a + b) / 2, high))
  claim if low <= other <= high { (a - near) * (b - near) <= (a - other) * (b - other) }
}
