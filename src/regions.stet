// Radios in a map that's cut in two, again and again, so that a search can skip each region that's
// too far away or has no radio present. What it means to be absent is up to the caller.
import ./bounds { Bounds }
import ./forwarding { nearer }
import ./geometry { Point, is_closer, squared_distance }

// The most radios that a leaf may have. It's quicker to look at a few than to cut their region
// again.
pub type LeafSize = Int where it >= 1

// A region has two halves, or else is a leaf, which lists the radios that are present in it.
pub type Region {
  pub readonly bounds: Bounds,
  pub readonly sample: Point?,  // One of its radios that's present, if any is.
  pub readonly halves: List<Region> = [],
  pub readonly present: List<Point> = [],
}

// The radios all start out present. Each cut halves the longer side, so regions nest no more than
// 62 deep.
pub fn Region.new(radios: [Point], leaf_size: LeafSize) -> Region {
  require not radios.is_empty()
  decreases radios.size

  var bounds = Bounds(radios[0])
  for radio in radios {
    // So a cut always leaves a radio in the high half.
    invariant radios.any(other => other.x == bounds.high.x)
    invariant radios.any(other => other.y == bounds.high.y)

    bounds = bounds.joined(Bounds(radio))
  }

  if radios.size <= leaf_size { return Region { bounds, sample: radios[0], present: radios } }

  low = Region(radios.filter(radio => is_in_low_half(radio, bounds)), leaf_size)
  high = Region(radios.filter(radio => not is_in_low_half(radio, bounds)), leaf_size)
  Region { bounds, sample: radios[0], halves: [low, high] }
}

fn is_in_low_half(radio: Point, bounds: Bounds) -> Bool {
  Bounds { low, high } = bounds
  if high.x - low.x >= high.y - low.y {
    2 * radio.x < low.x + high.x
  } else {
    2 * radio.y < low.y + high.y
  }
}

pub fn Region.set_present(edit self, radio: Point, is_present: Bool) {
  if @halves.is_empty() {
    @present.retain(other => other != radio)
    if is_present { @present.push(radio) }
    @sample = @present.first()
  } else {
    @halves[if is_in_low_half(radio, @bounds) { 0 } else { 1 }].set_present(radio, is_present)
    @sample = @halves[0].sample else @halves[1].sample
  }
}

// The nearest to the place of `best` and the radios that are present.
pub fn Region.nearest(self, place: Point, best: Point) -> Point {
  if @sample is none or is_closer(best, @bounds.nearest_point(place), place) { return best }
  [low, high] = @halves else {
    var found = best, least_squared = squared_distance(best, place)
    for radio in @present {
      if squared_distance(radio, place) > least_squared { continue }
      found = nearer(radio, found, place)
      least_squared = squared_distance(found, place)
    }

    return found
  }

  // What's found in the nearer half often rules out the other.
  if is_closer(low.bounds.nearest_point(place), high.bounds.nearest_point(place), place) {
    high.nearest(place, low.nearest(place, best))
  } else {
    low.nearest(place, high.nearest(place, best))
  }
}
