// Radios in a map that's cut in two, again and again, so that a search can skip each region that's
// too far away or has no working radio.
import ./bounds { Bounds }
import ./forwarding { nearer }
import ./geometry { Point, is_closer, squared_distance }
import ./scenario { Positive }

// A region has two halves, or else lists its working radios itself.
pub type Region {
  pub readonly bounds: Bounds,
  pub readonly sample: Point?,  // One of its radios that's working, if any is.
  pub readonly halves: List<Region> = [],
  pub readonly working: List<Point> = [],
}

// The radios all start out as working. It's quicker to look at a few than to cut their region
// again. Each cut halves the longer side, so regions nest no more than 62 deep.
pub fn Region.new(radios: [Point], few: Positive) -> Region {
  require not radios.is_empty()
  decreases radios.size

  var bounds = Bounds(radios[0])
  for radio in radios {
    // So a cut always leaves a radio in the high half.
    invariant radios.any(other => other.x == bounds.high.x)
    invariant radios.any(other => other.y == bounds.high.y)

    bounds = bounds.joined(Bounds(radio))
  }

  if radios.size <= few { return Region { bounds, sample: radios[0], working: radios } }

  low = Region(radios.filter(radio => is_in_low_half(radio, bounds)), few)
  high = Region(radios.filter(radio => not is_in_low_half(radio, bounds)), few)
  Region { bounds, sample: radios[0], halves: [low, high] }
}

fn is_in_low_half(radio: Point, bounds: Bounds) -> Bool {
  Bounds { low, high } = bounds
  if high.x - low.x >= high.y - low.y {
    2 * radio.x < low.x + high.x
  } else {
    2 * radio.y < low.y + high.y
  }
}

pub fn Region.mark(edit self, radio: Point, is_up: Bool) {
  if @halves.is_empty() {
    @working.retain(other => other != radio)
    if is_up { @working.push(radio) }
    @sample = @working.first()
  } else {
    @halves[if is_in_low_half(radio, @bounds) { 0 } else { 1 }].mark(radio, is_up)
    @sample = @halves[0].sample else @halves[1].sample
  }
}

pub fn Region.nearest(self, place: Point, best: Point) -> Point {
  if @sample is none or is_closer(best, @bounds.nearest_point(place), place) { return best }
  [low, high] = @halves else {
    var found = best, gap = squared_distance(best, place)
    for radio in @working {
      if squared_distance(radio, place) > gap { continue }
      found = nearer(radio, found, place)
      gap = squared_distance(found, place)
    }

    return found
  }

  // What's found in the nearer half often rules out the other.
  if is_closer(low.bounds.nearest_point(place), high.bounds.nearest_point(place), place) {
    high.nearest(place, low.nearest(place, best))
  } else {
    low.nearest(place, high.nearest(place, best))
  }
}
