// Finds the working radios near a place, without a look at them all. The map is cut in two, again
// and again, and a search skips each region that's too far away or has no working radio.
import ./bounds { Bounds }
import ./faults { Faults }
import ./forwarding { nearer }
import ./geometry { Point, is_closer }

// A region has one radio and no halves, or else two halves. `sample` is one of its radios that's
// working, if any is.
type Region { bounds: Bounds, sample: Point?, halves: List<Region> = [] }

pub type Atlas {
  faults: read Faults,
  map: Region,
  changes: List<(Int, Point)>,  // When each crash starts or ends, in the order of time.
  changes_made: Size = 0,
}

// There has to be a radio. They're all shown as working until the atlas is turned to a tick.
pub fn Atlas.new(radios: [Point], faults: Faults) -> Atlas {
  Atlas { faults, map: Region(radios), changes: faults.changes().sorted_by(change => change.0) }
}

// This costs a little for each crash or restart between the last tick and this one.
pub fn Atlas.turn_to(edit self, now: Int) {
  due = @changes.partition_point(change => change.0 <= now)
  for (_, radio) in @changes[min(@changes_made, due)..max(@changes_made, due)] {
    @map.mark(radio, @faults.is_up(radio, now))
  }

  @changes_made = due
}

// The working radio that's nearest the place, given any one that's working.
pub fn Atlas.nearest(self, place: Point, working: Point) -> Point { @map.nearest(place, working) }

// Each cut halves the longer side, so regions nest no more than 62 deep.
fn Region.new(radios: [Point]) -> Region {
  require not radios.is_empty()

  var bounds = Bounds(radios[0])
  for radio in radios { bounds = bounds.joined(Bounds(radio)) }
  if bounds.low == bounds.high { return Region { bounds, sample: radios[0] } }

  low = Region(radios.filter(radio => is_in_low_half(radio, bounds)))
  high = Region(radios.filter(radio => not is_in_low_half(radio, bounds)))
  Region { bounds, sample: radios[0], halves: [low, high] }
}

fn is_in_low_half(radio: Point, bounds: Bounds) -> Bool {
  Bounds { low, high } = bounds
  if high.x - low.x >= high.y - low.y {
    2 * radio.x < low.x + high.x
  } else {
    2 * radio.y < low.y + high.y
  }
}

fn Region.mark(edit self, radio: Point, is_up: Bool) {
  if @halves.is_empty() {
    @sample = if is_up { radio } else { none }
  } else {
    @halves[if is_in_low_half(radio, @bounds) { 0 } else { 1 }].mark(radio, is_up)
    @sample = @halves[0].sample else @halves[1].sample
  }
}

fn Region.nearest(self, place: Point, best: Point) -> Point {
  sample = @sample else return best
  if is_closer(best, @bounds.nearest_point(place), place) { return best }
  [low, high] = @halves else return nearer(sample, best, place)

  // What's found in the nearer half often rules out the other.
  if is_closer(low.bounds.nearest_point(place), high.bounds.nearest_point(place), place) {
    high.nearest(place, low.nearest(place, best))
  } else {
    low.nearest(place, high.nearest(place, best))
  }
}
