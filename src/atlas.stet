// Finds the working radios near a place, without a look at them all. The map is cut in two, again
// and again, and a search skips each region that's too far away or has no working radio.
import ./aims { Aim, Distance }
import ./bounds { Bounds }
import ./coverage { is_in_range }
import ./faults { Faults }
import ./forwarding { nearer }
import ./geometry { Point, is_closer }
import ./islands { Islands }

// A region has one radio and no halves, or else two halves. `sample` is one of its radios that's
// working, if any is.
type Region { bounds: Bounds, sample: Point?, halves: List<Region> = [] }

pub type Atlas {
  faults: read Faults,
  map: Region,
  changes: List<(Int, Point)>,  // When each crash starts or ends, in the order of time.
  changes_made: Size = 0,
}

// There has to be a radio. They're all shown as working until the atlas is turned to a tick.
pub fn Atlas.new(radios: [Point], faults: Faults) -> Atlas {
  Atlas { faults, map: Region(radios), changes: faults.changes().sorted_by(change => change.0) }
}

// This costs a little for each crash or restart between the last tick and this one.
pub fn Atlas.turn_to(edit self, now: Int) {
  due = @changes.partition_point(change => change.0 <= now)
  for (_, radio) in @changes[min(@changes_made, due)..max(@changes_made, due)] {
    @map.mark(radio, @faults.is_up(radio, now))
  }

  @changes_made = due
}

// The working radio that's nearest the place, given any one that's working.
pub fn Atlas.nearest(self, place: Point, working: Point) -> Point { @map.nearest(place, working) }

// Whether a chain leads from a working radio to within a distance of a place. The islands have to
// hold just the working radios.
pub fn Atlas.leads_inside(
  self,
  islands: Islands,
  from: Point,
  place: Point,
  distance: Distance,
) -> Bool {
  Aim.within(distance).is_met(from, place)
    or @map.has_entry(islands, Approach { from, island: islands.bounds(from), place, distance })
}

// A search for a chain into a circle, from a radio outside it.
data Approach { from: Point, island: Bounds, place: Point, distance: Distance }

fn Approach.is_inside(self, point: Point, margin: Distance = 0) -> Bool {
  margin <= @distance and Aim.within(@distance - margin).is_met(point, @place)
}

// Each cut halves the longer side, so regions nest no more than 62 deep.
fn Region.new(radios: [Point]) -> Region {
  require not radios.is_empty()

  var bounds = Bounds(radios[0])
  for radio in radios { bounds = bounds.joined(Bounds(radio)) }
  if bounds.low == bounds.high { return Region { bounds, sample: radios[0] } }

  low = Region(radios.filter(radio => is_in_low_half(radio, bounds)))
  high = Region(radios.filter(radio => not is_in_low_half(radio, bounds)))
  Region { bounds, sample: radios[0], halves: [low, high] }
}

fn is_in_low_half(radio: Point, bounds: Bounds) -> Bool {
  Bounds { low, high } = bounds
  if high.x - low.x >= high.y - low.y {
    2 * radio.x < low.x + high.x
  } else {
    2 * radio.y < low.y + high.y
  }
}

fn Region.mark(edit self, radio: Point, is_up: Bool) {
  if @halves.is_empty() {
    @sample = if is_up { radio } else { none }
  } else {
    @halves[if is_in_low_half(radio, @bounds) { 0 } else { 1 }].mark(radio, is_up)
    @sample = @halves[0].sample else @halves[1].sample
  }
}

fn Region.nearest(self, place: Point, best: Point) -> Point {
  sample = @sample else return best
  if is_closer(best, @bounds.nearest_point(place), place) { return best }
  [low, high] = @halves else return nearer(sample, best, place)

  // What's found in the nearer half often rules out the other.
  if is_closer(low.bounds.nearest_point(place), high.bounds.nearest_point(place), place) {
    high.nearest(place, low.nearest(place, best))
  } else {
    low.nearest(place, high.nearest(place, best))
  }
}

// Whether a chain enters the circle in this region. Its first radio inside is less than one link
// from the edge, so the search leaves out the rest of the circle, however large that is.
fn Region.has_entry(self, islands: Islands, approach: Approach) -> Bool {
  sample = @sample else return false
  if not @bounds.overlaps(approach.island)
      or not approach.is_inside(@bounds.nearest_point(approach.place))
      or approach.is_inside(@bounds.farthest_point(approach.place), margin: islands.range) {
    return false
  }

  // Radios that are all in range of each other are on one island, so any can stand for the rest.
  is_one_island = is_in_range(@bounds.low, @bounds.high, islands.range)
  if is_one_island and not islands.are_joined(approach.from, sample) { return false }

  @halves.is_empty() or @halves.any(half => half.has_entry(islands, approach))
}
