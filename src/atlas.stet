// Finds the working radios near a place, without a look at them all. The map is cut in two, again
// and again, and a search skips each region that's too far away or has no working radio.
import ./aims { Aim, Distance }
import ./bounds { Bounds }
import ./coverage { is_in_range }
import ./faults { Faults }
import ./forwarding { nearer }
import ./geometry { Point, is_closer, squared_distance }
import ./islands { Islands }
import ./scenario { Positive }

// A region has two halves, or else lists its working radios itself.
type Region {
  bounds: Bounds,
  sample: Point?,  // One of its radios that's working, if any is.
  halves: List<Region> = [],
  working: List<Point> = [],
}

pub type Atlas {
  faults: read Faults,
  map: Region,
  changes: List<(Int, Point)>,  // When each crash starts or ends, in the order of time.
  changes_made: Size = 0,
}

// There has to be a radio. They're all shown as working until the atlas is turned to a tick.
// It's quicker to look at a few radios than to cut their region again.
pub fn Atlas.new(radios: [Point], faults: Faults, few: Positive = 64) -> Atlas {
  var changes = faults.changes()
  changes.sort_by_int(change => change.0)
  Atlas { faults, map: Region(radios, few), changes }
}

// This costs a little for each crash or restart between the last tick and this one.
pub fn Atlas.turn_to(edit self, now: Int) {
  due = @changes.partition_point(change => change.0 <= now)
  for (_, radio) in @changes[min(@changes_made, due)..max(@changes_made, due)] {
    @map.mark(radio, @faults.is_up(radio, now))
  }

  @changes_made = due
}

// The working radio that's nearest the place, given any one that's working.
pub fn Atlas.nearest(self, place: Point, working: Point) -> Point { @map.nearest(place, working) }

// Whether a chain leads from a working radio to within a distance of a place. The islands have to
// hold just the working radios.
pub fn Atlas.leads_inside(
  self,
  islands: Islands,
  from: Point,
  place: Point,
  distance: Distance,
) -> Bool {
  Aim.within(distance).is_met(from, place)
    or @map.has_entry(islands, Approach { island: islands.island_of(from), place, distance })
}

// A search for a chain into a circle, from an island that has a radio outside it.
data Approach { island: Size, place: Point, distance: Distance }

fn Approach.is_inside(self, point: Point, margin: Distance = 0) -> Bool {
  margin <= @distance and Aim.within(@distance - margin).is_met(point, @place)
}

// Each cut halves the longer side, so regions nest no more than 62 deep.
fn Region.new(radios: [Point], few: Positive) -> Region {
  require not radios.is_empty()

  var bounds = Bounds(radios[0])
  for radio in radios { bounds = bounds.joined(Bounds(radio)) }
  if radios.size <= few { return Region { bounds, sample: radios[0], working: radios } }

  low = Region(radios.filter(radio => is_in_low_half(radio, bounds)), few)
  high = Region(radios.filter(radio => not is_in_low_half(radio, bounds)), few)
  Region { bounds, sample: radios[0], halves: [low, high] }
}

fn is_in_low_half(radio: Point, bounds: Bounds) -> Bool {
  Bounds { low, high } = bounds
  if high.x - low.x >= high.y - low.y {
    2 * radio.x < low.x + high.x
  } else {
    2 * radio.y < low.y + high.y
  }
}

fn Region.mark(edit self, radio: Point, is_up: Bool) {
  if @halves.is_empty() {
    @working.retain(other => other != radio)
    if is_up { @working.push(radio) }
    @sample = @working.first()
  } else {
    @halves[if is_in_low_half(radio, @bounds) { 0 } else { 1 }].mark(radio, is_up)
    @sample = @halves[0].sample else @halves[1].sample
  }
}

fn Region.nearest(self, place: Point, best: Point) -> Point {
  if @sample is none or is_closer(best, @bounds.nearest_point(place), place) { return best }
  [low, high] = @halves else {
    var found = best, gap = squared_distance(best, place)
    for radio in @working {
      if squared_distance(radio, place) > gap { continue }
      found = nearer(radio, found, place)
      gap = squared_distance(found, place)
    }

    return found
  }

  // What's found in the nearer half often rules out the other.
  if is_closer(low.bounds.nearest_point(place), high.bounds.nearest_point(place), place) {
    high.nearest(place, low.nearest(place, best))
  } else {
    low.nearest(place, high.nearest(place, best))
  }
}

// Whether a chain enters the circle in this region. Its first radio inside is less than one link
// from the edge, so the search leaves out the rest of the circle, however large that is.
fn Region.has_entry(self, islands: Islands, approach: Approach) -> Bool {
  sample = @sample else return false
  if not islands.may_enter(approach.island, @bounds)
      or not approach.is_inside(@bounds.nearest_point(approach.place))
      or approach.is_inside(@bounds.farthest_point(approach.place), margin: islands.range) {
    return false
  }

  // Radios that are all in range of each other are on one island, so any can stand for the rest.
  is_one_island = is_in_range(@bounds.low, @bounds.high, islands.range)
  if is_one_island and islands.island_of(sample) != approach.island { return false }

  @halves.any(half => half.has_entry(islands, approach)) or @working.any(radio => {
    approach.is_inside(radio)
      and not approach.is_inside(radio, margin: islands.range)
      and islands.island_of(radio) == approach.island
  })
}
