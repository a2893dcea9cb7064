// Finds the working radios near a place, without a look at them all.
import ./aims { Aim, Distance }
import ./coverage { is_in_range }
import ./faults { Faults }
import ./geometry { Point }
import ./islands { Islands }
import ./regions { LeafSize, Region }

pub type Atlas {
  faults: read Faults,
  map: Region,                  // Radios that are down are absent.
  changes: List<(Int, Point)>,  // When each crash starts or ends, in the order of time.
  changes_made: Size = 0,
}

// There has to be a radio. They're all shown as working until the atlas is turned to a tick.
pub fn Atlas.new(radios: [Point], faults: Faults, leaf_size: LeafSize = 64) -> Atlas {
  var changes = faults.changes()
  changes.sort_by_int(change => change.0)
  Atlas { faults, map: Region(radios, leaf_size), changes }
}

// This costs a little for each crash or restart between the last tick and this one.
pub fn Atlas.turn_to(edit self, now: Int) {
  due = @changes.partition_point(change => change.0 <= now)
  for (_, radio) in @changes[min(@changes_made, due)..max(@changes_made, due)] {
    @map.set_present(radio, @faults.is_up(radio, now))
  }

  @changes_made = due
}

// The working radio that's nearest the place, given any one that's working.
pub fn Atlas.nearest(self, place: Point, working: Point) -> Point { @map.nearest(place, working) }

// Whether a chain leads from a working radio to within a distance of a place. The islands have to
// hold just the working radios.
pub fn Atlas.leads_inside(
  self,
  islands: Islands,
  from: Point,
  place: Point,
  distance: Distance,
) -> Bool {
  Aim.within(distance).is_met(from, place)
    or has_entry(@map, islands, Approach { island: islands.island_of(from), place, distance })
}

// A search for a chain into a circle, from an island that has a radio outside it.
data Approach { island: Size, place: Point, distance: Distance }

fn Approach.is_inside(self, point: Point, margin: Distance = 0) -> Bool {
  margin <= @distance and Aim.within(@distance - margin).is_met(point, @place)
}

// Whether a chain enters the circle in this region. Its first radio inside is less than one link
// from the edge, so the search leaves out the rest of the circle, however large that is.
fn has_entry(region: Region, islands: Islands, approach: Approach) -> Bool {
  sample = region.sample else return false
  if not islands.may_enter(approach.island, region.bounds)
      or not approach.is_inside(region.bounds.nearest_point(approach.place))
      or approach.is_inside(region.bounds.farthest_point(approach.place), margin: islands.range) {
    return false
  }

  // Radios that are all in range of each other are on one island, so any can stand for the rest.
  is_one_island = is_in_range(region.bounds.low, region.bounds.high, islands.range)
  if is_one_island and islands.island_of(sample) != approach.island { return false }

  region.halves.any(half => has_entry(half, islands, approach)) or region.present.any(radio => {
    approach.is_inside(radio)
      and not approach.is_inside(radio, margin: islands.range)
      and islands.island_of(radio) == approach.island
  })
}
