// Random radios and crashes for tests. A scale stretches a small map, and keeps its many ties.
import random { Rng }
import ./faults { Crash, Faults }
import ./geometry { Point }
import ./maps { at }
import ./schedule { Span }

// A point that's at most `limit` steps from each axis.
pub fn spot(edit rng: Rng, limit: Int, scale: Int = 1) -> Point {
  at(rng.between(-limit, limit) * scale, rng.between(-limit, limit) * scale)
}

// This many spots, less any repeats.
pub fn scatter(edit rng: Rng, count: Int, limit: Int, scale: Int = 1) -> List<Point> {
  var points = List<Point>()
  for _ in 0..count { points.push_unique(spot(edit rng, limit, scale)) }
  points
}

pub fn pick(edit rng: Rng, points: [Point]) -> Point { points[rng.below(points.size)] }

// A crash for each victim, which may be listed more than once. It lasts up to five ticks, unless
// it's endless.
pub fn crashes(
  edit rng: Rng,
  victims: [Point],
  start_before: Int = 15,
  endless_chance: F64 = 0.0,
) -> Faults {
  drawn = victims.map(radio => {
    from = rng.below(start_before)
    until = if rng.chance(endless_chance) { none } else { some(from + rng.between(1, 5)) }
    Crash { radio, span: Span { from, until } }
  })

  Faults(drawn, [])
}
