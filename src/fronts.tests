import random
import ./maps { at, squared_distance }

// Each y is tried at the last place that's in range, and just past it. The larger scale stretches
// the map to the limits of the coordinates.
test "reaches just the places that some radio does, as radios come and go" (
  seed: u32,
  is_huge: Bool,
) {
  var rng = random.new(seed), radios = List<Point>()
  limit = if is_huge { max_coordinate } else { rng.between(2, 60) }
  (range, depth) = (rng.between(1, 3 * limit), rng.between(1, limit))
  var front = Front(range)
  for _ in 0..10 {
    for _ in 0..rng.below(20) {
      radio = at(rng.below(depth) - limit, rng.between(-limit, limit))
      front.push(radio)
      radios.push(radio)
    }

    size = rng.between(radios.size / 2, radios.size)
    front.truncate(size)
    radios.truncate(size)
    for _ in 0..20 {
      y = rng.between(-limit, limit)
      across = radios.filter(radio => (radio.y - y).abs() <= range)
      edge = across.map(radio => radio.x + (range * range - (radio.y - y).pow(2)).isqrt()).max()
      for x in [edge else 0, (edge else 0) + 1] {
        place = at(x.clamp(depth - limit, limit), y)
        expect front.reaches(place)
          == radios.any(radio => squared_distance(radio, place) <= range * range)
      }
    }
  }
}

test "radios at opposite corners of the map are compared without overflow" {
  (west, east) = (at(-max_coordinate, max_coordinate), at(max_coordinate, -max_coordinate))
  y = each(-max_coordinate, 0, max_coordinate)
  expect outreaches(east, west, y, 3 * max_coordinate)
  expect not outreaches(west, east, y, 3 * max_coordinate)
}
