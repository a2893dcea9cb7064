import graph
import random
import ./faults { Crash }
import ./maps { at, in_range, squared_distance }
import ./model
import ./schedule { Span }

// The larger scale stretches the map to the limits of the coordinates.
test "finds what a look at every radio finds, at ticks in any order" (seed: u32, is_huge: Bool) {
  var rng = random.new(seed), radios = List<Point>()
  scale = if is_huge { 125_000_000 } else { 1 }
  for _ in 0..rng.between(1, 80) {
    radios.push_unique(at(rng.between(-8, 8) * scale, rng.between(-8, 8) * scale))
  }

  crashes = List.filled_by(rng.below(150), _ => {
    (radio, from) = (radios[rng.below(radios.size)], rng.below(15))
    until = if rng.chance(0.8) { some(from + rng.between(1, 5)) } else { none }
    Crash { radio, span: Span { from, until } }
  })

  faults = Faults(crashes, [])
  var atlas = Atlas(radios, faults, leaf_size: rng.between(1, 6))
  for _ in 0..50 {
    (now, place) = (rng.below(20), at(rng.between(-8, 8) * scale, rng.between(-8, 8) * scale))
    up = radios.filter(radio => faults.is_up(radio, now))
    working = rng.choice(up) else continue
    atlas.turn_to(now)
    expect atlas.nearest(place, working) == model.nearest(up, place)
  }
}

test "radios ever closer together, which nest the regions deepest" {
  radios = List.filled_by(60, i => if i < 30 { at(-(1 << i), 0) } else { at(0, 1 << (i - 30)) })
  faults = Faults([], [])
  atlas = Atlas(radios, faults, leaf_size: 1)
  for radio in radios { expect atlas.nearest(radio, radios[0]) == radio }
  expect atlas.nearest(at(0, 0), radios[59]) == at(-1, 0)
}

test "a chain into a circle is found just when a plain search finds one" (
  seed: u32,
  is_huge: Bool,
) {
  var rng = random.new(seed), radios = List<Point>()
  scale = if is_huge { 50_000_000 } else { 1 }
  for _ in 0..80 {
    radios.push_unique(at(rng.between(-15, 15) * scale, rng.between(-15, 15) * scale))
  }

  range = rng.between(2, 7) * scale
  faults = Faults(rng.sample(radios, 15).map(radio => Crash { radio, span: Span { from: 0 } }), [])
  up = radios.filter(radio => faults.is_up(radio, 0))
  var atlas = Atlas(radios, faults, leaf_size: rng.between(1, 6)), islands = Islands(range)
  atlas.turn_to(0)
  for radio in up { islands.add(radio) }

  for from in rng.sample(up, 5) {
    reached = graph.reachable([from], here => in_range(up, here, range * range)).keys()
    place = at(rng.between(-20, 20) * scale, rng.between(-20, 20) * scale)
    for steps in 0..50 {
      distance = steps * scale
      expect atlas.leads_inside(islands, from, place, distance)
        == reached.any(radio => squared_distance(radio, place) <= distance * distance)
    }

    expect atlas.leads_inside(islands, from, place, Int.max_value())
  }
}
