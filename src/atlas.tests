import random
import ./draws { crashes, pick, scatter, spot }
import ./maps { at, reachable, squared_distance }
import ./model

// The larger scale stretches the map to the limits of the coordinates.
test "finds what a look at every radio finds, at ticks in any order" (seed: u32, is_huge: Bool) {
  var rng = random.new(seed)
  scale = if is_huge { 125_000_000 } else { 1 }
  count = rng.between(1, 80)
  radios = scatter(edit rng, count, limit: 8, scale)
  victims = List.filled_by(rng.below(150), _ => pick(edit rng, radios))
  faults = crashes(edit rng, victims, endless_chance: 0.2)
  var atlas = Atlas(radios, faults, leaf_size: rng.between(1, 6))
  for _ in 0..50 {
    (now, place) = (rng.below(20), spot(edit rng, 8, scale))
    up = radios.filter(radio => faults.is_up(radio, now))
    working = rng.choice(up) else continue
    atlas.turn_to(now)
    expect atlas.nearest(place, working) == model.nearest(up, place)
  }
}

test "radios ever closer together, which nest the regions deepest" {
  radios = List.filled_by(60, i => if i < 30 { at(-(1 << i), 0) } else { at(0, 1 << (i - 30)) })
  faults = Faults([], [])
  atlas = Atlas(radios, faults, leaf_size: 1)
  for radio in radios { expect atlas.nearest(radio, radios[0]) == radio }
  expect atlas.nearest(at(0, 0), radios[59]) == at(-1, 0)
}

test "a chain into a circle is found just when a plain search finds one" (
  seed: u32,
  is_huge: Bool,
) {
  var rng = random.new(seed)
  scale = if is_huge { 50_000_000 } else { 1 }
  radios = scatter(edit rng, 80, limit: 15, scale)
  range = rng.between(2, 7) * scale
  victims = rng.sample(radios, 15)
  faults = crashes(edit rng, victims, start_before: 1, endless_chance: 1.0)
  up = radios.filter(radio => faults.is_up(radio, 0))
  var atlas = Atlas(radios, faults, leaf_size: rng.between(1, 6)), islands = Islands(range)
  atlas.turn_to(0)
  for radio in up { islands.add(radio) }

  for from in rng.sample(up, 5) {
    reached = reachable(up, from, range * range)
    place = spot(edit rng, 20, scale)
    for steps in 0..50 {
      distance = steps * scale
      expect atlas.leads_inside(islands, from, place, distance)
        == reached.any(radio => squared_distance(radio, place) <= distance * distance)
    }

    expect atlas.leads_inside(islands, from, place, Int.max_value())
  }
}
