import random
import ./faults { Crash }
import ./maps { at }
import ./model
import ./schedule { Span }

// The larger scale stretches the map to the limits of the coordinates.
test "finds what a look at every radio finds, at ticks in any order" (seed: u32, is_huge: Bool) {
  var rng = random.new(seed), radios = List<Point>()
  scale = if is_huge { 125_000_000 } else { 1 }
  for _ in 0..rng.between(1, 80) {
    radios.push_unique(at(rng.between(-8, 8) * scale, rng.between(-8, 8) * scale))
  }

  crashes = List.filled_by(rng.below(150), _ => {
    (radio, from) = (radios[rng.below(radios.size)], rng.below(15))
    until = if rng.chance(0.8) { some(from + rng.between(1, 5)) } else { none }
    Crash { radio, span: Span { from, until } }
  })

  faults = Faults(crashes, [])
  var atlas = Atlas(radios, faults)
  for _ in 0..50 {
    (now, place) = (rng.below(20), at(rng.between(-8, 8) * scale, rng.between(-8, 8) * scale))
    up = radios.filter(radio => faults.is_up(radio, now))
    working = rng.choice(up) else continue
    atlas.turn_to(now)
    expect atlas.nearest(place, working) == model.nearest(up, place)
  }
}

test "radios at ever smaller gaps, which nest the regions deepest" {
  radios = List.filled_by(60, i => if i < 30 { at(-(1 << i), 0) } else { at(0, 1 << (i - 30)) })
  faults = Faults([], [])
  atlas = Atlas(radios, faults)
  for radio in radios { expect atlas.nearest(radio, radios[0]) == radio }
  expect atlas.nearest(at(0, 0), radios[59]) == at(-1, 0)
}
