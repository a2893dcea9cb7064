import graph
import random
import ./faults { Crash, Faults }
import ./maps { at, grid, in_range, squared_distance }
import ./model
import ./schedule { Span }

// Asks about the targets at ticks in any order, and compares the findings with a plain search's.
fn check_findings(world: Scenario, targets: [Point], edit rng: random.Rng) {
  radios = world.names.keys()
  var expected = Map<Question, Finding>()
  for target in targets {
    now = rng.below(15)
    up = radios.filter(radio => world.faults.is_up(radio, now))
    from = rng.choice(up) else continue
    reached = graph.reachable([from], here => in_range(up, here, world.range * world.range))
    expected[Question { from, target, at: now }] = if not radios.has(target) {
      :nobody_there
    } else if not up.has(target) {
      :target_down
    } else if reached.has(target) {
      :route_exists
    } else {
      :cut_off
    }

    nearest = model.nearest(up, target)
    expected[Question { from, target, aim: :nearest, at: now }] = if nearest == from {
      :holder_is_nearest
    } else {
      :other_is_nearest(nearest, reached.has(nearest))
    }

    distance = rng.below(4 * world.range)
    inside = up.filter(radio => squared_distance(radio, target) <= distance * distance)
    expected[Question { from, target, aim: :within(distance), at: now }] = if inside.is_empty() {
      :nobody_within
    } else if inside.any(radio => reached.has(radio)) {
      :route_exists
    } else {
      :cut_off
    }
  }

  expect findings(world, expected.keys()) == expected
}

test "agrees with a plain search, at ticks in any order" (seed: u32) {
  var rng = random.new(seed)
  radios = grid(6, 5, rng.below(1 << 30) | 1)
  var world = Scenario { names: Map.of(radios, radio => (radio, "r")), range: 2 }
  crashes = rng.sample(radios, 8).map(radio => {
    from = rng.below(10)
    Crash { radio, span: Span { from, until: if rng.chance(0.5) { from + 3 } else { none } } }
  })

  world.faults = Faults(crashes, [])
  targets = List.filled_by(50, _ => at(rng.below(6), rng.below(5)))
  check_findings(world, targets, edit rng)
}

test "agrees with a plain search at other ranges, with repeated and overlapping crashes" (
  seed: u32,
) {
  var rng = random.new(seed), radios = List<Point>()
  range = rng.between(1, 12)
  for _ in 0..40 {
    radios.push_unique(at(rng.between(-2 * range, 2 * range), rng.between(-2 * range, 2 * range)))
  }

  crashes = List.filled_by(40, _ => {
    (radio, from) = (radios[rng.below(radios.size)], rng.below(15))
    Crash { radio, span: Span { from, until: from + rng.between(1, 5) } }
  })

  names: Map<Point, Text> = Map.of(radios, radio => (radio, "r"))
  check_findings(Scenario { names, range, faults: Faults(crashes, []) }, radios, edit rng)
}

test "agrees with a plain search on a wide map of many islands" (seed: u32) {
  var rng = random.new(seed), radios = List<Point>()
  for _ in 0..100 {
    radios.push_unique(at(rng.between(-20, 20), rng.between(-20, 20)))
  }

  crashes = rng.sample(radios, 30).map(radio => {
    from = rng.below(15)
    Crash { radio, span: Span { from, until: from + rng.between(1, 5) } }
  })

  names: Map<Point, Text> = Map.of(radios, radio => (radio, "r"))
  places = List.filled_by(30, _ => at(rng.between(-25, 25), rng.between(-25, 25)))
  world = Scenario { names, range: rng.between(3, 7), faults: Faults(crashes, []) }
  check_findings(world, places, edit rng)
}
