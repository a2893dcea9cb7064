import random
import ./draws { crashes, pick, scatter, spot }
import ./faults { Faults }
import ./maps { at, grid, reachable, squared_distance }
import ./model

// Asks about the targets at ticks in any order, and compares the findings with a plain search's.
fn check_findings(
  radios: [Point],
  range: Int,
  faults: Faults,
  targets: [Point],
  edit rng: random.Rng,
) {
  var expected = Map<Question, Finding>()
  for target in targets {
    now = rng.below(15)
    up = radios.filter(radio => faults.is_up(radio, now))
    from = rng.choice(up) else continue
    reached = reachable(up, from, range * range)
    expected[Question { from, target, at: now }] = if not radios.has(target) {
      :nobody_there
    } else if not up.has(target) {
      :target_down
    } else if reached.has(target) {
      :route_exists
    } else {
      :cut_off
    }

    nearest = model.nearest(up, target)
    expected[Question { from, target, aim: :nearest, at: now }] = if nearest == from {
      :holder_is_nearest
    } else {
      :other_is_nearest(nearest, reached.has(nearest))
    }

    distance = rng.below(4 * range)
    inside = up.filter(radio => squared_distance(radio, target) <= distance * distance)
    expected[Question { from, target, aim: :within(distance), at: now }] = if inside.is_empty() {
      :nobody_within
    } else if inside.any(radio => reached.has(radio)) {
      :route_exists
    } else {
      :cut_off
    }
  }

  world = Scenario { names: Map.of(radios, radio => (radio, "r")), range, faults }
  expect findings(world, expected.keys()) == expected
}

test "agrees with a plain search, at ticks in any order" (seed: u32) {
  var rng = random.new(seed)
  radios = grid(6, 5, rng.below(1 << 30) | 1)
  victims = rng.sample(radios, 8)
  faults = crashes(edit rng, victims, start_before: 10, endless_chance: 0.5)
  targets = List.filled_by(50, _ => at(rng.below(6), rng.below(5)))
  check_findings(radios, 2, faults, targets, edit rng)
}

test "agrees with a plain search at other ranges, with repeated and overlapping crashes" (
  seed: u32,
) {
  var rng = random.new(seed)
  range = rng.between(1, 12)
  radios = scatter(edit rng, 40, limit: 2 * range)
  victims = List.filled_by(40, _ => pick(edit rng, radios))
  faults = crashes(edit rng, victims)
  check_findings(radios, range, faults, radios, edit rng)
}

test "agrees with a plain search on a wide map of many islands" (seed: u32) {
  var rng = random.new(seed)
  range = rng.between(3, 7)
  radios = scatter(edit rng, 100, limit: 20)
  victims = rng.sample(radios, 30)
  faults = crashes(edit rng, victims)
  places = List.filled_by(30, _ => spot(edit rng, 25))
  check_findings(radios, range, faults, places, edit rng)
}
