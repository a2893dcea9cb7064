import graph
import random
import ./faults { Crash, Faults }
import ./maps { at, grid, in_range }
import ./schedule { Span }

test "agrees with a plain search, at ticks in any order" (seed: u32) {
  var rng = random.new(seed)
  radios = grid(6, 5, rng.below(1 << 30) | 1)
  var world = Scenario { names: Map.of(radios, radio => (radio, "r")), range: 2 }
  crashes = rng.sample(radios, 8).map(radio => {
    from = rng.below(10)
    Crash { radio, span: Span { from, until: if rng.chance(0.5) { from + 3 } else { none } } }
  })

  world.faults = Faults(crashes, [])
  var survey = Survey(world)
  for _ in 0..50 {
    (now, target) = (rng.below(15), at(rng.below(6), rng.below(5)))
    up = radios.filter(radio => world.faults.is_up(radio, now))
    from = rng.choice(up) else continue
    expected: Finding = if not radios.has(target) {
      :nobody_there
    } else if not up.has(target) {
      :target_down
    } else if graph.reachable([from], here => in_range(up, here, 4)).has(target) {
      :route_exists
    } else {
      :cut_off
    }

    expect survey.look(from, target, now) == expected
  }
}
