// Looks at the whole map, as no radio can, to say whether a failed packet had a route.
import ./coverage { Coverage }
import ./geometry { Point }
import ./scenario { Scenario }

pub type Finding = nobody_there | target_down | cut_off | route_exists

// Radios that a chain of links joins are on the same island, which is known by one of them. The
// islands are kept until the next crash or restart.
pub type Survey {
  scenario: read Scenario,
  changes: List<Int>,
  changes_applied: Int? = none,
  islands: Map<Point, Point> = Map(),
}

pub fn Survey.new(scenario: Scenario) -> Survey {
  Survey { scenario, changes: scenario.faults.crash_and_restart_ticks() }
}

// `from` has to be a radio that's up. Calls are fastest in the order of time.
pub fn Survey.look(edit self, from: Point, target: Point, now: Int) -> Finding {
  if not @scenario.names.has(target) { return :nobody_there }
  if not @scenario.faults.is_up(target, now) { return :target_down }

  changes_so_far = @changes.partition_point(tick => tick <= now)
  if @changes_applied != changes_so_far {
    @islands = find_islands(@scenario, now)
    @changes_applied = changes_so_far
  }

  if @islands[from] == @islands[target] { :route_exists } else { :cut_off }
}

fn find_islands(scenario: Scenario, now: Int) -> Map<Point, Point> {
  radios = scenario.names.keys().filter(radio => scenario.faults.is_up(radio, now))
  var unreached = Coverage(radios, scenario.range), islands = Map<Point, Point>()
  for first in radios {
    if islands.has(first) { continue }
    var frontier: List<Point> = [first]
    while frontier.pop() is some(radio) {
      islands[radio] = first
      frontier.append(unreached.remove_around(radio))
    }
  }

  islands
}
