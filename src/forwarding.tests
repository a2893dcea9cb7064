import graph
import random
import ./draws { scatter, spot }
import ./maps { at, grid, in_range }
import ./model

const packet = Packet { target: at(10, 0), hops_left: 5 }

test "a packet goes to the neighbor nearest its target, and spends a hop" {
  expect decide(at(0, 0), [at(1, 0), at(3, 1), at(-1, 0)], packet)
    == :forward(at(3, 1), Packet { ..packet, hops_left: 4 })
}

test "a tie goes the same way whatever the order" {
  expect decide(at(0, 0), [at(3, 1), at(3, -1)], packet) is :forward(Point { x: 3, y: -1 }, _)
  expect decide(at(0, 0), [at(3, -1), at(3, 1)], packet) is :forward(Point { x: 3, y: -1 }, _)
}

test "a tie goes to the west before it goes to the south" {
  diagonal = Packet { ..packet, target: at(5, 5) }
  expect decide(at(0, 0), [at(1, 2), at(2, 1)], diagonal) is :forward(Point { x: 1, y: 2 }, _)
  expect decide(at(0, 0), [at(2, 1), at(1, 2)], diagonal) is :forward(Point { x: 1, y: 2 }, _)
}

test "a packet may use its last hop to arrive" {
  spent = Packet { ..packet, hops_left: 0 }
  expect decide(at(10, 0), [], spent) == :deliver
  expect decide(at(9, 0), [at(10, 0)], spent) == :drop(:out_of_hops)
}

test "a radio that knows nobody drops the packet" {
  expect decide(at(0, 0), [], packet) == :drop(:no_neighbors)
}

// Where a packet was carried, and why it was dropped if it was.
data Carried { path: List<Point>, failure: Failure? = none }

// Carries a packet to its end, where `neighbors` gives each radio's table.
fn carry(
  from: Point,
  target: Point,
  neighbors: fn(Point) -> List<Point>,
  aim: Aim = :exact,
) -> Carried {
  var path: List<Point> = [from], here = from, held = Packet { target, aim, hops_left: 1000 }
  loop {
    match decide(here, neighbors(here), held) {
      :deliver => return Carried { path }
      :drop(failure) => return Carried { path, failure }
      :forward(to, next) => {
        path.push(to)
        here = to
        held = next
      }
    }
  }
}

test "a walk goes around a gap" {
  radios = [at(0, 0), at(0, 1), at(0, 2), at(1, 2), at(2, 2), at(2, 1), at(2, 0)]
  expect carry(at(0, 0), at(2, 0), here => in_range(radios, here, 1)) == Carried { path: radios }
}

test "a walk in a straight line turns back at a dead end, and passes where it got stuck" {
  radios = [at(0, 0), at(0, 1), at(0, -1), at(0, -2), at(1, -2), at(2, -2), at(2, -1), at(2, 0)]
  expect carry(at(0, 0), at(2, 0), here => in_range(radios, here, 1))
    == Carried { path: [at(0, 0), at(0, 1), at(0, 0)] + radios[2..] }
}

test "a point that's exactly as close doesn't end a walk" {
  lap = Lap.new(Link { from: at(5, 0), to: at(5, 1) }, 6)
  (stuck_at, entered_at) = (at(5, 0), geometry.start_of_line)
  walk = Walk { stuck_at, came_from: at(5, 1), entered_at, lap, best: stuck_at }

  neighbors = [at(5, 1), at(8, 3)]
  expect decide(at(6, 3), neighbors, Packet { ..packet, walk }) is :forward(_, tied)
    and tied.walk?.stuck_at == at(5, 0)
  expect decide(at(7, 3), neighbors, Packet { ..packet, walk }) is :forward(_, closer)
    and closer.walk is none
}

test "a walk gives up after one lap" {
  radios = [at(0, 0), at(0, 1), at(-1, 1), at(-1, 0)]
  expect carry(at(0, 0), at(9, 0), here => in_range(radios, here, 1))
    == Carried { path: radios + [at(0, 0)], failure: :boundary_walked }
}

// Nobody has heard the radio at (0, 0), so the four around it keep a fence of links that shuts it
// in.
const fence: List<Point> = [at(1, 7), at(1, -7), at(-9, -7), at(-9, 7)]

test "a walk moves to the next boundary where a link crosses the line to the target" {
  heard = fence + [at(8, 7), at(10, 0)]
  expect carry(at(0, 0), at(10, 0), here => {
    if here == at(0, 0) { fence } else { in_range(heard, here, 196) }
  }) == Carried { path: [at(0, 0), at(1, 7), at(8, 7), at(10, 0)] }
}

test "a walk doesn't move to the same boundary twice" {
  expect carry(at(0, 0), at(10, 0), here => in_range(fence, here, 196))
    == Carried { path: [at(0, 0), at(1, 7)] + fence.reversed(), failure: :boundary_walked }
}

// A packet for (100, 0) got stuck at (0, 0), and has come from the west to a radio at (20, 61).
// Returns its next hop, and how far east the line to the target enters the boundary that it then
// follows.
fn step_beside_line(others: [Point]) -> (Point, Int) {
  came_from = at(0, 61)
  lap = Lap.new(Link { from: at(0, 0), to: came_from }, 6)
  stuck_at = at(0, 0)
  walk = Walk { stuck_at, came_from, entered_at: geometry.start_of_line, lap, best: stuck_at }
  held = Packet { target: at(100, 0), hops_left: 5, walk }
  :forward(to, next) = decide(at(20, 61), others + [came_from], held) else panic("it goes on")
  entered_at = next.walk?.entered_at else panic("it's still walking")
  (to, 100 * entered_at.behind / (entered_at.behind + entered_at.ahead))
}

test "a link across the line is followed if it leads closer, but not if it leads exactly as close" {
  expect step_beside_line([at(20, -59), at(30, 80)]) == (at(20, -59), 0)
  expect step_beside_line([at(20, -60), at(30, 80)]) == (at(30, 80), 20)
}

test "of several links across the line, the farthest counts, wherever it is in the table" {
  var others: List<Point> = [at(20, -100), at(0, -100), at(30, 80)]
  others.insert(each(0..=3), at(50, -97))
  expect step_beside_line(others) == (at(30, 80), 31)
}

test "a walk that can't get back to its first link stops long before the hop limit" {
  // It starts again the first time that it's back at `near`.
  (near, far) = (at(-1, 0), at(-2, 0))
  expect carry(at(0, 0), at(10, 0), here => in_range([near, far], here, 1))
    == Carried { path: [at(0, 0), near, far, near, far, near], failure: :boundary_walked }
}

test "however many neighbors are missing from the tables, a walk ends by itself" (seed: u32) {
  var rng = random.new(seed)
  radios = grid(5, 5, rng.below(1 << 25))
  tables = Map.of(radios, here => (here, in_range(radios, here, 8).filter(_ => rng.chance(0.6))))
  for from in radios {
    for target in grid(5, 5, 0x1ff_ffff) {
      for aim in [Aim.exact, :nearest] {
        expect carry(from, target, here => tables[here], aim).failure != :out_of_hops
      }
    }
  }
}

// The packet is delivered if there's a route. If there isn't, it gives up, and only after it has
// been as near to the target as any radio that it could reach.
fn check_routes(radios: [Point], squared_range: Int, targets: [Point]) {
  tables = Map.of(radios, here => (here, in_range(radios, here, squared_range)))
  for from in radios {
    reachable = graph.reachable([from], here => tables[here]).keys()
    for target in targets {
      carried = carry(from, target, here => tables[here])
      expected: Failure? = if reachable.has(target) {
        none
      } else if reachable.size == 1 {
        :no_neighbors
      } else {
        :boundary_walked
      }

      expect carried.failure == expected
      expect carried.path.map(point => maps.squared_distance(point, target)).min()
        == reachable.map(point => maps.squared_distance(point, target)).min()
    }
  }
}

test "with true tables every route is found, on every map of a 4 by 3 grid" {
  set_time_limit(120s)
  squared_range = each(1, 2, 4, 5, 8)
  for mask in 0..1 << 12 {
    check_routes(grid(4, 3, mask), squared_range, grid(4, 3, 0xfff))
  }
}

// The larger scale stretches the map to the limits of the coordinates.
test "with true tables every route is found, on scattered maps" (seed: u32, is_huge: Bool) {
  var rng = random.new(seed)
  scale = if is_huge { 125_000_000 } else { 1 }
  radios = scatter(edit rng, 45, limit: 8, scale)
  targets = List.filled_by(5, _ => spot(edit rng, 8 * scale))
  check_routes(radios, rng.between(4, 20) * scale * scale, targets + radios.first_items(10))
}

test "a radio inside the distance takes a packet, even with no hops and no neighbors" {
  spent = Packet { target: at(10, 0), aim: :within(5), hops_left: 0 }
  expect decide(at(7, 4), [], spent) == :deliver
  expect decide(at(7, 4), [at(10, 0)], Packet { ..spent, hops_left: 5 }) == :deliver
  expect decide(at(5, 1), [at(10, 0)], spent) == :drop(:out_of_hops)
}

// Every sender with a neighbor gets to the nearest radio that it can reach, and inside the shortest
// distance that holds that radio, but not inside a shorter one.
fn check_places(radios: [Point], squared_range: Int, places: [Point]) {
  tables = Map.of(radios, here => (here, in_range(radios, here, squared_range)))
  for from in radios.filter(radio => not tables[radio].is_empty()) {
    reachable = graph.reachable([from], here => tables[here]).keys()
    for place in places {
      nearest = model.nearest(reachable, place)
      carried = carry(from, place, here => tables[here], :nearest)
      expect carried.failure is none and carried.path.last() == nearest

      squared = maps.squared_distance(nearest, place)
      enough = if squared == 0 { 0 } else { (squared - 1).isqrt() + 1 }
      for distance in max(enough - 1, 0)..=enough {
        failure = carry(from, place, here => tables[here], :within(distance)).failure
        expect failure == if distance == enough { none } else { some(Failure.boundary_walked) }
      }
    }
  }
}

// The places are on the radios, on their links, between them and all around them.
test "with true tables the nearest radio is found, on every map of a 3 by 3 grid" {
  set_time_limit(120s)
  squared_range = 4 * each(1, 2, 4, 5, 8)
  places = grid(7, 7, (1 << 49) - 1).map(point => at(point.x - 1, point.y - 1))
  for mask in 0..1 << 9 {
    check_places(grid(3, 3, mask).map(point => at(2 * point.x, 2 * point.y)), squared_range, places)
  }
}

test "with true tables the nearest radio is found, around a lake whose shore is full of ties" (
  seed: u32,
  is_huge: Bool,
) {
  var rng = random.new(seed), radios = List<Point>()
  scale = if is_huge { 100_000_000 } else { 1 }
  for x in -10..=10 {
    for y in -10..=10 {
      squared = x * x + y * y
      if squared >= 25 and rng.chance(if squared == 25 { 0.6 } else { 0.08 }) {
        radios.push(at(x * scale, y * scale))
      }
    }
  }

  places = List.filled_by(3, _ => spot(edit rng, 10, scale))
  check_places(radios, rng.between(4, 100) * scale * scale, places + [at(0, 0)])
}
