import random
import ./draws { spot }
import ./laps { Lap, Link }
import ./maps { at, squared_distance }

const packet = Packet { target: at(10, 0), hops_left: 5 }

test "a neighbor is forgotten after three missed beacons, and learned again from one" {
  var radio = Radio.new(at(0, 0))
  radio.hear(0, [at(1, 0)])
  radio.hear(1, [])
  radio.hear(2, [])
  expect radio.neighbors() == [at(1, 0)]
  radio.hear(3, [])
  expect radio.neighbors().is_empty()
  radio.hear(4, [at(1, 0)])
  expect radio.neighbors() == [at(1, 0)]
}

test "a silent neighbor is forgotten, and costs the packet no hop" {
  var radio = Radio.new(at(0, 0))
  radio.hear(0, [at(1, 0), at(2, 0), at(3, 0)])
  expect radio.handle(packet, to => to == at(1, 0)) == Handling {
    decision: :forward(at(1, 0), Packet { ..packet, hops_left: 4 }),
    silent: [at(3, 0), at(2, 0)],
  }

  expect radio.neighbors() == [at(1, 0)]
}

test "a radio whose neighbors are all silent drops the packet" {
  var radio = Radio.new(at(0, 0))
  radio.hear(0, [at(1, 0), at(-1, 0)])
  expect radio.handle(packet, _ => false)
    == Handling { decision: :drop(:no_neighbors), silent: [at(1, 0), at(-1, 0)] }
}

// What the rules say: after each try that gets no answer, the radio decides again.
fn handled_plainly(here: Point, table: [Point], held: Packet, working: [Point]) -> Handling {
  var silent = List<Point>()
  loop {
    decision = forwarding.decide(here, table.filter(other => not silent.has(other)), held)
    :forward(to, _) = decision else return Handling { decision, silent }
    if working.has(to) { return Handling { decision, silent } }
    silent.push(to)
  }
}

// A walk that has come to (0, 0), and may have been there before.
fn drawn_walk(edit rng: random.Rng, table: [Point]) -> forwarding.Walk {
  ends = rng.sample(table, 3)
  (stuck_at, stand_in) = (spot(edit rng, 4), spot(edit rng, 2))
  link = Link { from: at(0, 0), to: ends[0] }
  forwarding.Walk {
    stuck_at,
    came_from: ends[1],
    lap: Lap.new(link, 7).extended(Link { ..link, to: ends[2] }, 6),
    best: if rng.chance(0.5) { stuck_at } else { at(0, 0) },
    is_second_round: rng.chance(0.2),
    stand_in: if rng.chance(0.3) { stand_in } else { none },
  }
}

test "a long run of silent neighbors is tried just as if the radio decided again after each" (
  seed: u32,
) {
  var rng = random.new(seed), table = List<Point>()
  (here, hole) = (at(0, 0), rng.below(50))
  while table.size < 120 {
    other = spot(edit rng, 9)
    if squared_distance(here, other) > hole { table.push_unique(other) }
  }

  for _ in 0..10 {
    var held = Packet { target: spot(edit rng, 12), hops_left: 5 }
    if rng.chance(0.5) { held.aim = :nearest }
    if rng.chance(0.7) { held.walk = drawn_walk(edit rng, table) }
    working = rng.sample(table, rng.below(4))
    var radio = Radio.new(here)
    radio.hear(0, table)
    expect radio.handle(held, to => working.has(to)) == handled_plainly(here, table, held, working)
  }
}
