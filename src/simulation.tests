// First come runs of small scripts, then comparisons with the model in worlds.tests, and last the
// promises of delivery, which are judged from the map.
import ./aims { Aim }
import ./forwarding { Failure }
import ./geometry { Point }
import ./maps { at, in_range, reachable }
import ./model
import ./named_maps { diamond, fence, row, square }
import ./scenario { Send }
import ./script
import ./worlds { Fault, Kind, Trip, Variation, World }

test "a packet is lost with a radio that crashes while it holds it" {
  [ending] =
    run(script.parse("{diamond}\nsend A to D at 3\ncrash B from 4")) else panic("one packet")
  expect ending.outcome == :holder_down and ending.journey.holder() == at(4, 0)
}

test "of two packets in one tick, the first finds a crashed radio and the second avoids it" {
  endings = run(script.parse("{diamond}\nsend A to D at 3\nsend A to D at 3\ncrash B from 1"))
  expect endings.map(ending => ending.outcome) == [:delivered, :delivered]
  expect endings.map(ending => ending.journey.silences.size) == [1, 0]
}

test "packets whose waits end take their turns in the script's order" {
  // Both reach B at tick 11, where only the first finds that C has crashed.
  lines = """
    {row}
    hold packets
    lose B to A from 0 until 5
    crash C from 11
    send A to C at {each(1, 10)}
    send A to C at 5
    """

  endings = run(script.parse(lines))
  expect endings.map(ending => (ending.journey.number, ending.journey.silences.size))
    == [(0, 1), (1, 0)]
}

test "a walk can change boundary with no beacon lost, if the radio where it got stuck crashes" {
  // The first packet makes U forget S, just before U deals with the second.
  endings = run(script.parse("{fence}\ncrash S from 1\nsend U to S at 1\nsend S to T at 0"))
  walker = endings.first_where(ending => ending.journey.number == 1) else panic("it ends")
  expect walker.journey.hops.map(hop => hop.event) == [none, :changed_boundary, none]
  expect walker.outcome == :delivered
}

test "one crash can fail a walk that has a route, until the radios around it have noticed" {
  radios = "range 5\nradio S 0 0\nradio U -1 -2\nradio W -3 2\nradio V -5 1\nradio T -5 2\n"

  // U sets its link to V aside for as long as it believes in W, and never tries W.
  endings = run(script.parse("{radios}crash W from 1\nsend S to T at 1\nsend S to T at 30"))
  expect endings.map(ending => ending.outcome) == [:dropped(:boundary_walked), :delivered]
}

test "a radio that has just restarted passes packets on" {
  sends = "send A to D at 3\nsend A to D at 9"
  endings = run(script.parse("{diamond}\ncrash B from 1 until 2\n{sends}"))
  expect endings.map(ending => ending.outcome) == [:delivered, :delivered]
}

fn trip_around_square(lines: Str) -> (Text, Outcome) {
  parsed = script.parse("{square}\n{lines}")
  ending = run(parsed).first_where(ending => ending.journey.number == 0) else panic("it ends")
  path = [ending.journey.send.source] + ending.journey.hops.map(hop => hop.to)
  (path.map(radio => parsed.name(radio)).join(""), ending.outcome)
}

test "no second round begins if its first link doesn't answer" {
  // On a second round, A would take the packet at its second visit. As it is, the walk circles,
  // starts again at D, and has its second round from there.
  expect trip_around_square("send C near 2 2 at 0\ncrash B from 4")
    == ("CBADCDADCDADCDA", :delivered)
}

test "on a second round the best radio needs neither a hop nor a neighbor" {
  restart = "crash A from 3 until 4\nlose B to A from 3\nlose D to A from 3"
  expect trip_around_square("send C near 2 2 at 0\n{each("hops 6", restart)}")
    == ("CBADCBA", :delivered)
}

test "on a first round the best radio needs a neighbor" {
  restart = "crash A from 1 until 2\nlose B to A from 1\nlose D to A from 1"
  expect trip_around_square("send A near 2 2 at 0\n{restart}") == ("ADCBA", :dropped(:no_neighbors))
}

test "the best radio needs a hop if it has to try a neighbor before it finds the boundary walked" {
  // Only A ever hears E, at tick 4, and E crashes before the packet is back at A.
  lines = """
    send A near 2 2 at 1
    beacons every 4
    radio E 1 1
    lose E from 0 until 4
    lose E to B from 0
    lose E to D from 0
    crash E from 5
    """

  expect trip_around_square("{lines}\nhops 5") == ("ADCBA", :delivered)
  expect trip_around_square("{lines}\nhops 4") == ("ADCBA", :dropped(:out_of_hops))
}

test "the best radio waits on a first round, and not on a second" {
  first = "crash A from 1 until 2\nlose B to A from 1 until 5\nlose D to A from 1 until 5"
  expect trip_around_square("hold packets\nsend A near 2 2 at 0\n{first}") == ("ADCBA", :delivered)

  // If it waited here, the last crash would lose the packet.
  second = "crash A from 3 until 4\nlose B to A from 3\nlose D to A from 3\ncrash A from 9"
  expect trip_around_square("hold packets\nsend C near 2 2 at 0\n{second}")
    == ("CBADCBA", :delivered)
}

test "a closer radio ends a second round, and the next walk has two rounds of its own" {
  closer = "radio E 3 1\nradio F 3 3\nlose E from 0 until 5\nlose F from 0 until 5"
  expect trip_around_square("send D near 2 2 at 0\nbeacons every 5\n{closer}")
    == ("DCBADCFEADFE", :delivered)
}

fn simulated_trips(world: World) -> List<Trip> {
  endings = run(script.parse(world.script())).sorted_by(ending => ending.journey.number)
  endings.map(ending => {
    journey = ending.journey
    Trip {
      send: journey.send,
      hops: journey.hops,
      silences: journey.silences,
      waits: journey.waits,
      outcome: ending.outcome,
    }
  })
}

// Returns the trips on which they agree.
fn expect_model_trips(world: World) -> List<Trip> {
  trips = world.play()
  expect simulated_trips(world) == trips
  trips
}

test "matches a model that takes every tick in turn" (seed: u32) {
  for world in worlds.assortment(seed) { _ = expect_model_trips(world) }
}

// Generated seeds may miss the rare cases, so these are fixed. Returns the trips that are of
// interest, which have to have every outcome among them.
fn expect_every_outcome(variation: Variation, is_of_interest: fn(Trip) -> Bool) -> List<Trip> {
  var seen = List<Trip>()
  for kind in Kind.all {
    for seed in 0..100 {
      seen.append(expect_model_trips(worlds.draw(kind, variation, seed)).filter(is_of_interest))
    }
  }

  outcomes = Failure.all.map(failure => Outcome.dropped(failure)) + [:delivered, :holder_down]
  for outcome in outcomes { expect seen.any(trip => trip.outcome == outcome) }
  seen
}

test "matches the model on maps that have every outcome, and repeated changes of boundary" {
  seen = expect_every_outcome(:basic, trip => trip.send.aim is :exact)
  expect seen.any(trip => trip.hops.count(hop => hop.event == :changed_boundary) >= 2)
  expect seen.any(trip => trip.silences.size >= 2)
  expect seen.any(trip => trip.hops.count(hop => hop.event == :started_again) >= 2)
  expect seen.any(trip => {
    trip.hops.any(
      hop => hop.event == :started_again and trip.silences.any(silence => silence.at == hop.at)
    )
  })
}

test "matches the model on maps where packets for the nearest radio have every outcome" {
  seen = expect_every_outcome(:any_aim, trip => trip.send.aim is :nearest)
  expect seen.any(
    trip => trip.outcome == :delivered and trip.hops.any(hop => hop.event == :changed_boundary)
  )
}

test "matches the model on maps where packets wait, and then have every outcome" {
  seen = expect_every_outcome(:power_cut, trip => not trip.waits.is_empty())
  expect seen.any(trip => trip.waits.size >= 2)
  expect seen.any(trip => trip.silences.any(silence => silence.at == trip.waits[0].from))
}

test "matches the model wherever a crash and a neighbor's fault fall around a wait" {
  (a, b) = (at(0, 0), at(2, 0))
  var world = World { radios: [a, b], range: 2, interval: 3, hop_limit: 9, holds_packets: true }
  (crash_at, from) = (each(1..=10), each(0..=4))
  world.crashes.push(Fault { radio: a, from: crash_at, until: crash_at + 1 })
  until: Int? = each(some(from + 1), some(9), none)
  fault = Fault { radio: b, from, until }
  if each(true, false) { world.crashes.push(fault) } else { world.losses.push(fault) }

  // The later a packet is sent, the earlier it is in the script.
  for now in reverse 0..14 { world.sends.push(Send { source: a, target: b, at: now }) }
  _ = expect_model_trips(world)
}

test "matches the model wherever a neighbor's fault falls around a restart" {
  (a, b, c) = (at(0, 0), at(2, 0), at(1, 1))
  (restart, from, length) = (each(2..=6), each(0..=7), each(1, 2, 12))
  var world = World { radios: [a, b, c], range: 2, interval: 3, hop_limit: 9 }
  world.crashes.push(Fault { radio: a, from: 1, until: restart })
  fault = Fault { radio: b, from, until: from + length }
  if each(true, false) { world.crashes.push(fault) } else { world.losses.push(fault) }

  // With few packets, the answers and several periods' beacons are delivered together.
  for now in 0..24 by each(1, 11) {
    for (source, target) in [(a, b), (b, a), (c, b)] {
      world.sends.push(Send { source, target, at: now })
    }
  }

  _ = expect_model_trips(world)
}

// The model's floats can't judge a huge map, but stretching a map changes none of its decisions.
test "paths are the same on a map that's stretched to the limits, and listed backward" (seed: u32) {
  for kind in Kind.all {
    world = worlds.draw(kind, :basic, seed)
    huge = World {
      ..world,
      radios: world.radios.reversed().map(stretched),
      range: world.range * stretch,
      crashes: world.crashes.map(stretched_fault),
      losses: world.losses.map(stretched_fault),
      sends: world.sends.map(send => {
        Send { ..send, source: stretched(send.source), target: stretched(send.target) }
      }),
    }

    expect simulated_trips(huge).map(trip => (trip.path(), trip.outcome))
      == world.play().map(trip => (trip.path().map(stretched), trip.outcome))
  }
}

const stretch = 25_000_000  // Drawn coordinates go up to 40.

fn stretched(point: Point) -> Point { at(point.x * stretch, point.y * stretch) }

fn stretched_fault(fault: Fault) -> Fault {
  Fault { ..fault, radio: stretched(fault.radio), listener: fault.listener.map(stretched) }
}

// Once a drawn map's faults are over, its packets are sent again with this aim. Returns the trips
// with that aim from then on, each with the radios that a chain leads to from its sender.
fn healed_trips(seed: Int, aim: Aim) -> List<(Trip, List<Point>)> {
  var world = World { ..worlds.draw(:crowded, :basic, seed), hop_limit: 1000 }
  last_fault_ends = (world.crashes + world.losses).filter_map(fault => fault.until).max() else 0
  healed_at = last_fault_ends.round_up(world.interval)
  world.sends.append(world.sends.map(send => Send { ..send, aim, at: healed_at }))
  simulated_trips(world)
    .filter(trip => trip.send.aim == aim and trip.send.at >= healed_at)
    .map(trip => (trip, reachable(world.radios, trip.send.source, world.range * world.range)))
}

test "from the first beacons after the last fault, every route is found again" (seed: u32) {
  for (trip, reached) in healed_trips(seed, :exact) {
    expect (trip.outcome == :delivered) == reached.has(trip.send.target)
  }
}

test "once the faults are over, connected senders all reach the same nearest radio" (seed: u32) {
  for (trip, reached) in healed_trips(seed, :nearest) {
    expect trip.holder() == model.nearest(reached, trip.send.target)
    expect (trip.outcome == :delivered)
      == (reached.size > 1 or trip.send.source == trip.send.target)
  }
}

// No radio can see that a boundary has changed behind a packet. So one may still go astray, but
// only if the radio where it got stuck would send it the same way again.
test "radios that wake never cost a packet its route, if any radio could have noticed" {
  set_time_limit(120s)
  for seed in 0..1000 {
    world = worlds.draw(:waking, :basic, seed)
    for trip in simulated_trips(world).filter(trip => trip.holder() != trip.send.target) {
      stuck_at = trip.hops.last()?.stuck_at else panic("only a walk can go astray")
      known = in_range(world.radios, stuck_at, world.range * world.range)
      expect trip.hops.first_where(hop => hop.stuck_at == stuck_at)?.to
        == model.first_end(stuck_at, known, trip.send.target)
      expect trip.outcome
        == if trip.send.aim is :nearest { Outcome.delivered } else { :dropped(:boundary_walked) }
    }
  }
}
