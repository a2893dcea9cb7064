import ./maps { at, reachable }
import ./model
import ./scenario { Send }
import ./script
import ./worlds { Trip, World, name }

fn names(radios: [Point]) -> Text { radios.map(name).join(" ") }

fn target_name(world: World, trip: Trip) -> Text {
  target = trip.send.target
  if world.radios.has(target) { name(target) } else { "({target.x}, {target.y})" }
}

// A detour is found from the path: it lasts until the first radio that's closer, if there is one.
fn expected_detours(trip: Trip) -> List<Text> {
  stops = trip.path()
  squares = stops.map(stop => maps.squared_distance(stop, trip.send.target))
  var lines = List<Text>(), end = 0
  while end < trip.hops.size {
    start = end
    end += 1
    if trip.hops[start].stuck_at is none { continue }

    while end < trip.hops.size and squares[end] >= squares[start] { end += 1 }
    var line = "detour: stuck at {name(stops[start])}, walked {names(stops[start..end + 1])}"
    for index in start..end {
      (event, holder) = (trip.hops[index].event, name(stops[index]))
      if event == :started_again { line += ", started again at {holder}" }
      if event == :changed_boundary { line += ", changed boundary at {holder}" }
    }

    lines.push(
      if squares[end] < squares[start] {
        "{line}, closer at {name(stops[end])} (squared distance {squares[end]} < {squares[start]})"
      } else {
        "{line}, never closer (squared distance {squares[start]})"
      }
    )
  }

  lines
}

fn nearest_working(world: World, trip: Trip) -> Point {
  up = world.radios.filter(radio => world.is_up(radio, trip.last_tick()))
  model.nearest(up, trip.send.target)
}

fn went_to_another(world: World, trip: Trip) -> Bool {
  trip.send.aim is :nearest
    and trip.outcome == :delivered
    and trip.holder() != nearest_working(world, trip)
}

fn expected_finding(world: World, trip: Trip, now: Int) -> Text {
  target = target_name(world, trip)
  up = world.radios.filter(radio => world.is_up(radio, now))
  reached = reachable(up, trip.holder(), world.range * world.range)
  if trip.send.aim is :within(limit) {
    inside = up.filter(radio => maps.squared_distance(radio, trip.send.target) <= limit * limit)
    if inside.is_empty() { return "no working radio was within {limit} of {target}" }
    article = if inside.any(radio => reached.has(radio)) { "a" } else { "no" }
    return "{article} chain of working radios led from {name(trip.holder())} to within {limit} of {target}"
  }

  if trip.send.aim is :nearest {
    nearest = nearest_working(world, trip)
    opening = "the nearest working radio was {name(nearest)}"
    if nearest == trip.holder() { return opening }
    article = if reached.has(nearest) { "a" } else { "no" }
    return "{opening}, and {article} chain of working radios led from {name(trip.holder())} to {name(nearest)}"
  }

  if not world.radios.has(trip.send.target) { return "no radio stands at {target}" }
  if not up.has(trip.send.target) { return "{target} was down" }

  article = if reached.has(trip.send.target) { "a" } else { "no" }
  "{article} chain of working radios led from {name(trip.holder())} to {target}"
}

fn expected_ending(world: World, trip: Trip) -> List<Text> {
  (holder, now) = (name(trip.holder()), trip.last_tick())
  time = "at tick {now} after {trip.hops.size} {if trip.hops.size == 1 { "hop" } else { "hops" }}"
  match trip.outcome else panic("every trip has ended") {
    :delivered if trip.send.aim is :exact => ["delivered {time}"]
    :delivered => {
      squared = maps.squared_distance(trip.holder(), trip.send.target)
      line = "delivered to {holder} {time} (squared distance {squared})"
      if not went_to_another(world, trip) { return [line] }
      [line, "on the map: {expected_finding(world, trip, now)}"]
    }
    :holder_down => ["failed {time}: {holder} was down when it had the packet"]
    :dropped(failure) => {
      reason = match failure {
        :out_of_hops => "the hop limit ran out at {holder}"
        :no_neighbors => "{holder} knew of no neighbor"
        :boundary_walked => "{holder} found that the whole boundary had been walked"
        :circling => "{holder} found that the walk was going in circles"
      }

      ["failed {time}: {reason}", "on the map: {expected_finding(world, trip, now)}"]
    }
  }
}

fn expected_text(world: World) -> Text {
  trips = world.play()
  var out = ""
  for index, trip in trips {
    lead_in = match trip.send.aim {
      :exact => ""
      :within(limit) => "within {limit} of "
      :nearest => "the radio nearest "
    }

    ends = "{name(trip.send.source)} to {lead_in}{target_name(world, trip)}"
    out += "packet {index + 1}: {ends}, sent at tick {trip.send.at}\n  path: {names(trip.path())}\n"
    tries = trip.silences.map(silence => {
      "no answer: {name(silence.sender)} tried {name(silence.neighbor)} at tick {silence.at}"
    })

    waits = trip.waits.map(wait => {
      "waited: at {name(wait.radio)} from tick {wait.from} until tick {wait.until}"
    })

    for line in expected_detours(trip) + tries + waits + expected_ending(world, trip) {
      out += "  {line}\n"
    }

    out += "\n"
  }

  failed = trips.count(trip => trip.outcome != :delivered)
  astray = trips.count(trip => went_to_another(world, trip))
  aside = if astray == 0 { "" } else { " ({astray} not to the nearest)" }
  out + "{trips.size} packets: {trips.size - failed} delivered{aside}, {failed} failed\n"
}

fn expect_model_report(world: World) {
  parsed = script.parse(world.script())
  expect text(parsed, simulation.run(parsed)) == expected_text(world)
}

test "the whole report is the one that the model gives" (seed: u32) {
  for world in worlds.assortment(seed) { expect_model_report(world) }
}

test "the report matches the model when every kind of number in it is over 999" {
  (shore, island) = (at(0, 0), at(5000, 5000))
  var sends: List<Send> = [Send { source: shore, target: at(-1000, -1000), at: 0 }]
  for target in [shore, island] {
    sends.grow_by(1000, Send { source: island, target, at: 1000 })
  }

  radios = List.filled_by(501, x => at(x, 0)) + [island]
  expect_model_report(World { radios, range: 1, interval: 5000, hop_limit: 5000, sends })
}
