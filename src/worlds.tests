// Drawn scenarios, and a plain simulation of them that takes every tick in turn and sends every
// beacon. Like model.tests, which makes its decisions, it calls none of the program's code.
import random { Rng }
import ./aims { Aim }
import ./draws { pick, scatter, spot }
import ./geometry { Point }
import ./journey { Hop, Outcome, Silence, Wait, WalkEvent }
import ./maps { at, grid, in_range, reachable, squared_distance }
import ./model { Detour }
import ./scenario { Send }

pub data Fault { radio: Point, listener: Point? = none, from: Int, until: Int? = none }

pub data World {
  radios: List<Point>,
  range: Int,
  interval: Int,
  hop_limit: Int,
  holds_packets: Bool = false,
  crashes: List<Fault> = [],
  losses: List<Fault> = [],
  sends: List<Send> = [],
}

pub data Trip {
  send: Send,
  hops: List<Hop> = [],
  silences: List<Silence> = [],
  waits: List<Wait> = [],
  outcome: Outcome? = none,
}

pub fn Trip.path(self) -> List<Point> { [@send.source] + @hops.map(hop => hop.to) }
pub fn Trip.holder(self) -> Point { @hops.last()?.to else @send.source }

// Each hop takes a tick, and each wait takes its own length.
pub fn Trip.last_tick(self) -> Int {
  @send.at + @hops.size + @waits.sum(wait => wait.until - wait.from)
}

// For each neighbor that a radio knows, how many of its beacons in a row have been missed.
type Table = Map<Point, Int>

fn Fault.applies(self, radio: Point, now: Int) -> Bool {
  @radio == radio and @from <= now < (@until else now + 1)
}

pub fn World.is_up(self, radio: Point, now: Int) -> Bool {
  not @crashes.any(crash => crash.applies(radio, now))
}

fn World.hears(self, listener: Point, sender: Point, now: Int) -> Bool {
  @is_up(sender, now) and not @losses.any(loss => {
    loss.applies(sender, now) and (loss.listener is none or loss.listener == listener)
  })
}

pub fn World.play(self) -> List<Trip> {
  var trips = @sends.map(send => Trip { send })
  var detours: List<Detour?> = List.filled(trips.size, none)
  var held_since: List<Int?> = List.filled(trips.size, none)
  var tables = Map.of(@radios, here => (here, Table()))
  var now = 0
  while trips.any(trip => trip.outcome is none) {
    for here in @radios { @listen(here, edit tables[here], now) }
    for number, edit trip in trips {
      if trip.outcome is not none or now < trip.send.at { continue }
      here = trip.holder()
      if held_since[number] is some(from) {
        if @is_up(here, now) and tables[here].is_empty() {
          // A wait that turns out to be endless is recorded as a failure where it began.
          if now > max(from, @last_change()) + @interval { trip.outcome = :dropped(:no_neighbors) }
          continue
        }

        trip.waits.push(Wait { radio: here, from, until: now })
        held_since[number] = none
      }

      trip.outcome = @step(edit trip, edit detours[number], edit tables[here], now)
      if @holds_packets and trip.outcome == :dropped(:no_neighbors) {
        trip.outcome = none
        held_since[number] = now
      }
    }

    now += 1
  }

  trips
}

// After this tick, every period's beacons are the same.
fn World.last_change(self) -> Int {
  (@crashes + @losses).map(fault => fault.until else fault.from).max() else 0
}

fn World.listen(self, here: Point, edit missed: Table, now: Int) {
  if not @is_up(here, now) {
    missed.clear()
  } else if now % @interval == 0 {
    for sender in in_range(@radios, here, @range * @range) {
      if @hears(here, sender, now) {
        missed[sender] = 0
      } else if missed.has(sender) {
        missed[sender] += 1
      }
    }

    missed.retain((_, count) => count < 3)
  } else if not @is_up(here, now - 1) {
    // It has just restarted, so it asks for beacons.
    for sender in in_range(@radios, here, @range * @range) {
      if @hears(here, sender, now) { missed[sender] = 0 }
    }
  }
}

fn World.step(
  self,
  edit trip: Trip,
  edit detour: Detour?,
  edit missed: Table,
  now: Int,
) -> Outcome? {
  here = trip.holder()
  if not @is_up(here, now) { return :holder_down }
  if here == trip.send.target { return :delivered }
  if trip.send.aim is :within(limit) and squared_distance(here, trip.send.target) <= limit * limit {
    return :delivered
  }

  loop {
    move = if trip.send.aim is :nearest {
      model.next_move_near(here, missed.keys(), trip.send.target, detour)
    } else {
      model.next_move(here, missed.keys(), trip.send.target, detour)
    }

    if move != :keep and trip.hops.size == @hop_limit { return :dropped(:out_of_hops) }
    match move {
      :keep => return :delivered
      :give_up(failure) => return :dropped(failure)
      :pass(to, next) if @is_up(to, now) => {
        event: WalkEvent? = if next?.stand_ins == [here] and detour?.stand_ins == [] {
          :started_again
        } else if (next?.changes else 0) > (detour?.changes else 0) {
          :changed_boundary
        } else {
          none
        }

        trip.hops.push(Hop { to, at: now, stuck_at: next?.stuck_at, event })
        detour = next
        return none
      }
      :pass(to, _) => {
        _ = missed.swap_remove(to)
        trip.silences.push(Silence { sender: here, neighbor: to, at: now })
      }
    }
  }
}

pub fn name(radio: Point) -> Text { "r{radio.x},{radio.y}" }

pub fn World.script(self) -> Text {
  var text = "range {@range}\nbeacons every {@interval}\nhops {@hop_limit}\n"
  if @holds_packets { text += "hold packets\n" }
  for radio in @radios { text += "radio {name(radio)} {radio.x} {radio.y}\n" }
  for crash in @crashes { text += "crash {crash.words()}\n" }
  for loss in @losses { text += "lose {loss.words()}\n" }
  for send in @sends {
    place = "{send.target.x} {send.target.y}"
    words = match send.aim {
      :exact => "to {place}"
      :within(distance) => "to {place} within {distance}"
      :nearest => "near {place}"
    }

    text += "send {name(send.source)} {words} at {send.at}\n"
  }

  text
}

fn Fault.words(self) -> Text {
  listener = if @listener is some(radio) { " to {name(radio)}" } else { "" }
  until = if @until is some(tick) { " until {tick}" } else { "" }
  "{name(@radio)}{listener} from {@from}{until}"
}

// Each kind of map is drawn by the function of its name.
pub type Kind = crowded | scattered | lakeside | waking

// Each variation adds to the one before, on the same map.
pub type Variation =
  | basic
  | any_aim    // Packets are of every kind.
  | power_cut  // Radios hold packets, and many know nobody for a while.

pub fn draw(kind: Kind, variation: Variation, seed: Int) -> World {
  var rng = random.new(seed)
  var world = match kind {
    :crowded => crowded(edit rng)
    :scattered => scattered(edit rng)
    :lakeside => lakeside(edit rng)
    :waking => waking(edit rng)
  }

  if variation is :any_aim | :power_cut { world.vary_aims(seed) }
  if variation is :power_cut { world.cut_power(seed) }
  world
}

// Every kind of map, in every variation.
pub fn assortment(seed: Int) -> List<World> {
  Kind.all.flat_map(kind => Variation.all.map(variation => draw(kind, variation, seed)))
}

fn World.vary_aims(edit self, seed: Int) {
  var rng = random.new(seed)
  for edit send in @sends {
    choices: List<Aim> = [:exact, :within(rng.below(2 * @range)), :nearest, :nearest]
    send.aim = choices[rng.below(choices.size)]
  }
}

// A few radios never come back.
fn World.cut_power(edit self, seed: Int) {
  var rng = random.new(seed)
  @holds_packets = true
  for radio in @radios {
    if rng.chance(0.5) {
      @losses.push(Fault { radio, from: 0, until: rng.between(1, 40) })
    }

    from = rng.between(15, 25)
    until: Int? = if rng.chance(0.1) { none } else { from + rng.between(1, 20) }
    if rng.chance(0.8) { @crashes.push(Fault { radio, from, until }) }
  }
}

// Ties, straight lines and low hop limits, with tables that keep changing.
fn crowded(edit rng: Rng) -> World {
  radios = grid(5, 5, rng.below(1 << 25) | 1)
  var world = World { radios, range: 2, interval: rng.between(1, 8), hop_limit: rng.below(40) }
  world.add_passing_faults(edit rng)
  world.add_sends(edit rng, grid(5, 5, 0x1ff_ffff))
  world
}

// Long links, and radios that are never heard, so that links cross and walks go astray.
fn scattered(edit rng: Rng) -> World {
  count = rng.between(6, 20)
  radios = scatter(edit rng, count, limit: 12)
  var world = World {
    radios,
    range: rng.between(8, 24),
    interval: rng.between(4, 16),
    hop_limit: 99,
  }

  for radio in radios {
    if rng.chance(0.3) { world.losses.push(Fault { radio, from: 0 }) }
    for listener in rng.sample(radios, 2) {
      if listener != radio { world.losses.push(Fault { radio, listener, from: 0 }) }
    }
  }

  world.add_passing_faults(edit rng)
  targets = radios + List.filled_by(20, _ => spot(edit rng, 40))
  world.add_sends(edit rng, targets)
  world
}

// Packets set out for the middle of a lake from the nearest radio, which is never heard. Links
// across the water then cut their line, and make them change boundary.
fn lakeside(edit rng: Rng) -> World {
  source = pick(edit rng, [at(-20, 0), at(0, 20), at(12, -16)])
  var radios: List<Point> = [source]
  for _ in 0..rng.between(10, 30) {
    radio = spot(edit rng, 24)
    if squared_distance(radio, at(0, 0)) >= 400 { radios.push_unique(radio) }
  }

  var world = World { radios, range: 40, interval: 10, hop_limit: 99 }
  for radio in radios {
    for listener in radios {
      is_lost = radio == source or rng.chance(0.6)
      if is_lost and listener != radio { world.losses.push(Fault { radio, listener, from: 0 }) }
    }
  }

  world.sends = List.filled_by(10, _ => Send { source, target: spot(edit rng, 2), at: 0 })
  world
}

// Some radios wake together at a tick of beacons, so every table is true at every tick. Each packet
// is for a radio that it can reach without them.
fn waking(edit rng: Rng) -> World {
  count = rng.between(8, 30)
  radios = scatter(edit rng, count, limit: 9)
  var world = World { radios, range: 5, interval: 10, hop_limit: 1000 }
  (late, awake) = (radios[..radios.size / 4], radios[radios.size / 4..])
  world.crashes = late.map(radio => Fault { radio, from: 0, until: 10 })
  for source in awake {
    for target in reachable(awake, source, 25) {
      aim: Aim = if rng.chance(0.5) { :exact } else { :nearest }
      world.sends.push(Send { source, target, aim, at: rng.between(4, 9) })
    }
  }

  world
}

fn World.add_passing_faults(edit self, edit rng: Rng) {
  for _ in 0..rng.below(20) {
    (radio, listener, from) = (pick(edit rng, @radios), pick(edit rng, @radios), rng.below(60))
    fault = Fault { radio, from, until: from + rng.between(1, 30) }
    if rng.chance(0.4) {
      @crashes.push(fault)
    } else if radio == listener or rng.chance(0.5) {
      @losses.push(fault)
    } else {
      @losses.push(Fault { ..fault, listener })
    }
  }
}

fn World.add_sends(edit self, edit rng: Rng, targets: [Point]) {
  for _ in 0..40 {
    (source, target) = (pick(edit rng, @radios), pick(edit rng, targets))
    @sends.push(Send { source, target, at: rng.below(60) })
  }
}
