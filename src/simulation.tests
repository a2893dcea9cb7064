import random
import ./forwarding { Packet }
import ./geometry { Point }
import ./maps { at, grid, in_range }
import ./script

const diamond = "range 5\nradio A 0 0\nradio B 4 0\nradio C 4 3\nradio D 8 0\n"

test "a packet is lost with a radio that crashes while it holds it" {
  [ending] = run(script.parse("{diamond}send A to D at 3\ncrash B from 4")) else panic("one packet")
  expect ending.outcome == :holder_down and ending.journey.holder() == at(4, 0)
}

test "of two packets in one tick, the first finds a crashed radio and the second avoids it" {
  endings = run(script.parse("{diamond}send A to D at 3\nsend A to D at 3\ncrash B from 1"))
  expect endings.map(ending => ending.outcome) == [:delivered, :delivered]
  expect endings.map(ending => ending.journey.silences.size) == [1, 0]
}

test "a walk can change boundary with no beacon lost, if the radio where it got stuck crashes" {
  fence = "range 14\nradio S 0 0\nradio U 1 7\nradio V 1 -7\nradio W 11 10\nradio T 15 0\n"

  // The first packet makes U forget S, just before U deals with the second.
  endings = run(script.parse("{fence}crash S from 1\nsend U to S at 1\nsend S to T at 0"))
  walker = endings.first_where(ending => ending.journey.number == 1) else panic("it ends")
  expect walker.journey.hops.map(hop => hop.changes_gap) == [false, true, false]
  expect walker.outcome == :delivered
}

// The model takes every tick in turn, and sends every beacon. It shares only the decision at each
// radio with the real simulation.
const last_tick = 100

data Fault { radio: Int, listener: Int?, from: Int, until: Int }

data Trip {
  path: List<Point>,
  packet: Packet,
  sent_at: Int,
  silences: Int = 0,
  outcome: Outcome? = none,
}

data World {
  radios: List<Point>,
  interval: Int,
  crashes: List<Fault> = [],
  losses: List<Fault> = [],
  trips: List<Trip> = [],
}

fn World.is_up(self, radio: Point, now: Int) -> Bool {
  not @crashes.any(crash => @radios[crash.radio] == radio and crash.from <= now < crash.until)
}

fn World.hears(self, listener: Point, sender: Point, now: Int) -> Bool {
  @is_up(sender, now) and not @losses.any(loss => {
    @radios[loss.radio] == sender
      and loss.from <= now < loss.until
      and (loss.listener is none or loss.listener == @radios.find(listener))
  })
}

fn World.play(self) -> List<Trip> {
  var trips = @trips, missed = Map.of(@radios, here => (here, Map<Point, Int>()))
  for now in 0..=last_tick {
    for here in @radios {
      edit table = missed[here]
      if not @is_up(here, now) {
        table.clear()
      } else if now % @interval == 0 {
        for sender in in_range(@radios, here, 4) {
          if @hears(here, sender, now) {
            table[sender] = 0
          } else if table.has(sender) {
            table[sender] += 1
          }
        }

        table.retain((_, count) => count < 3)
      }
    }

    for edit trip in trips {
      if trip.outcome is not none or now < trip.sent_at { continue }
      here = trip.path[trip.path.size - 1]
      if not @is_up(here, now) { trip.outcome = :holder_down }
      while trip.outcome is none {
        match forwarding.decide(here, missed[here].keys(), trip.packet) {
          :deliver => trip.outcome = :delivered
          :drop(failure) => trip.outcome = :dropped(failure)
          :forward(to, next) if @is_up(to, now) => {
            trip.path.push(to)
            trip.packet = next
            break
          }
          :forward(to, _) => {
            _ = missed[here].swap_remove(to)
            trip.silences += 1
          }
        }
      }
    }
  }

  trips
}

test "matches a model that takes every tick in turn" (seed: u32) {
  var rng = random.new(seed)
  radios = grid(5, 5, rng.below(1 << 25) | 1)
  hop_limit = rng.below(40)
  var world = World { radios, interval: rng.between(1, 8) }
  var text = "range 2\nbeacons every {world.interval}\nhops {hop_limit}\n"
  for index, radio in radios { text += "radio r{index} {radio.x} {radio.y}\n" }

  for _ in 0..rng.below(20) {
    (radio, listener, from) = (rng.below(radios.size), rng.below(radios.size), rng.below(60))
    fault = Fault { radio, listener: none, from, until: from + rng.between(1, 30) }
    span = "from {from} until {fault.until}\n"
    if rng.chance(0.4) {
      world.crashes.push(fault)
      text += "crash r{radio} {span}"
    } else if radio == listener or rng.chance(0.5) {
      world.losses.push(fault)
      text += "lose r{radio} {span}"
    } else {
      world.losses.push(Fault { ..fault, listener })
      text += "lose r{radio} to r{listener} {span}"
    }
  }

  for _ in 0..40 {
    (source, target, sent_at) =
      (rng.below(radios.size), at(rng.below(5), rng.below(5)), rng.below(60))
    world.trips.push(Trip {
      path: [radios[source]],
      packet: Packet { target, hops_left: hop_limit },
      sent_at,
    })

    text += "send r{source} to {target.x} {target.y} at {sent_at}\n"
  }

  endings = run(script.parse(text)).sorted_by(ending => ending.journey.number)
  expect world.play() == endings.map(ending => {
    journey = ending.journey
    Trip {
      path: [journey.send.source] + journey.hops.map(hop => hop.to),
      packet: journey.packet,
      sent_at: journey.send.at,
      silences: journey.silences.size,
      outcome: ending.outcome,
    }
  })
}
