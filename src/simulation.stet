// Runs a scenario until every packet has ended.
import ./forwarding
import ./geometry { Point, is_closer }
import ./journey { Journey, Outcome }
import ./network { Network }
import ./scenario { Scenario }

pub data Ending { journey: Journey, outcome: Outcome }

// A packet's place in the queue. It's kept small, because the queue moves and compares these a lot.
type Turn { at: Int, number: Int, journey: Box<Journey> }
  claim @at == @journey.now() and @number == @journey.number

fn Turn.new(take journey: Box<Journey>) -> Turn {
  Turn { at: journey.now(), number: journey.number, journey }
}

// Returns how each packet ended, in the order that they did.
pub fn run(scenario: Scenario) -> List<Ending> {
  claim terminates

  // Each packet has exactly one ending.
  claim result.size == scenario.sends.size
  claim every number in 0..scenario.sends.size {
    result.count(ending => ending.journey.number == number) == 1
  }

  claim every ending in result {
    is_scripted(ending.journey, scenario) and ending.journey.hops.size <= scenario.hop_limit
  }

  claim every ending in result { is_possible(ending.journey, scenario) }
  claim every ending in result { has_true_waits(ending.journey, scenario) }
  claim every ending in result { is_greedy(ending.journey, scenario) }
  claim every ending in result { is_true_outcome(ending.outcome, ending.journey, scenario) }
  claim every ending in result { respects_distance(ending) }

  // Packets end in the order of time, and within a tick in the script's.
  claim every i in 1..result.size { is_no_later(result[i - 1].journey, result[i].journey) }

  var network = Network(scenario), pending = Heap<Turn>(), endings = List<Ending>()
  for number, send in scenario.sends {
    invariant pending.size == number
    invariant every n: Int {
      pending.items().count(turn => turn.journey.number == n) == if 0 <= n < number { 1 } else { 0 }
    }

    pending.push(Turn(Box.of(Journey(number, send, scenario.hop_limit))), is_due_before)
  }

  loop {
    decreases pending.items().sum(turn => steps_left(turn.journey))
    invariant pending.size + endings.size == scenario.sends.size
    invariant every turn in pending.items() { is_scripted(turn.journey, scenario) }
    invariant every turn in pending.items() { is_possible(turn.journey, scenario) }
    invariant every turn in pending.items() { has_true_waits(turn.journey, scenario) }
    invariant every turn in pending.items() { is_greedy(turn.journey, scenario) }

    invariant every number in 0..scenario.sends.size {
      pending.items().count(turn => turn.journey.number == number)
          + endings.count(ending => ending.journey.number == number)
        == 1
    }

    invariant every turn in pending.items() { network.clock <= turn.journey.now() }
    invariant is_heap(pending.items(), is_due_before)
    invariant if endings.last() is some(latest) {
      every turn in pending.items() { is_no_later(latest.journey, turn.journey) }
    }

    turn = pending.pop(is_due_before) else return endings
    var journey = take turn.journey

    // No packet takes a step while an earlier one is due.
    prove every other in pending.items() { is_no_later(journey, other.journey) }
    if advance(edit journey, edit network) is some(outcome) {
      endings.push(Ending { journey, outcome })
    } else {
      pending.push(Turn(journey), is_due_before)
    }
  }
}

// A packet waits at most once before each hop.
spec fn steps_left(journey: Journey) -> Int {
  opaque

  claim result >= 1

  2 * journey.packet.hops_left + if journey.has_waited() { 1 } else { 2 }
}

spec fn is_no_later(a: Journey, b: Journey) -> Bool {
  a.now() < b.now() or (a.now() == b.now() and a.number <= b.number)
}

spec fn is_scripted(journey: Journey, scenario: Scenario) -> Bool {
  scenario.sends.get(journey.number) == journey.send and journey.hop_limit == scenario.hop_limit
}

// Each hop is to a neighbor on the real map, at a tick when both radios are up. Each try that got
// no answer is to a neighbor that was down.
spec fn is_possible(journey: Journey, scenario: Scenario) -> Bool {
  opaque

  hops_are_real = every index, hop in journey.hops {
    scenario.is_neighbor(journey.holder_after(index), hop.to)
      and scenario.faults.is_up(journey.holder_after(index), hop.at)
      and scenario.faults.is_up(hop.to, hop.at)
  }

  hops_are_real and every silence in journey.silences {
    scenario.is_neighbor(silence.sender, silence.neighbor)
      and not scenario.faults.is_up(silence.neighbor, silence.at)
  }
}

// A packet only waits if the script says so, at a working radio with no dependable neighbor, and
// just until that radio hears a beacon or crashes.
spec fn has_true_waits(journey: Journey, scenario: Scenario) -> Bool {
  opaque

  every wait in journey.waits {
    scenario.holds_packets
      and scenario.faults.is_up(wait.radio, wait.from)
      and scenario.waits_until(wait.radio, wait.from, wait.until)
      and every other: Point { not scenario.is_dependable(wait.radio, other) }
  }
}

// No hop outside a walk passes over a dependable neighbor that's a better choice, and no walk
// starts where one is closer.
spec fn is_greedy(journey: Journey, scenario: Scenario) -> Bool {
  opaque

  every index, hop in journey.hops {
    from = journey.holder_after(index)
    every other: Point {
      if scenario.is_dependable(from, other) {
        if hop.stuck_at is none {
          forwarding.is_preferred(hop.to, other, journey.send.target)
        } else if hop.stuck_at != journey.hops.get(index - 1)?.stuck_at {
          not is_closer(other, from, journey.send.target)
        }
      }
    }
  }
}

spec fn is_true_outcome(outcome: Outcome, journey: Journey, scenario: Scenario) -> Bool {
  opaque

  if not scenario.faults.is_up(journey.holder(), journey.now()) {
    outcome is :holder_down
  } else if journey.send.aim.is_met(journey.holder(), journey.send.target) {
    outcome is :delivered
  } else if outcome is :delivered {
    journey.send.aim is :nearest and ends_at_best(journey)
  } else if journey.hops.size == scenario.hop_limit {
    outcome is :dropped(:out_of_hops)
  } else if outcome is :dropped(:no_neighbors) {
    (not scenario.holds_packets or scenario.waits_forever(journey.holder(), journey.now()))
      and every other: Point { not scenario.is_dependable(journey.holder(), other) }
  } else {
    outcome is :dropped(:boundary_walked | :circling)
      and not forwarding.is_free(journey.holder(), journey.packet)
      and journey.has_come_back()
      and (outcome is :dropped(:boundary_walked) or journey.packet.walk?.stand_in is not none)
  }
}

// No radio that has held the packet beats its last holder, which got it on a walk that has either
// come back to it or is on its second round.
spec fn ends_at_best(journey: Journey) -> Bool {
  not forwarding.is_free(journey.holder(), journey.packet)
    and (journey.has_come_back() or journey.packet.walk?.is_second_round == true)
    and every hops in 0..journey.hops.size {
      forwarding.is_preferred(journey.holder(), journey.holder_after(hops), journey.send.target)
    }
}

// A packet with a distance is never delivered outside it, nor passed on or dropped inside it.
spec fn respects_distance(ending: Ending) -> Bool {
  opaque

  journey = ending.journey
  :within(distance) = journey.send.aim else return true
  ends_inside = geometry.is_within(journey.holder(), journey.send.target, distance)
  (ending.outcome is :holder_down or (ending.outcome is :delivered) == ends_inside)
    and every hops in 0..journey.hops.size {
      not geometry.is_within(journey.holder_after(hops), journey.send.target, distance)
    }
}

// Packets share the radios' tables, so their order matters. Within a tick it's the script's.
fn is_due_before(a: Turn, b: Turn) -> Bool { (a.at, a.number) < (b.at, b.number) }

// Takes one hop or starts a wait, or else returns the outcome.
fn advance(edit journey: Journey, edit network: Network) -> Outcome? {
  proved require is_scripted(journey, network.scenario), is_possible(journey, network.scenario)
  proved require is_greedy(journey, network.scenario), network.clock <= journey.now()
  proved require has_true_waits(journey, network.scenario)
  claim identical(network.scenario, old network.scenario) and network.clock == old journey.now()
  claim journey.number == old journey.number
  claim if result is none {
    journey.now() > old journey.now()
  } else {
    journey.now() == old journey.now()
  }

  claim is_scripted(journey, network.scenario) and is_possible(journey, network.scenario)
  claim is_greedy(journey, network.scenario) and has_true_waits(journey, network.scenario)
  claim if result is none { steps_left(journey) < steps_left(old journey) }
  claim if result is some(outcome) { is_true_outcome(outcome, journey, network.scenario) }
  claim if result is some(outcome) { respects_distance(Ending { journey, outcome }) }

  // No packet waits at a radio that knows a neighbor, and a wait leaves the packet as it was.
  claim if journey.waits != old journey.waits {
    journey.hops == old journey.hops
      and journey.packet == old journey.packet
      and every other: Point { not network.knows(journey.holder(), other) }
  }

  handling =
    network.hand_to(journey.holder(), journey.packet, journey.now()) else return :holder_down
  outcome = journey.record(handling)

  // This step and the next keep the proof about waits short.
  prove has_true_waits(journey, network.scenario)
  if outcome is not some(:dropped(:no_neighbors)) { return outcome }

  // A radio with a dependable neighbor would have known it.
  prove every other: Point { not network.scenario.is_dependable(journey.holder(), other) }
  journey.wait(until: network.end_of_wait(journey.holder(), journey.now()) else return outcome)
  none
}
