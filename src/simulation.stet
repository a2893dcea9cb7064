// Runs a scenario until every packet has ended.
import ./journey { Journey, Outcome }
import ./network { Network }
import ./scenario { Scenario }

pub data Ending { journey: Journey, outcome: Outcome }

// Returns how each packet ended, in the order that they did.
pub fn run(scenario: Scenario) -> List<Ending> {
  var network = Network(scenario), pending = Heap<Journey>(), endings = List<Ending>()
  for number, send in scenario.sends {
    pending.push(Journey(number, send, scenario.hop_limit), is_due_before)
  }

  loop {
    var journey = pending.pop(is_due_before) else return endings
    if advance(edit journey, edit network) is some(outcome) {
      endings.push(Ending { journey, outcome })
    } else {
      pending.push(journey, is_due_before)
    }
  }
}

// Packets share the radios' tables, so their order matters. Within a tick it's the script's.
fn is_due_before(a: Journey, b: Journey) -> Bool { (a.now(), a.number) < (b.now(), b.number) }

// Takes one hop, or else returns the outcome.
fn advance(edit journey: Journey, edit network: Network) -> Outcome? {
  handling =
    network.hand_to(journey.holder(), journey.packet, journey.now()) else return :holder_down
  journey.record(handling)
}
