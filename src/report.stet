// The text that the command prints.
import ./aims { Aim }
import ./geometry { Point, is_closer, squared_distance }
import ./journey { Hop, Journey, Outcome }
import ./scenario { Scenario }
import ./simulation { Ending }
import ./survey { Finding, Question }

// A paragraph for each packet, in the script's order, and then the totals.
pub fn text(scenario: Scenario, endings: [Ending]) -> Text {
  findings = survey.findings(scenario, endings.filter_map(question_about))
  var paragraphs: List<Text> = List.filled(endings.size, ""), not_to_nearest = 0
  for ending in endings {
    journey = ending.journey
    var lines = paragraph(scenario, ending)
    if question_about(ending) is some(question) {
      (finding, is_delivered) = (findings[question], ending.outcome is :delivered)
      if not is_delivered or finding is :other_is_nearest(_, _) {
        lines.add("  on the map: {explain(scenario, finding, question)}\n")
        if is_delivered { not_to_nearest += 1 }
      }
    }

    paragraphs[journey.number] = lines + "\n"
  }

  paragraphs.join("") + totals(endings, not_to_nearest)
}

// The map is asked about a packet that a radio dropped, or took as the nearest.
fn question_about(ending: Ending) -> Question? {
  journey = ending.journey
  send = journey.send
  is_asked = match ending.outcome {
    :dropped(_) => true
    :delivered => send.aim is :nearest
    :holder_down => false
  }

  if not is_asked { return none }
  Question { from: journey.holder(), target: send.target, aim: send.aim, at: journey.now() }
}

fn totals(endings: [Ending], not_to_nearest: Int) -> Text {
  packets = counted(endings.size, "packet")
  delivered = endings.count(ending => ending.outcome is :delivered)
  aside = if not_to_nearest > 0 { " ({not_to_nearest} not to the nearest)" } else { "" }
  "{packets}: {delivered} delivered{aside}, {endings.size - delivered} failed\n"
}

// Unlike with_noun, this adds no commas, so that it matches the report's other numbers.
fn counted(count: Int, noun: Str) -> Text { "{count} {noun}{if count == 1 { "" } else { "s" }}" }

fn paragraph(scenario: Scenario, ending: Ending) -> Text {
  journey = ending.journey
  send = journey.send
  (source, target) = (scenario.name(send.source), destination(scenario, send.target, send.aim))
  var out = "packet {journey.number + 1}: {source} to {target}, sent at tick {send.at}\n"
  out.add("  path: {path(scenario, send.source, journey.hops)}\n")

  // Each walk starts closer than the one before, so hops that agree on the start are one walk.
  for hops in journey.hops.chunks_by(hop => hop.stuck_at) {
    if hops[0].stuck_at is some(stuck_at) {
      out.add("  detour: {detour(scenario, stuck_at, hops, send.target)}\n")
    }
  }

  for silence in journey.silences {
    (sender, neighbor) = (scenario.name(silence.sender), scenario.name(silence.neighbor))
    out.add("  no answer: {sender} tried {neighbor} at tick {silence.at}\n")
  }

  for wait in journey.waits {
    holder = scenario.name(wait.radio)
    out.add("  waited: at {holder} from tick {wait.from} until tick {wait.until}\n")
  }

  time = "at tick {journey.now()} after {counted(journey.hops.size, "hop")}"
  if failure_reason(ending.outcome, scenario.name(journey.holder())) is some(reason) {
    out + "  failed {time}: {reason}\n"
  } else if send.aim is :exact {
    out + "  delivered {time}\n"
  } else {
    squared = squared_distance(journey.holder(), send.target)
    out + "  delivered to {scenario.name(journey.holder())} {time} (squared distance {squared})\n"
  }
}

fn destination(scenario: Scenario, target: Point, aim: Aim) -> Text {
  place = scenario.name(target)
  match aim {
    :exact => place
    :within(distance) => "within {distance} of {place}"
    :nearest => "the radio nearest {place}"
  }
}

fn path(scenario: Scenario, start: Point, hops: [Hop]) -> Text {
  var out = scenario.name(start)
  for hop in hops { out.add(" {scenario.name(hop.to)}") }
  out
}

// Distances are printed squared, because that's exact.
fn detour(scenario: Scenario, stuck_at: Point, hops: [Hop], target: Point) -> Text {
  var out = "stuck at {scenario.name(stuck_at)}, walked {path(scenario, stuck_at, hops)}"
  var here = stuck_at
  for hop in hops {
    match hop.event {
      some(:started_again) => out.add(", started again at {scenario.name(here)}")
      some(:changed_boundary) => out.add(", changed boundary at {scenario.name(here)}")
      none => {}
    }

    here = hop.to
  }

  before = squared_distance(stuck_at, target)
  if is_closer(here, stuck_at, target) {
    out
      + ", closer at {scenario.name(here)} (squared distance {squared_distance(here, target)} < {before})"
  } else {
    out + ", never closer (squared distance {before})"
  }
}

fn failure_reason(outcome: Outcome, holder: Str) -> Text? {
  match outcome {
    :delivered => none
    :holder_down => "{holder} was down when it had the packet"
    :dropped(:out_of_hops) => "the hop limit ran out at {holder}"
    :dropped(:no_neighbors) => "{holder} knew of no neighbor"
    :dropped(:boundary_walked) => "{holder} found that the whole boundary had been walked"
    :dropped(:circling) => "{holder} found that the walk was going in circles"
  }
}

fn explain(scenario: Scenario, finding: Finding, question: Question) -> Text {
  holder = scenario.name(question.from)
  target = destination(scenario, question.target, question.aim)
  match finding {
    :nobody_there => "no radio stands at {target}"
    :target_down => "{target} was down"
    :nobody_within => "no working radio was {target}"
    :cut_off => chain(holder, target, has_route: false)
    :route_exists => chain(holder, target, has_route: true)
    :holder_is_nearest => "the nearest working radio was {holder}"
    :other_is_nearest(radio, has_route) => {
      nearest = scenario.name(radio)
      "the nearest working radio was {nearest}, and {chain(holder, nearest, has_route)}"
    }
  }
}

fn chain(from: Str, to: Str, has_route: Bool) -> Text {
  "{if has_route { "a" } else { "no" }} chain of working radios led from {from} to {to}"
}
