// The ways that a radio saves time among many neighbors. None of them changes what it does.
part of radio

import ./thinning { Thinning }

// Does what forwarding.decide does, but packets that walk through the radio share one look at its
// table.
fn Radio.decide(edit self, packet: Packet) -> Decision {
  proved require packet.walk?.came_from != @position
  claim identical(self, Radio { ..old self, kept: @kept })
  claim result == forwarding.decide(@position, @neighbors(), packet)
  claim if result is :drop(:no_neighbors) {
    every other: Point { not @knows(other) }
  }

  // hop_closer would turn down a packet on a walk too, but only after the whole table had been
  // copied for it.
  if forwarding.walk_at(@position, packet) is none
      and forwarding.hop_closer(@position, @neighbors(), packet) is some(decision) {
    return decision
  }

  kept = @kept.take() else links.kept(@position, @neighbors())
  decision = forwarding.decide_by_links(@position, kept, packet)
  @kept = kept
  decision
}

// Getting ready for a long run of unanswered tries costs about this many passes over a table. A
// decision takes a few, and one more for each kept link.
const passes_to_prepare = 128
const passes_to_decide = 4

// What one packet's unanswered tries have cost a radio, since it last made a run of them.
type Tries { passes: Int = 0 }

// Given a neighbor that has just failed to answer, returns the start of the radio's unanswered
// tries, in order. That's usually just the one. But once deciding again has cost as much as getting
// ready would, it's followed by the rest of its run.
fn Tries.unanswered_from(
  edit self,
  first: Point,
  radio: Radio,
  packet: Packet,
  answers: fn(Point) -> Bool,
) -> List<Point> {
  claim result.has(first)
  claim every other in result {
    other == first or (radio.knows(other) and not answers(other))
  }

  @passes += passes_to_decide + (radio.kept?.size else 0)
  if @passes < passes_to_prepare { return [first] }

  @passes = 0
  others = radio.neighbors().filter(other => other != first)
  [first] + unanswered_run(radio.position, others, packet, answers)
}

// Returns the neighbors that a radio tries in vain, in order. They're the tries that deciding again
// after each would make, found without a new look at the whole table for each. It stops at one that
// answers, or if the radio tries no more, or when a packet that was moving closer gets stuck.
fn unanswered_run(
  here: Point,
  neighbors: [Point],
  packet: Packet,
  answers: fn(Point) -> Bool,
) -> List<Point> {
  claim every other in result { neighbors.has(other) and not answers(other) }

  var silent = List<Point>()
  if forwarding.hop_closer(here, neighbors, packet) is not none {
    closer = neighbors.filter(other => is_closer(other, here, packet.target))
    for to in closer.sorted_by(other => forwarding.rank(other, packet.target)) {
      if answers(to) { break }
      silent.push(to)
    }
  } else if not neighbors.is_empty() {
    var thinning = Thinning(here, neighbors)
    while silent.size < neighbors.size {
      :forward(to, _) = forwarding.decide_by_links(here, thinning.kept, packet) else break
      if answers(to) { break }
      thinning.forget(to)
      silent.push(to)
    }
  }

  silent
}
