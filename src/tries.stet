// A quick way through a long run of tries that get no answer. It makes the tries that deciding
// again after each one would, without a new look at the whole table for each.
import ./forwarding { Packet }
import ./geometry { Point, is_closer }
import ./thinning { Thinning }

// Returns the neighbors that a radio tries in vain, in order. It stops at one that answers, or if
// the radio tries no more, or when a packet that was moving closer gets stuck.
pub fn unanswered(
  here: Point,
  neighbors: [Point],
  packet: Packet,
  answers: fn(Point) -> Bool,
) -> List<Point> {
  claim every other in result { neighbors.has(other) and not answers(other) }

  var silent = List<Point>()
  if forwarding.hop_closer(here, neighbors, packet) is not none {
    closer = neighbors.filter(other => is_closer(other, here, packet.target))
    for to in closer.sorted_by(other => forwarding.rank(other, packet.target)) {
      if answers(to) { break }
      silent.push(to)
    }
  } else if not neighbors.is_empty() {
    var thinning = Thinning(here, neighbors)
    while silent.size < neighbors.size {
      :forward(to, _) = forwarding.decide_by_links(here, thinning.kept, packet) else break
      if answers(to) { break }
      thinning.forget(to)
      silent.push(to)
    }
  }

  silent
}
