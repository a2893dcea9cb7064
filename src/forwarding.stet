// What a radio does with a packet. The decision sees only the radio's own position, the positions
// of the neighbors that it knows, and the packet.
must not panic

import ./geometry { Point, is_closer, squared_distance }

pub data Packet { target: Point, hops_left: Size }

pub type Failure = out_of_hops | no_neighbors | no_way_closer

pub type Decision = deliver | forward(to: Point, Packet) | drop(Failure)

pub fn decide(here: Point, neighbors: [Point], packet: Packet) -> Decision {
  if here == packet.target { return :deliver }
  if packet.hops_left == 0 { return :drop(:out_of_hops) }
  nearest = nearest_to(packet.target, neighbors) else return :drop(:no_neighbors)
  if not is_closer(nearest, here, packet.target) { return :drop(:no_way_closer) }

  :forward(nearest, Packet { ..packet, hops_left: packet.hops_left - 1 })
}

// A tie goes to the west and then the south, so that the order of a radio's table never matters.
fn nearest_to(target: Point, neighbors: [Point]) -> Point? {
  neighbors.min_by(neighbor => (squared_distance(neighbor, target), neighbor.x, neighbor.y))
}
