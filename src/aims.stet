// Which radio a packet is for, given its place.
must not panic

import ./geometry { Point, squared_distance }

pub type Distance = Int where it >= 0

pub type Aim =
  | exact             // The radio that stands at the place.
  | within(Distance)  // The first that holds it at most this far from the place.
  | nearest           // The one at the place, or else the best that a boundary walk finds.

// Whether a radio at `here` takes the packet just because of where it stands.
pub fn Aim.is_met(self, here: Point, target: Point) -> Bool {
  claim result
    == if self is :within(limit) { geometry.is_within(here, target, limit) } else { here == target }

  match self {
    :exact | :nearest => here == target
    :within(distance) => squared_distance(here, target) <= i128(distance) * distance
  }
}
