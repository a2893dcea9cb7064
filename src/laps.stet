// How a packet notices that its walk is repeating itself, with a header of a fixed size.
must not panic

import ./geometry { Point }

// A boundary can pass the same radio twice, so only a repeated link shows a repeated walk.
pub data Link { from: Point, to: Point }

// With true tables, a walk that finds no way out comes back to its first link. If radios disagree
// about their links, it can fall into a loop elsewhere. So it also remembers a checkpoint, which
// moves up each time that the lap's length doubles. This is Brent's way to find a cycle.
pub type Lap {
  pub readonly first_link: Link,
  pub readonly checkpoint: Link,
  hops_left_at_start: Size,
  hops_left_at_checkpoint: Size,
}

// Which of the lap's links, counting from 1, leaves the packet with this many hops.
pub spec fn Lap.link_number(self, hops_left: Int) -> Int { @hops_left_at_start - hops_left + 1 }

pub spec fn Lap.checkpoint_number(self) -> Int { @link_number(@hops_left_at_checkpoint) }

pub fn Lap.new(first_link: Link, hops_left: Size) -> Lap {
  claim result.first_link == first_link and result.link_number(hops_left) == 1
  claim result.checkpoint == first_link and result.checkpoint_number() == 1

  Lap {
    first_link,
    checkpoint: first_link,
    hops_left_at_start: hops_left,
    hops_left_at_checkpoint: hops_left,
  }
}

// Returns the lap after one more link.
pub fn Lap.extended(self, link: Link, hops_left: Size) -> Lap {
  claim result.first_link == @first_link
    and result.link_number(hops_left) == @link_number(hops_left)

  // The checkpoint moves to the 2nd link, then the 4th, the 8th and so on.
  claim if @link_number(hops_left) >= 2 * @checkpoint_number() {
    result.checkpoint == link and result.checkpoint_number() == @link_number(hops_left)
  } else {
    result == self
  }

  before_checkpoint = @hops_left_at_start - @hops_left_at_checkpoint
  since_checkpoint = @hops_left_at_checkpoint - hops_left
  if since_checkpoint <= before_checkpoint { return self }

  Lap { ..self, checkpoint: link, hops_left_at_checkpoint: hops_left }
}
