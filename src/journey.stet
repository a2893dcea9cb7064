// The record of one packet's travels. The radios never see it.
import ./forwarding { Failure, Packet, is_preferred }
import ./geometry { Point, is_closer }
import ./laps { Link }
import ./radio { Handling }
import ./scenario { Send }

// The packet is passed on at tick `at`. stuck_at is set if the hop is part of a boundary walk.
pub data Hop { to: Point, at: Int, stuck_at: Point?, event: WalkEvent? }

// What the report says of a hop on a walk, apart from where it led.
pub type WalkEvent = started_again | changed_boundary

// A neighbor that didn't answer when a radio tried to pass it the packet.
pub data Silence { sender: Point, neighbor: Point, at: Int }

// A radio that knew no neighbor kept the packet, until it learned one or crashed.
pub data Wait { radio: Point, from: Int, until: Int }

pub type Outcome = delivered | dropped(Failure) | holder_down

pub type Journey {
  pub readonly number: Int,  // Its place among the script's sends, from 0.
  pub readonly send: Send,
  pub readonly hop_limit: Size,
  pub readonly hops: List<Hop> = [],
  pub readonly silences: List<Silence> = [],
  pub readonly waits: List<Wait> = [],
  pub readonly packet: Packet,
  tick: Int,
}
  claim @hops.size + @packet.hops_left == @hop_limit
  claim @packet.target == @send.target and @packet.aim == @send.aim
  claim @packet.walk?.stuck_at == @hops.last()?.stuck_at
  claim if @packet.walk is some(walk) { walk.came_from != @holder() }

  // A hop takes one tick, and the only other time that passes is in the recorded waits.
  claim @tick >= @send.at
  claim @tick == @send.at + @hops.size + @waits.sum(wait => wait.until - wait.from)
  claim every i, hop in @hops { @is_on_time(i, hop.at) }
  claim @is_on_time(@hops.size, @tick)

  // A packet leaves a walk only at a point strictly closer than where it got stuck.
  claim every i in 1..@hops.size {
    if @hops[i - 1].stuck_at is some(stuck_at) and @hops[i].stuck_at != stuck_at {
      is_closer(@holder_after(i), stuck_at, @send.target)
    }
  }

  // A packet starts again at most once in a walk. Each walk has its own stuck_at, since it starts
  // closer than those before it.
  claim every i, hop in @hops {
    every j in 0..i {
      if hop.event == :started_again and @hops[j].event == :started_again {
        hop.stuck_at != @hops[j].stuck_at
      }
    }
  }

  // This keeps the claim above true at the next hop. A walk that has started again is either over
  // for good, because the packet has got closer, or has a stand-in and so can't start again.
  claim every hop in @hops {
    if hop.event == :started_again {
      hop.stuck_at is some(stuck_at)
        and if @packet.walk is some(walk) {
          is_closer(walk.stuck_at, stuck_at, @send.target)
            or (walk.stuck_at == stuck_at and walk.stand_in is not none)
        } else {
          is_closer(@holder(), stuck_at, @send.target)
        }
    }
  }

  // Outside a walk every hop gets closer, and a walk starts at the radio where it says it got
  // stuck.
  claim every i, hop in @hops {
    from = @holder_after(i)
    if hop.stuck_at is some(stuck_at) {
      stuck_at == from or stuck_at == @hops.get(i - 1)?.stuck_at
    } else {
      is_closer(hop.to, from, @send.target)
    }
  }

  // No radio that should have taken the packet has passed it on.
  claim every i in 0..@hops.size { not @send.aim.is_met(@holder_after(i), @send.target) }

  // A walk's best radio is as near as where it got stuck, and beats all that have passed the packet
  // on. Outside a walk, the holder does.
  claim if @packet.walk is some(walk) {
    not is_closer(walk.best, walk.stuck_at, @send.target)
      and is_preferred(walk.best, walk.stuck_at, @send.target)
  }

  claim every i in 0..@hops.size {
    best = @packet.walk?.best else @holder()
    earlier = @holder_after(i)
    is_preferred(best, earlier, @send.target)
      and (@packet.walk is not none or is_closer(best, earlier, @send.target))
  }

  // The links that a walk watches for are ones that it has really taken.
  claim if @packet.walk is some(walk) {
    @has_walked(walk.stuck_at, walk.lap.first_link)
      and @has_walked(walk.stuck_at, walk.lap.checkpoint)
  }

// The radio that has the packet.
pub fn Journey.holder(self) -> Point {
  claim result == @holder_after(@hops.size)

  @hops.last()?.to else @send.source
}

// The radio that had the packet after this many hops.
pub spec fn Journey.holder_after(self, hops: Int) -> Point {
  @hops.get(hops - 1)?.to else @send.source
}

// The tick at which that radio got it.
spec fn Journey.arrival(self, hops: Int) -> Int {
  if @hops.get(hops - 1) is some(hop) { hop.at + 1 } else { @send.at }
}

// That radio deals with the packet as it gets it, or at the end of a wait that began there and
// then.
spec fn Journey.is_on_time(self, hops: Int, tick: Int) -> Bool {
  tick == @arrival(hops) or any wait in @waits {
    wait.radio == @holder_after(hops) and wait.from == @arrival(hops) and wait.until == tick
  }
}

spec fn Journey.has_walked(self, stuck_at: Point, link: Link) -> Bool {
  any i, hop in @hops {
    hop.stuck_at == stuck_at and hop.to == link.to and @holder_after(i) == link.from
  }
}

pub fn Journey.new(number: Int, send: Send, hop_limit: Size) -> Journey {
  packet = Packet { target: send.target, aim: send.aim, hops_left: hop_limit }
  Journey { number, send, hop_limit, packet, tick: send.at }
}

// Whether the holder has already passed the packet on, earlier in the same walk.
pub spec fn Journey.has_come_back(self) -> Bool {
  any i, hop in @hops {
    hop.stuck_at == @packet.walk?.stuck_at and @holder_after(i) == @holder()
  }
}

// The tick at which the holder deals with the packet. Each hop takes one.
pub fn Journey.now(self) -> Int { @tick }

// Whether the holder has waited since it got the packet.
pub spec fn Journey.has_waited(self) -> Bool { @tick != @arrival(@hops.size) }

pub fn Journey.wait(edit self, until: Int) {
  proved require until > @now(), not @has_waited()
  claim @has_waited() and @now() == until

  @waits.push(Wait { radio: @holder(), from: @tick, until })
  @tick = until
}

// Records what the holder did, and returns the outcome if that was the end.
pub fn Journey.record(edit self, handling: Handling) -> Outcome? {
  proved require handling.is_fair(@holder(), @packet)
  claim @number == old @number and @send == old @send and @hop_limit == old @hop_limit
  claim @waits == old @waits and @now() == old @now() + if result is none { 1 } else { 0 }
  claim if result is none { @hops.last()?.at == old @now() }
  claim if result is none { @packet.hops_left < old @packet.hops_left }
  claim if result is some(outcome) { (outcome is :delivered) == (handling.decision is :deliver) }
  claim if handling.decision is :forward(to, next) {
    @hops.last() is some(hop) and hop.to == to and @hops == old @hops + [hop] and @packet == next
  } else {
    @hops == old @hops and @packet == old @packet
  }

  claim every silence in @silences {
    (old @silences).has(silence)
      or (silence.sender == old @holder()
        and handling.silent.has(silence.neighbor)
        and silence.at == old @now())
  }

  // The reason is the radio's own, and no unanswered try is left out.
  claim if handling.decision is :drop(failure) { result == Outcome.dropped(failure) }
  claim @silences.map(silence => silence.neighbor)
    == (old @silences).map(silence => silence.neighbor) + handling.silent

  for neighbor in handling.silent {
    @silences.push(Silence { sender: @holder(), neighbor, at: @now() })
  }

  match handling.decision {
    :deliver => :delivered
    :drop(failure) => :dropped(failure)
    :forward(to, next) => {
      event = walk_event(@packet, next)
      @hops.push(Hop { to, at: @tick, stuck_at: next.walk?.stuck_at, event })
      @packet = next
      @tick += 1
      none
    }
  }
}

// A walk's first stand-in is where it started again. Any later one counts as a change of boundary.
fn walk_event(before: Packet, after: Packet) -> WalkEvent? {
  (was, walk) = (try before.walk, try after.walk)
  if walk.stuck_at != was.stuck_at { return none }
  if was.stand_in is none and walk.stand_in is not none { return :started_again }
  if walk.entered_at != was.entered_at or walk.stand_in != was.stand_in { return :changed_boundary }
  none
}
