// When radios are down, and which beacons are lost. A radio is known by its position.
import ./geometry { Point }
import ./schedule { Schedule, Span, Tick }

pub data Crash { radio: Point, span: Span }

// With no listener, nobody hears the sender.
pub data Loss { sender: Point, listener: Point? = none, span: Span }

pub spec fn Loss.hides(self, sender: Point, listener: Point) -> Bool {
  @sender == sender and (@listener is none or @listener == listener)
}

pub type Faults { outages: Map<Point, Schedule>, losses: Map<(Point, Point?), Schedule> }

pub fn Faults.new(crashes: [Crash], losses: [Loss]) -> Faults {
  // Each fault hits just the radios that it names, for just its span.
  claim every radio: Point {
    every now: Int {
      result.is_up(radio, now)
        == not any crash in crashes { crash.radio == radio and crash.span.has(now) }
    }
  }

  claim every sender: Point {
    every listener: Point {
      every now: Int {
        result.is_beacon_lost(sender, listener, now)
          == any loss in losses { loss.hides(sender, listener) and loss.span.has(now) }
      }
    }
  }

  // So the claims on dependable neighbors leave out only the radios that a fault names.
  claim every radio: Point {
    result.ever_crashes(radio) == any crash in crashes { crash.radio == radio }
  }

  claim every sender: Point {
    every listener: Point {
      result.ever_loses_beacons(sender, listener)
        == any loss in losses { loss.hides(sender, listener) }
    }
  }

  Faults {
    outages: schedules(crashes.map(crash => (crash.radio, crash.span))),
    losses: schedules(losses.map(loss => ((loss.sender, loss.listener), loss.span))),
  }
}

fn schedules<K: Key + Copy>(spans: [(K, Span)]) -> Map<K, Schedule> {
  claim every key: K {
    result.has(key) == any entry in spans { entry.0 == key }
  }

  claim every key, times in result { is_schedule_for(times, key, spans) }

  var found = Map<K, Schedule>()
  for key, group in spans.group_by(entry => entry.0) {
    times = Schedule(group.map(entry => entry.1))
    prove group == spans.filter(entry => entry.0 == key)
    found[key] = times
  }

  found
}

spec fn is_schedule_for<K: Exact>(times: Schedule, key: K, spans: [(K, Span)]) -> Bool {
  every now: Int {
    times.has(now) == any entry in spans { identical(entry.0, key) and entry.1.has(now) }
  }
}

pub fn Faults.is_up(self, radio: Point, now: Int) -> Bool {
  not (@outages.get(radio) is some(down) and down.has(now))
}

pub spec fn Faults.ever_crashes(self, radio: Point) -> Bool { @outages.has(radio) }

// When a radio that's up now last started.
pub fn Faults.started_at(self, radio: Point, now: Int) -> Int {
  // It's the first tick of the time that it has been up, however its crashes overlap or touch.
  claim if now >= 0 and @is_up(radio, now) {
    0 <= result <= now
      and (result == 0 or not @is_up(radio, result - 1))
      and every tick in result..=now { @is_up(radio, tick) }
  }

  @outages.get(radio)?.last_end(now) else 0
}

// When a radio that's up now next goes down, if it ever does.
pub fn Faults.next_crash(self, radio: Point, now: Int) -> Tick? {
  claim if result is some(crash) { now < crash and not @is_up(radio, crash) }
  claim every tick: Int {
    if now <= tick and @is_up(radio, now) and not @is_up(radio, tick) {
      result is some(crash) and crash <= tick
    }
  }

  (try @outages.get(radio)).next_start(now)
}

// Whether no crash of this radio starts or ends after `first`, up to and including `last`.
pub fn Faults.is_steady(self, radio: Point, first: Int, last: Int) -> Bool {
  @outages.get(radio)?.is_steady(first, last) else true
}

// Each tick at which a crash starts or ends, with its radio.
pub fn Faults.changes(self) -> List<(Int, Point)> {
  var found = List<(Int, Point)>()
  for radio, down in @outages {
    for tick in down.changes() { found.push((tick, radio)) }
  }

  found
}

pub fn Faults.is_beacon_lost(self, sender: Point, listener: Point, now: Int) -> Bool {
  @has_loss(sender, listener, now) or @has_loss(sender, none, now)
}

pub spec fn Faults.ever_loses_beacons(self, sender: Point, listener: Point) -> Bool {
  @losses.has((sender, some(listener))) or @losses.has((sender, none))
}

// Whether a radio is up, and its beacons aren't lost to everyone.
pub fn Faults.is_on_air(self, sender: Point, now: Int) -> Bool {
  @is_up(sender, now) and not @has_loss(sender, none, now)
}

// Each tick at which a fault ends that kept the radio off the air.
pub fn Faults.off_air_ends(self, sender: Point) -> List<Tick> {
  claim every now: Int {
    if @is_on_air(sender, now) {
      since = @on_air_since(sender, now)
      (since == 0 or (result.has(since) and since <= now))
        and every tick in since..=now { @is_on_air(sender, tick) }
    }
  }

  (@outages.get(sender)?.ends else []) + @loss_ends(sender, none)
}

// Each tick at which a loss ends that names this listener, or with none, that names no listener.
pub fn Faults.loss_ends(self, sender: Point, listener: Point?) -> List<Tick> {
  claim every now: Int {
    if not @has_loss(sender, listener, now) {
      since = @clear_since(sender, listener, now)
      (since == 0 or (result.has(since) and since <= now))
        and every tick in since..=now { not @has_loss(sender, listener, tick) }
    }
  }

  @losses.get((sender, listener))?.ends else []
}

pub spec fn Faults.on_air_since(self, sender: Point, now: Int) -> Tick {
  max(@outages.get(sender)?.last_end(now) else 0, @clear_since(sender, none, now))
}

pub spec fn Faults.clear_since(self, sender: Point, listener: Point?, now: Int) -> Tick {
  @losses.get((sender, listener))?.last_end(now) else 0
}

// Each sender and listener that a loss names together.
pub fn Faults.lossy_links(self) -> List<(Point, Point)> {
  @losses.keys().filter_map(((sender, listener)) => (sender, try listener))
}

pub fn Faults.has_loss(self, sender: Point, listener: Point?, now: Int) -> Bool {
  @losses.get((sender, listener)) is some(lost) and lost.has(now)
}
