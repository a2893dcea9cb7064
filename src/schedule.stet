// When one fault applies, given spans of ticks that may overlap and come in any order.
part proofs/schedule

// Time is counted in ticks from 0. The limit leaves room to add any hop limit.
pub const max_tick = 1_000_000_000_000_000_000
pub type Tick = Int where 0 <= it <= max_tick

// It includes `from` but not `until`, and without `until` it never ends.
pub data Span { from: Tick, until: Tick? = none } where not (until is some(end) and end <= from)

pub spec fn Span.has(self, now: Int) -> Bool { @from <= now and not @has_ended(now) }
pub spec fn Span.has_ended(self, now: Int) -> Bool { @until is some(end) and end <= now }

pub type Schedule { starts: List<Tick>, pub readonly ends: List<Tick> }
  claim @starts.is_sorted() and @ends.is_sorted()

  // A span starts before it ends.
  claim every now: Int {
    @ends.count(tick => tick <= now) <= @starts.count(tick => tick <= now - 1)
  }

pub fn Schedule.new(spans: [Span]) -> Schedule {
  claim every now: Int {
    result.has(now) == any span in spans { span.has(now) }
  } by {
    open_spans_are_counted(spans, now)
    count_range(spans, span => span.has(now))
  }

  starts = spans.map(span => span.from).sorted()
  ends = spans.filter_map(span => span.until).sorted()
  prove every now: Int {
    ends.count(tick => tick <= now) <= starts.count(tick => tick <= now - 1)
  } by {
    ended_spans_have_started(spans, now)
  }

  Schedule { starts, ends }
}

// A tick is in some span if more of them have started than have ended.
pub fn Schedule.has(self, now: Int) -> Bool { count_up_to(@starts, now) > count_up_to(@ends, now) }

// The latest tick at which a span has ended.
pub fn Schedule.last_end(self, now: Int) -> Tick? {
  claim if result is some(end) { @ends.has(end) }
  claim if result is some(end) { end <= now and @has(end - 1) } by {
    counted_ticks_come_first(@ends, result else 0)
  }

  claim every tick in (result else 0)..=now {
    if @has(tick) { @has(now) }
  } by {
    prove count_up_to(@starts, tick) <= count_up_to(@starts, now)
  }

  @ends.get(count_up_to(@ends, now) - 1)
}

// The first tick after `now` at which a span starts.
pub fn Schedule.next_start(self, now: Int) -> Tick? {
  claim if result is some(start) { now < start and @has(start) }
  claim every tick: Int {
    if now <= tick and not @has(now) and @has(tick) { result is some(start) and start <= tick }
  }

  proof counted_ticks_come_first(@starts, now)
  @starts.get(count_up_to(@starts, now))
}

// Whether no span starts or ends after `first`, up to and including `last`.
pub fn Schedule.is_steady(self, first: Int, last: Int) -> Bool {
  count_up_to(@starts, first) == count_up_to(@starts, last)
    and count_up_to(@ends, first) == count_up_to(@ends, last)
}

// Each tick at which a span starts or ends.
pub fn Schedule.changes(self) -> List<Tick> { @starts + @ends }

fn count_up_to(ticks: [Tick], now: Int) -> Int {
  proved require ticks.is_sorted()
  claim result == ticks.count(tick => tick <= now)

  ticks.partition_point(tick => tick <= now)
}
