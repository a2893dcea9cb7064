// Why counting starts and ends is enough, without knowing which belong together.
part of schedule

proof fn open_spans_are_counted(spans: [Span], now: Int) {
  claim spans.map(span => span.from).count(tick => tick <= now)
      - spans.filter_map(span => span.until).count(tick => tick <= now)
    == spans.count(span => span.has(now))
}

proof fn ended_spans_have_started(spans: [Span], now: Int) {
  claim spans.filter_map(span => span.until).count(tick => tick <= now)
    <= spans.map(span => span.from).count(tick => tick <= now - 1)
}

// In a sorted list, the ticks that are counted are the first ones.
proof fn counted_ticks_come_first(ticks: [Tick], now: Int) {
  require ticks.is_sorted()
  claim every index, tick in ticks { (tick <= now) == (index < ticks.count(each => each <= now)) }
}
