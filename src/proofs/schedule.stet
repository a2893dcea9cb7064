// Why counting starts and ends is enough, without knowing which belong together.
part of schedule

proof fn open_spans_are_counted(spans: [Span], now: Int) {
  claim spans.map(span => span.from).count(tick => tick <= now)
      - spans.filter_map(span => span.until).count(tick => tick <= now)
    == spans.count(span => span.has(now))
}
