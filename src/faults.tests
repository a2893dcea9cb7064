import ./maps { at }
import ./schedule { max_tick }

test "overlapping crashes, in any order, keep a radio down until the last has ended" {
  spans = [Span { from: 9 }, Span { from: 3, until: 6 }, Span { from: 2, until: 4 }]
  faults = Faults(spans.map(span => Crash { radio: at(0, 0), span }), [])
  expect [1, 2, 4, 5, 6, 8, 9, max_tick].filter(now => faults.is_up(at(0, 0), now)) == [1, 6, 8]
  expect faults.started_at(at(0, 0), 1) == 0 and faults.started_at(at(0, 0), 6) == 6
  expect faults.is_up(at(1, 0), 3)
}

test "beacons are lost in one direction, to one listener or to all" {
  (a, b, c) = (at(0, 0), at(1, 0), at(2, 0))
  to_one = Loss { sender: a, listener: b, span: Span { from: 0, until: 10 } }
  faults = Faults([], [to_one, Loss { sender: a, span: Span { from: 20 } }])
  expect faults.is_beacon_lost(a, b, 9) and not faults.is_beacon_lost(a, b, 10)
  expect not faults.is_beacon_lost(b, a, 0) and not faults.is_beacon_lost(a, c, 0)
  expect faults.is_beacon_lost(a, b, 20) and faults.is_beacon_lost(a, c, 20)
}

test "the next crash is the first to start, in whatever order they're given" {
  spans = [Span { from: 9, until: 10 }, Span { from: 3, until: 6 }, Span { from: 2, until: 4 }]
  faults = Faults(spans.map(span => Crash { radio: at(0, 0), span }), [])
  expect [0, 1, 6, 8, 10].map(now => faults.next_crash(at(0, 0), now)) == [2, 2, 9, 9, none]
  expect faults.next_crash(at(1, 0), 0) is none
}
