import ./maps { at }

test "overlapping crashes, in any order, keep a radio down until the last has ended" {
  var faults = Faults.new()
  faults.crash(at(0, 0), Span { from: 9 })
  faults.crash(at(0, 0), Span { from: 3, until: 6 })
  faults.crash(at(0, 0), Span { from: 2, until: 4 })
  expect [1, 2, 4, 5, 6, 8, 9, max_tick].filter(now => faults.is_up(at(0, 0), now)) == [1, 6, 8]
  expect faults.started_at(at(0, 0), 1) == 0 and faults.started_at(at(0, 0), 6) == 6
  expect faults.is_up(at(1, 0), 3)
}

test "beacons are lost in one direction, to one listener or to all" {
  (a, b, c) = (at(0, 0), at(1, 0), at(2, 0))
  var faults = Faults.new()
  faults.lose_beacons(a, b, Span { from: 0, until: 10 })
  faults.lose_beacons(a, none, Span { from: 20 })
  expect faults.is_beacon_lost(a, b, 9) and not faults.is_beacon_lost(a, b, 10)
  expect not faults.is_beacon_lost(b, a, 0) and not faults.is_beacon_lost(a, c, 0)
  expect faults.is_beacon_lost(a, b, 20) and faults.is_beacon_lost(a, c, 20)
}
