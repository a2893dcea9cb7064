import random
import ./maps { at }
import ./script

// When A next hears a beacon after each of these ticks. B and C are in its range, and Z isn't.
fn next_beacons(lines: Str, ticks: [Int]) -> List<Int?> {
  parsed = script.parse("range 5\nradio A 0 0\nradio B 3 4\nradio C -5 0\nradio Z 6 0\n{lines}")
  coverage = Coverage(parsed.names.keys(), parsed.range)
  var forecast = Forecast(parsed)
  ticks.map(now => forecast.next_beacon(at(0, 0), now, coverage))
}

test "with no faults it's the next regular beacon, even at the tick of one" {
  expect next_beacons("", [0, 9, 10]) == [10, 10, 20]
}

test "the first neighbor to come back counts" {
  fault = each("crash B", "lose B", "lose B to A")
  expect next_beacons("{fault} from 0 until 30\ncrash C from 0 until 31", [0, 29, 30])
    == [30, 30, 40]
}

test "a neighbor that's only back between beacons isn't heard" {
  fault = each("crash B", "lose B", "lose B to A")
  expect next_beacons("crash C from 0\n{fault} from 0 until 11\ncrash B from 20", [0]) == [none]
}

test "an answer isn't reused for an earlier tick" {
  expect next_beacons("crash C from 0\nlose B from 15", [20, 30, 0]) == [none, none, 10]
}

test "a loss to another listener doesn't count" {
  expect next_beacons("crash C from 0\nlose B to Z from 0", [0]) == [10]
}

test "a beacon can come long after the last tick that a script can name" {
  lines =
    "beacons every 999999999999999999\ncrash C from 0\nlose B from 0 until 1000000000000000000"
  expect next_beacons(lines, [0]) == [1_999_999_999_999_999_998]
}

test "matches a look at every tick, however faults overlap and take turns" (seed: u32) {
  var rng = random.new(seed)
  interval = rng.between(1, 6)
  var lines = "beacons every {interval}\n", faults = List<(Text, Int, Int)>()
  for _ in 0..rng.below(40) {
    (sender, from) = (if rng.chance(0.5) { "B" } else { "C" }, rng.below(50))
    fault = ["crash {sender}", "lose {sender}", "lose {sender} to A"][rng.below(3)]
    until = if rng.chance(0.05) { 999 } else { from + rng.between(1, 12) }
    lines += "{fault} from {from}{if until == 999 { "" } else { " until {until}" }}\n"
    faults.push((sender, from, until))
  }

  ticks = List.filled_by(100, tick => tick)
  heard = ticks.filter(
    tick => tick % interval == 0 and ["B", "C"].any(neighbor => {
      not faults.any(((sender, from, until)) => sender == neighbor and from <= tick < until)
    })
  )

  expect next_beacons(lines, ticks[..70])
    == ticks[..70].map(now => heard.filter(tick => tick > now).min())
}
