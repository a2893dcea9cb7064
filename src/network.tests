import ./maps { at }
import ./script

// Whether A can pass a packet to B at each of these ticks.
fn passes(faults: Str, ticks: [Int]) -> List<Bool> {
  pair = script.parse("range 5\nradio A 0 0\nradio B 3 4\n{faults}")
  var network = Network(pair)
  packet = Packet { target: at(3, 4), hops_left: 1 }
  ticks.map(now => network.hand_to(at(0, 0), packet, now)?.decision is some(:forward(_, _)))
}

test "the first beacons arrive at tick 0, and the far future is no slower to reach" {
  expect passes("", [0, 1_000_000_000_000_000_000]) == [true, true]
}

test "a neighbor outlasts two lost beacons but not three" {
  expect passes("lose B from 10 until 40", [29, 30, 39, 40]) == [true, false, false, true]
}

test "a radio that restarts knows its neighbor at once" {
  expect passes("crash A from 2 until 4", [1, 3, 4, 9, 10]) == [true, false, true, true, true]
}

test "a neighbor that's missed at a restart is unknown until the next beacons" {
  fault = each("crash B", "lose B", "lose B to A")
  expect passes("crash A from 2 until 4\n{fault} from 4 until 5", [1, 4, 5, 9, 10])
    == [true, false, false, false, true]
}

test "an answer outlasts two lost beacons after the restart but not three" {
  restart = each(10, 11, 19)
  faults = "crash A from 1 until {restart}\nlose B from {restart + 1}"
  expect passes(faults, [restart, 20, 39, 40]) == [true, true, true, false]
  expect passes(faults, [39]) == [true] and passes(faults, [40]) == [false]
}

test "a radio doesn't ask again for a neighbor that it has forgotten since its restart" {
  expect passes("crash A from 1 until 2\ncrash B from 3 until 4", [2, 3, 4, 10])
    == [true, false, false, true]
}

test "a neighbor that was down is only forgotten if it was tried" {
  expect passes("crash B from 2 until 4", [3, 4, 10]) == [false, false, true]
  expect passes("crash B from 2 until 4", [1, 4]) == [true, true]
}
