// Plain packets: their paths, their walks and the reasons that they fail.
import server/scenarios
import /src/main { expect_report }
import /src/named_maps { fence, horseshoe }

test "packets are printed in the script's order, with their detours" with scenarios {
  expect_report(
    "{horseshoe}\nsend A to E at 9\nsend B to 4 8 at 0\nsend A to A at 0",
    """
      packet 1: A to E, sent at tick 9
        path: A B C D E
        detour: stuck at A, walked A B C D, closer at D (squared distance 25 < 64)
        delivered at tick 13 after 4 hops

      packet 2: B to C, sent at tick 0
        path: B C
        delivered at tick 1 after 1 hop

      packet 3: A to A, sent at tick 0
        path: A
        delivered at tick 0 after 0 hops

      3 packets: 3 delivered, 0 failed
      """,
  )
}

test "a walk that changes boundary" with scenarios {
  expect_report(
    "{fence}\nlose S from 0\nsend S to T at 0",
    """
      packet 1: S to T, sent at tick 0
        path: S U W T
        detour: stuck at S, walked S U W, changed boundary at U, closer at W (squared distance 116 < 225)
        delivered at tick 3 after 3 hops

      1 packet: 1 delivered, 0 failed
      """,
  )
}

test "a crash that cuts the only route" with scenarios {
  expect_report(
    "{horseshoe}\ncrash C from 1\nsend A to E at 2\nsend C to E at 2",
    """
      packet 1: A to E, sent at tick 2
        path: A B A
        detour: stuck at A, walked A B A, never closer (squared distance 64)
        no answer: B tried C at tick 3
        failed at tick 4 after 2 hops: A found that the whole boundary had been walked
        on the map: no chain of working radios led from A to E

      packet 2: C to E, sent at tick 2
        path: C
        failed at tick 2 after 0 hops: C was down when it had the packet

      2 packets: 0 delivered, 2 failed
      """,
  )
}

test "a packet for a radio that has crashed" with scenarios {
  expect_report(
    "range 1\nradio A 0 0\nradio B 1 0\ncrash B from 1\nsend A to B at 1",
    """
      packet 1: A to B, sent at tick 1
        path: A
        no answer: A tried B at tick 1
        failed at tick 1 after 0 hops: A knew of no neighbor
        on the map: B was down

      1 packet: 0 delivered, 1 failed
      """,
  )
}

test "lost beacons, and the hop limit" with scenarios {
  sends = "send A to E at 0\nsend E to A at 0\nsend A to 4 0 at 10"
  expect_report(
    "{horseshoe}\nhops 3\nlose D from 0 until 10\nlose A from 0\n{sends}",
    """
      packet 1: A to E, sent at tick 0
        path: A B C B
        detour: stuck at A, walked A B C B, never closer (squared distance 64)
        failed at tick 3 after 3 hops: the hop limit ran out at B
        on the map: a chain of working radios led from B to E

      packet 2: E to A, sent at tick 0
        path: E
        failed at tick 0 after 0 hops: E knew of no neighbor
        on the map: a chain of working radios led from E to A

      packet 3: A to (4, 0), sent at tick 10
        path: A B C D
        detour: stuck at A, walked A B C D, never closer (squared distance 16)
        failed at tick 13 after 3 hops: the hop limit ran out at D
        on the map: no radio stands at (4, 0)

      3 packets: 0 delivered, 3 failed
      """,
  )
}
