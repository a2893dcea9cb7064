// Plain packets: their paths, their walks and the reasons that they fail.
import server/scenarios
import /src/main { expect_report }
import /src/named_maps { fence, horseshoe }

test "packets are printed in the script's order, with their detours" with scenarios {
  expect_report(
    "{horseshoe}\nsend A to E at 9\nsend B to 4 8 at 0\nsend A to A at 0",
    """
      packet 1: A to E, sent at tick 9
        path: A B C D E
        detour: stuck at A, walked A B C D, closer at D (squared distance 25 < 64)
        delivered at tick 13 after 4 hops

      packet 2: B to C, sent at tick 0
        path: B C
        delivered at tick 1 after 1 hop

      packet 3: A to A, sent at tick 0
        path: A
        delivered at tick 0 after 0 hops

      3 packets: 3 delivered, 0 failed
      """,
  )
}

test "a tie goes to the west, and then to the south" with scenarios {
  expect_report(
    """
      range 4
      radio A 0 0
      radio B 1 3
      radio C 3 1
      radio D 4 4
      radio P 100 0
      radio Q 103 1
      radio R 103 -1
      radio S 106 0
      send A to D at 0
      send D to A at 0
      send P to S at 0
      """,
    """
      packet 1: A to D, sent at tick 0
        path: A B D
        delivered at tick 2 after 2 hops

      packet 2: D to A, sent at tick 0
        path: D B A
        delivered at tick 2 after 2 hops

      packet 3: P to S, sent at tick 0
        path: P R S
        delivered at tick 2 after 2 hops

      3 packets: 3 delivered, 0 failed
      """,
  )
}

test "a walk that changes boundary" with scenarios {
  expect_report(
    """
      {fence}
      lose S from 0
      send S to T at 0
      send S near T at 0
      """,
    """
      packet 1: S to T, sent at tick 0
        path: S U W T
        detour: stuck at S, walked S U W, changed boundary at U, closer at W (squared distance 116 < 225)
        delivered at tick 3 after 3 hops

      packet 2: S to the radio nearest T, sent at tick 0
        path: S U W T
        detour: stuck at S, walked S U W, changed boundary at U, closer at W (squared distance 116 < 225)
        delivered to T at tick 3 after 3 hops (squared distance 0)

      2 packets: 2 delivered, 0 failed
      """,
  )
}

test "a crash that cuts the only route" with scenarios {
  expect_report(
    "{horseshoe}\ncrash C from 1\nsend A to E at 2\nsend C to E at 2",
    """
      packet 1: A to E, sent at tick 2
        path: A B A
        detour: stuck at A, walked A B A, never closer (squared distance 64)
        no answer: B tried C at tick 3
        failed at tick 4 after 2 hops: A found that the whole boundary had been walked
        on the map: no chain of working radios led from A to E

      packet 2: C to E, sent at tick 2
        path: C
        failed at tick 2 after 0 hops: C was down when it had the packet

      2 packets: 0 delivered, 2 failed
      """,
  )
}

test "a packet for a radio that has crashed" with scenarios {
  expect_report(
    "range 1\nradio A 0 0\nradio B 1 0\ncrash B from 1\nsend A to B at 1",
    """
      packet 1: A to B, sent at tick 1
        path: A
        no answer: A tried B at tick 1
        failed at tick 1 after 0 hops: A knew of no neighbor
        on the map: B was down

      1 packet: 0 delivered, 1 failed
      """,
  )
}

test "lost beacons, and the hop limit" with scenarios {
  sends = "send A to E at 0\nsend E to A at 0\nsend A to 4 0 at 10"
  expect_report(
    "{horseshoe}\nhops 3\nlose D from 0 until 10\nlose A from 0\n{sends}",
    """
      packet 1: A to E, sent at tick 0
        path: A B C B
        detour: stuck at A, walked A B C B, never closer (squared distance 64)
        failed at tick 3 after 3 hops: the hop limit ran out at B
        on the map: a chain of working radios led from B to E

      packet 2: E to A, sent at tick 0
        path: E
        failed at tick 0 after 0 hops: E knew of no neighbor
        on the map: a chain of working radios led from E to A

      packet 3: A to (4, 0), sent at tick 10
        path: A B C D
        detour: stuck at A, walked A B C D, never closer (squared distance 16)
        failed at tick 13 after 3 hops: the hop limit ran out at D
        on the map: no radio stands at (4, 0)

      3 packets: 0 delivered, 3 failed
      """,
  )
}

// The `no answer` lines of a radio that tries these neighbors at tick 1.
fn tries_by(sender: Str, neighbors: Str) -> Text {
  neighbors.words().map(neighbor => "no answer: {sender} tried {neighbor} at tick 1").join("\n  ")
}

test "a long run of tries goes by nearness, or on a walk by turning order" with scenarios {
  var crashed = ""
  for x in 1..=7 {
    for y in 0..=5 {
      crashed += "radio a{x}{y} {x} {y - 3}\ncrash a{x}{y} from 1\n"
      crashed += "radio b{x}{y} {100 - x} {y - 3}\ncrash b{x}{y} from 1\n"
    }
  }

  by_nearness = """
    a73 a72 a74 a71 a75 a70 a63 a62 a64 a61 a65 a60 a53 a52 a54 a51 a55 a50 a43 a42 a44
    a41 a45 a40 a33 a32 a34 a31 a35 a30 a23 a22 a24 a21 a25 a20 a13 a12 a14 a11 a15 a10
    """

  by_turning_order = """
    b13 b14 b15 b12 b23 b24 b25 b22 b33 b34 b35 b11 b21 b32 b43 b44 b45 b31 b42 b10 b20
    b30 b41 b53 b54 b55 b52 b40 b51 b63 b64 b65 b62 b50 b61 b73 b74 b75 b60 b72 b71 b70
    """

  expect_report(
    """
      range 12
      beacons every 100
      radio S 0 0
      radio T -11 0
      radio P 100 0
      radio Q 89 0
      # S tries 42 closer neighbors in turn. P is stuck, and tries its 42 in turning order.
      {crashed}
      hops 1
      send S to 40 0 at 1
      send P to 140 0 at 1
      """,
    """
      packet 1: S to (40, 0), sent at tick 1
        path: S T
        detour: stuck at S, walked S T, never closer (squared distance 1600)
        {tries_by("S", by_nearness)}
        failed at tick 2 after 1 hop: the hop limit ran out at T
        on the map: no radio stands at (40, 0)

      packet 2: P to (140, 0), sent at tick 1
        path: P Q
        detour: stuck at P, walked P Q, never closer (squared distance 1600)
        {tries_by("P", by_turning_order)}
        failed at tick 2 after 1 hop: the hop limit ran out at Q
        on the map: no radio stands at (140, 0)

      2 packets: 0 delivered, 2 failed
      """,
  )
}
