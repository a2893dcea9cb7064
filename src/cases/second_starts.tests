// Walks that start again, and those that don't.
import server/scenarios
import /src/main { expect_report }
import /src/named_maps { horseshoe, late_riser, row }

test "a packet starts again if a radio has woken on the boundary that it walked" with scenarios {
  expect_report(
    """
      {late_riser}
      send C to B at 19
      send C near B at 19
      """,
    """
      packet 1: C to B, sent at tick 19
        path: C D E C E D A B
        detour: stuck at C, walked C D E C E D A, started again at C, closer at A (squared distance 25 < 68)
        delivered at tick 26 after 7 hops

      packet 2: C to the radio nearest B, sent at tick 19
        path: C D E C E D A B
        detour: stuck at C, walked C D E C E D A, started again at C, closer at A (squared distance 25 < 68)
        delivered to B at tick 26 after 7 hops (squared distance 0)

      2 packets: 2 delivered, 0 failed
      """,
  )
}

test "a packet doesn't start again if its walk would begin on the same link" with scenarios {
  expect_report(
    """
      {row}
      radio Z -20 0
      # C wakes, but A would still begin with B.
      crash C from 0 until 10
      send A to Z at 9
      """,
    """
      packet 1: A to Z, sent at tick 9
        path: A B C B A
        detour: stuck at A, walked A B C B A, never closer (squared distance 400)
        failed at tick 13 after 4 hops: A found that the whole boundary had been walked
        on the map: no chain of working radios led from A to Z

      1 packet: 0 delivered, 1 failed
      """,
  )
}

test "a packet starts again if a radio that wakes leaves it going in circles" with scenarios {
  expect_report(
    """
      range 5
      radio A 5 7
      radio B 7 0
      radio C 8 3
      radio D 8 10
      radio E 10 8
      radio F 11 8
      radio G 11 10
      crash F from 0 until 10
      send G to B at 8
      """,
    """
      packet 1: G to B, sent at tick 8
        path: G E G F E D G F E F G D A C B
        detour: stuck at E, walked E G F E D G F E F G D A, started again at E, closer at A (squared distance 53 < 73)
        delivered at tick 22 after 14 hops

      1 packet: 1 delivered, 0 failed
      """,
  )
}

test "starting again needs a hop, even for the radio that would have taken the packet"
    with scenarios {
  expect_report(
    """
      {late_riser}
      hops 3
      send C to B at 19
      send C near B at 19
      """,
    """
      packet 1: C to B, sent at tick 19
        path: C D E C
        detour: stuck at C, walked C D E C, never closer (squared distance 68)
        failed at tick 22 after 3 hops: the hop limit ran out at C
        on the map: a chain of working radios led from C to B

      packet 2: C to the radio nearest B, sent at tick 19
        path: C D E C
        detour: stuck at C, walked C D E C, never closer (squared distance 68)
        failed at tick 22 after 3 hops: the hop limit ran out at C
        on the map: the nearest working radio was B, and a chain of working radios led from C to B

      2 packets: 0 delivered, 2 failed
      """,
  )
}

test "a second start isn't used up by a link that doesn't answer" with scenarios {
  expect_report(
    """
      {late_riser}
      # F is up just long enough for C to learn it, and is the first turn from B.
      radio F 5 5
      crash F from 0 until 20
      crash F from 21
      send C to B at 19
      """,
    """
      packet 1: C to B, sent at tick 19
        path: C D E C E D A B
        detour: stuck at C, walked C D E C E D A, started again at C, closer at A (squared distance 25 < 68)
        no answer: C tried F at tick 22
        delivered at tick 26 after 7 hops

      1 packet: 1 delivered, 0 failed
      """,
  )
}

test "a packet for the nearest radio also keeps its second start after a silent link"
    with scenarios {
  expect_report(
    """
      {late_riser}
      # F is up just long enough for C to learn it, and doesn't use up the second start.
      radio F 5 5
      crash F from 0 until 20
      crash F from 21
      send C near B at 19
      send C to B at 19
      """,
    """
      packet 1: C to the radio nearest B, sent at tick 19
        path: C D E C E D A B
        detour: stuck at C, walked C D E C E D A, started again at C, closer at A (squared distance 25 < 68)
        no answer: C tried F at tick 22
        delivered to B at tick 26 after 7 hops (squared distance 0)

      packet 2: C to B, sent at tick 19
        path: C D E C E D A B
        detour: stuck at C, walked C D E C E D A, started again at C, closer at A (squared distance 25 < 68)
        delivered at tick 26 after 7 hops

      2 packets: 2 delivered, 0 failed
      """,
  )
}

test "a holder that's closer than the stand-in takes its place" with scenarios {
  expect_report(
    """
      range 5
      radio A 3 2
      radio B 4 1
      radio C 6 6
      radio D 7 0
      radio E 7 1
      radio F 8 0
      radio G 9 8
      radio H 10 1
      radio J 10 10
      radio K 12 3
      lose F to E from 0
      send B to G at 0
      """,
    """
      packet 1: B to G, sent at tick 0
        path: B E H K H F D E H F D E B A C G
        detour: stuck at K, walked K H F D E H F D E B A C, started again at D, changed boundary at E, closer at C (squared distance 13 < 34)
        delivered at tick 15 after 15 hops

      1 packet: 1 delivered, 0 failed
      """,
  )
}

test "a walk that circles" with scenarios {
  expect_report(
    "{horseshoe}\nlose A from 0\nlose D from 0\nsend A to E at 0",
    """
      packet 1: A to E, sent at tick 0
        path: A B C B C B C
        detour: stuck at A, walked A B C B C B C, started again at B, changed boundary at C, never closer (squared distance 64)
        failed at tick 6 after 6 hops: C found that the whole boundary had been walked
        on the map: a chain of working radios led from C to E

      1 packet: 0 delivered, 1 failed
      """,
  )
}

test "a packet starts again only once in a walk" with scenarios {
  expect_report(
    """
      range 5
      radio A 0 2
      radio B 1 6
      radio C 3 3
      radio D 11 8
      lose C to A from 0
      send C to D at 0
      """,
    """
      packet 1: C to D, sent at tick 0
        path: C B A B C A B A B C B A B C A B
        detour: stuck at C, walked C B A B C A B A B C B A B C A B, started again at B, changed boundary at C, never closer (squared distance 89)
        failed at tick 15 after 15 hops: B found that the walk was going in circles
        on the map: no chain of working radios led from B to D

      1 packet: 0 delivered, 1 failed
      """,
  )
}

test "a packet for the nearest radio keeps its best radio and its round as it starts again"
    with scenarios {
  expect_report(
    """
      range 5
      radio A 6 3
      radio B 7 3
      radio C 7 5
      crash B from 0 until 10
      send C near 9 4 at 9
      send C near 12 10 at 8
      """,
    """
      packet 1: C to the radio nearest (9, 4), sent at tick 9
        path: C A B C B A B C B A B C B
        detour: stuck at C, walked C A B C B A B C B A B C B, started again at C, never closer (squared distance 5)
        delivered to B at tick 21 after 12 hops (squared distance 5)

      packet 2: C to the radio nearest (12, 10), sent at tick 8
        path: C A C B A B C B C B A B C
        detour: stuck at C, walked C A C B A B C B C B A B C, started again at B, changed boundary at C, never closer (squared distance 50)
        delivered to C at tick 20 after 12 hops (squared distance 50)

      2 packets: 2 delivered, 0 failed
      """,
  )
}
