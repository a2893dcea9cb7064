// What a radio and its neighbors know after it restarts.
import server/scenarios
import /src/main { expect_report }
import /src/named_maps { diamond, pair }

test "a radio that has restarted relays and sends packets at once" with scenarios {
  expect_report(
    """
      {diamond}
      crash B from 1 until 2
      send A to D at 3
      send B to D at 2
      """,
    """
      packet 1: A to D, sent at tick 3
        path: A B D
        delivered at tick 5 after 2 hops

      packet 2: B to D, sent at tick 2
        path: B D
        delivered at tick 3 after 1 hop

      2 packets: 2 delivered, 0 failed
      """,
  )
}

test "radios that restart together learn each other, and not one that crashes at that tick"
    with scenarios {
  expect_report(
    """
      {diamond}
      # A and C restart together, just as B goes down.
      crash A from 1 until 4
      crash C from 2 until 4
      crash B from 4
      send A to D at 4
      send C to A at 4
      """,
    """
      packet 1: A to D, sent at tick 4
        path: A C D
        delivered at tick 6 after 2 hops

      packet 2: C to A, sent at tick 4
        path: C A
        delivered at tick 5 after 1 hop

      2 packets: 2 delivered, 0 failed
      """,
  )
}

test "a radio that restarts one tick later doesn't answer, even in the far future" with scenarios {
  expect_report(
    """
      {pair}
      # B restarts one tick too late to answer A.
      crash A from 1 until 999999999999999992
      crash B from 1 until 999999999999999993
      send A to B at 999999999999999994
      send B to A at 999999999999999994
      """,
    """
      packet 1: A to B, sent at tick 999999999999999994
        path: A
        failed at tick 999999999999999994 after 0 hops: A knew of no neighbor
        on the map: a chain of working radios led from A to B

      packet 2: B to A, sent at tick 999999999999999994
        path: B A
        delivered at tick 999999999999999995 after 1 hop

      2 packets: 1 delivered, 1 failed
      """,
  )
}

test "crashes that overlap or touch make one restart" with scenarios {
  expect_report(
    """
      {pair}
      # One restart, at tick 7, when B can't be heard.
      crash A from 1 until 4
      crash A from 3 until 5
      crash A from 5 until 7
      lose B from 7 until 8
      send A to B at 8
      send B to A at 8
      send A to B at 10
      """,
    """
      packet 1: A to B, sent at tick 8
        path: A
        failed at tick 8 after 0 hops: A knew of no neighbor
        on the map: a chain of working radios led from A to B

      packet 2: B to A, sent at tick 8
        path: B A
        delivered at tick 9 after 1 hop

      packet 3: A to B, sent at tick 10
        path: A B
        delivered at tick 11 after 1 hop

      3 packets: 2 delivered, 1 failed
      """,
  )
}

test "only a loss at the tick of the restart hides an answer" with scenarios {
  expect_report(
    """
      {diamond}
      # Only a loss at the tick of the restart hides an answer.
      crash B from 1 until 3
      lose D to B from 3 until 4
      lose A to B from 0 until 3
      lose A to B from 4
      lose C to A from 3 until 4
      send B to D at 5
      send B to A at 5
      send B to D at 10
      """,
    """
      packet 1: B to D, sent at tick 5
        path: B C B A B
        detour: stuck at B, walked B C B A B, never closer (squared distance 16)
        failed at tick 9 after 4 hops: B found that the whole boundary had been walked
        on the map: a chain of working radios led from B to D

      packet 2: B to A, sent at tick 5
        path: B A
        delivered at tick 6 after 1 hop

      packet 3: B to D, sent at tick 10
        path: B D
        delivered at tick 11 after 1 hop

      3 packets: 2 delivered, 1 failed
      """,
  )
}

test "a neighbor that has forgotten a radio learns nothing from its restart" with scenarios {
  expect_report(
    """
      {diamond}
      # A forgets B, and learns nothing from its restart.
      crash B from 1 until 4
      send A to D at 2
      send A to D at 5
      send B to A at 5
      send A to D at 10
      """,
    """
      packet 1: A to D, sent at tick 2
        path: A C D
        no answer: A tried B at tick 2
        delivered at tick 4 after 2 hops

      packet 2: A to D, sent at tick 5
        path: A C D
        delivered at tick 7 after 2 hops

      packet 3: B to A, sent at tick 5
        path: B A
        delivered at tick 6 after 1 hop

      packet 4: A to D, sent at tick 10
        path: A B D
        delivered at tick 12 after 2 hops

      4 packets: 4 delivered, 0 failed
      """,
  )
}

test "an answer is forgotten after three missed beacons" with scenarios {
  expect_report(
    """
      {pair}
      # A misses the beacons of ticks 20, 30 and 40.
      crash A from 1 until 12
      lose B from 13
      send A to B at 39
      send A to B at 40
      """,
    """
      packet 1: A to B, sent at tick 39
        path: A B
        delivered at tick 40 after 1 hop

      packet 2: A to B, sent at tick 40
        path: A
        failed at tick 40 after 0 hops: A knew of no neighbor
        on the map: a chain of working radios led from A to B

      2 packets: 1 delivered, 1 failed
      """,
  )
}

test "a neighbor that was learned by asking is forgotten at once if it's silent" with scenarios {
  expect_report(
    """
      {diamond}
      # A learns B at tick 2, and B is down by the time of the packets.
      crash A from 1 until 2
      crash B from 3
      send A to D at 4
      send A to D at 5
      """,
    """
      packet 1: A to D, sent at tick 4
        path: A C D
        no answer: A tried B at tick 4
        delivered at tick 6 after 2 hops

      packet 2: A to D, sent at tick 5
        path: A C D
        delivered at tick 7 after 2 hops

      2 packets: 2 delivered, 0 failed
      """,
  )
}
