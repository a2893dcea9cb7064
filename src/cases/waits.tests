// Packets that a radio holds until it learns a neighbor.
import server/scenarios
import /src/main { expect_report }
import /src/named_maps { lake, row }

test "a sender holds its packets until it learns a neighbor" with scenarios {
  expect_report(
    """
      {row}
      hold packets
      # A wakes before B, and learns it from the beacons of tick 10.
      crash A from 1 until 3
      crash B from 1 until 5
      send A to C at 3
      send B to C at 5
      send A near 8 0 at 9
      send A to C at 10
      """,
    """
      packet 1: A to C, sent at tick 3
        path: A B C
        waited: at A from tick 3 until tick 10
        delivered at tick 12 after 2 hops

      packet 2: B to C, sent at tick 5
        path: B C
        delivered at tick 6 after 1 hop

      packet 3: A to the radio nearest C, sent at tick 9
        path: A B C
        waited: at A from tick 9 until tick 10
        delivered to C at tick 12 after 2 hops (squared distance 0)

      packet 4: A to C, sent at tick 10
        path: A B C
        delivered at tick 12 after 2 hops

      4 packets: 4 delivered, 0 failed
      """,
  )
}

test "a packet waits after the last neighbor is silent, unless it's taken at once" with scenarios {
  expect_report(
    """
      {row}
      hold packets
      crash B from 2 until 15
      send A to C at 3
      send A to C within 4 at 4
      send A to C within 8 at 4
      """,
    """
      packet 1: A to C, sent at tick 3
        path: A B C
        no answer: A tried B at tick 3
        waited: at A from tick 3 until tick 20
        delivered at tick 22 after 2 hops

      packet 2: A to within 4 of C, sent at tick 4
        path: A B
        waited: at A from tick 4 until tick 20
        delivered to B at tick 21 after 1 hop (squared distance 16)

      packet 3: A to within 8 of C, sent at tick 4
        path: A
        delivered to A at tick 4 after 0 hops (squared distance 64)

      3 packets: 3 delivered, 0 failed
      """,
  )
}

test "a packet can wait twice, and waiting costs no hop" with scenarios {
  expect_report(
    """
      {row}
      hold packets
      # One packet waits twice, and waiting costs no hop.
      hops 2
      lose B to A from 0 until 11
      lose A to B from 0 until 35
      lose C to B from 0 until 35
      send A to C at 4
      """,
    """
      packet 1: A to C, sent at tick 4
        path: A B C
        waited: at A from tick 4 until tick 20
        waited: at B from tick 21 until tick 40
        delivered at tick 41 after 2 hops

      1 packet: 1 delivered, 0 failed
      """,
  )
}

test "a packet that waits on a walk stays on it" with scenarios {
  expect_report(
    """
      {lake}
      hold packets
      # C hears nobody until tick 20, and the walk then goes on.
      lose B to C from 0 until 15
      lose D to C from 0 until 15
      send A to G at 0
      send B near 3 0 at 0
      """,
    """
      packet 1: A to G, sent at tick 0
        path: A B C D E F G
        detour: stuck at B, walked B C D, closer at D (squared distance 128 < 144)
        waited: at C from tick 2 until tick 20
        delivered at tick 24 after 6 hops

      packet 2: B to the radio nearest (3, 0), sent at tick 0
        path: B C D E F J K H B
        detour: stuck at B, walked B C D E F J K H B, never closer (squared distance 9)
        waited: at C from tick 1 until tick 20
        delivered to B at tick 27 after 8 hops (squared distance 9)

      2 packets: 2 delivered, 0 failed
      """,
  )
}

test "a wait can last until the far future" with scenarios {
  expect_report(
    """
      {row}
      hold packets
      lose B to A from 0 until 999999999999999995
      send A to C at 7
      """,
    """
      packet 1: A to C, sent at tick 7
        path: A B C
        waited: at A from tick 7 until tick 1000000000000000000
        delivered at tick 1000000000000000002 after 2 hops

      1 packet: 1 delivered, 0 failed
      """,
  )
}

test "a crash ends a wait, even a short one or one at the tick of the beacons" with scenarios {
  expect_report(
    """
      {row}
      hold packets
      # A is up again before the next beacons, and C crashes just as they go out.
      lose B from 0 until 5
      crash A from 6 until 7
      crash C from 10 until 12
      send A to C at 2
      send C to A at 2
      send A to B at 7
      """,
    """
      packet 1: A to C, sent at tick 2
        path: A
        waited: at A from tick 2 until tick 6
        failed at tick 6 after 0 hops: A was down when it had the packet

      packet 2: C to A, sent at tick 2
        path: C
        waited: at C from tick 2 until tick 10
        failed at tick 10 after 0 hops: C was down when it had the packet

      packet 3: A to B, sent at tick 7
        path: A B
        delivered at tick 8 after 1 hop

      3 packets: 1 delivered, 2 failed
      """,
  )
}

test "a packet with no hops left doesn't wait, and the map is asked about its last tick"
    with scenarios {
  expect_report(
    """
      {row}
      hold packets
      hops 1
      # B hears nobody until tick 30. C is down only from 15 to 24.
      lose B to A from 0 until 20
      lose A to B from 0 until 30
      lose C to B from 0 until 30
      crash C from 15 until 25
      send A to C at 1
      send B to C at 1
      """,
    """
      packet 1: A to C, sent at tick 1
        path: A B
        waited: at A from tick 1 until tick 20
        failed at tick 21 after 1 hop: the hop limit ran out at B
        on the map: C was down

      packet 2: B to C, sent at tick 1
        path: B C
        waited: at B from tick 1 until tick 30
        delivered at tick 31 after 1 hop

      2 packets: 1 delivered, 1 failed
      """,
  )
}

test "a packet fails at once if nothing would ever end its wait" with scenarios {
  expect_report(
    """
      {row}
      hold packets
      radio Z 99 0
      lose B to A from 0 until 5
      lose A to B from 0
      crash C from 2
      crash Z from 50 until 60
      send A to C at 1
      send Z to A at 1
      send Z to A at 60
      """,
    """
      packet 1: A to C, sent at tick 1
        path: A B
        no answer: B tried C at tick 11
        waited: at A from tick 1 until tick 10
        failed at tick 11 after 1 hop: B knew of no neighbor
        on the map: C was down

      packet 2: Z to A, sent at tick 1
        path: Z
        waited: at Z from tick 1 until tick 50
        failed at tick 50 after 0 hops: Z was down when it had the packet

      packet 3: Z to A, sent at tick 60
        path: Z
        failed at tick 60 after 0 hops: Z knew of no neighbor
        on the map: no chain of working radios led from Z to A

      3 packets: 0 delivered, 3 failed
      """,
  )
}

test "a packet that would wait forever fails, even at its sender" with scenarios {
  expect_report(
    """
      range 5
      hold packets
      radio A 0 0
      radio B 4 0
      radio Z 99 0
      # Nothing ever ends a wait at A, nor at Z after its one crash.
      lose B from 0
      crash Z from 50 until 60
      send A to B at 3
      send Z to A at 1
      send Z near 98 0 at 60
      """,
    """
      packet 1: A to B, sent at tick 3
        path: A
        failed at tick 3 after 0 hops: A knew of no neighbor
        on the map: a chain of working radios led from A to B

      packet 2: Z to A, sent at tick 1
        path: Z
        waited: at Z from tick 1 until tick 50
        failed at tick 50 after 0 hops: Z was down when it had the packet

      packet 3: Z to the radio nearest (98, 0), sent at tick 60
        path: Z
        failed at tick 60 after 0 hops: Z knew of no neighbor
        on the map: the nearest working radio was Z

      3 packets: 0 delivered, 3 failed
      """,
  )
}
