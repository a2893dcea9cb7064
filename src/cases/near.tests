// Packets for the radio nearest a place.
import server/scenarios
import /src/main { expect_report }
import /src/named_maps { lake, square }

test "a packet for the nearest radio is taken after a whole boundary, or at the place"
    with scenarios {
  expect_report(
    """
      {lake}
      send A near 5 0 at 0
      send G near 5 0 at 0
      send A near G at 0
      send A near 30 1 at 0
      """,
    """
      packet 1: A to the radio nearest (5, 0), sent at tick 0
        path: A B C D E F J K H B C D E F
        detour: stuck at B, walked B C D E F, closer at F (squared distance 9 < 25)
        detour: stuck at F, walked F J K H B C D E F, never closer (squared distance 9)
        delivered to F at tick 13 after 13 hops (squared distance 9)

      packet 2: G to the radio nearest (5, 0), sent at tick 0
        path: G F J K H B C D E F
        detour: stuck at F, walked F J K H B C D E F, never closer (squared distance 9)
        delivered to F at tick 9 after 9 hops (squared distance 9)

      packet 3: A to the radio nearest G, sent at tick 0
        path: A B C D E F G
        detour: stuck at B, walked B C D, closer at D (squared distance 128 < 144)
        delivered to G at tick 6 after 6 hops (squared distance 0)

      packet 4: A to the radio nearest (30, 1), sent at tick 0
        path: A B C D E F G F E D C B A B H K J F G
        detour: stuck at B, walked B C D, closer at D (squared distance 725 < 901)
        detour: stuck at G, walked G F E D C B A B H K J F G, never closer (squared distance 325)
        delivered to G at tick 18 after 18 hops (squared distance 325)

      4 packets: 4 delivered, 0 failed
      """,
  )
}

test "a second round takes every sender's packet to the same one of equally near radios"
    with scenarios {
  expect_report(
    """
      {square}
      # All four are equally near the middle, and two are equally near (4, 2).
      send A near 2 2 at 0
      send B near 2 2 at 0
      send C near 2 2 at 0
      send D near 2 2 at 0
      send D near 4 2 at 0
      """,
    """
      packet 1: A to the radio nearest (2, 2), sent at tick 0
        path: A D C B A
        detour: stuck at A, walked A D C B A, never closer (squared distance 8)
        delivered to A at tick 4 after 4 hops (squared distance 8)

      packet 2: B to the radio nearest (2, 2), sent at tick 0
        path: B A D C B A
        detour: stuck at B, walked B A D C B A, never closer (squared distance 8)
        delivered to A at tick 5 after 5 hops (squared distance 8)

      packet 3: C to the radio nearest (2, 2), sent at tick 0
        path: C B A D C B A
        detour: stuck at C, walked C B A D C B A, never closer (squared distance 8)
        delivered to A at tick 6 after 6 hops (squared distance 8)

      packet 4: D to the radio nearest (2, 2), sent at tick 0
        path: D C B A D C B A
        detour: stuck at D, walked D C B A D C B A, never closer (squared distance 8)
        delivered to A at tick 7 after 7 hops (squared distance 8)

      packet 5: D to the radio nearest (4, 2), sent at tick 0
        path: D C D A B C D A B
        detour: stuck at C, walked C D A B C D A B, never closer (squared distance 4)
        delivered to B at tick 8 after 8 hops (squared distance 4)

      5 packets: 5 delivered, 0 failed
      """,
  )
}

test "the nearest radio needs no hop to take a packet, but a second round does" with scenarios {
  expect_report(
    """
      {square}
      hops 4
      send A near 1 1 at 0
      send B near 1 1 at 0
      send C near 2 2 at 0
      send A near A at 0
      """,
    """
      packet 1: A to the radio nearest (1, 1), sent at tick 0
        path: A D C B A
        detour: stuck at A, walked A D C B A, never closer (squared distance 2)
        delivered to A at tick 4 after 4 hops (squared distance 2)

      packet 2: B to the radio nearest (1, 1), sent at tick 0
        path: B A D C B
        detour: stuck at A, walked A D C B, never closer (squared distance 2)
        failed at tick 4 after 4 hops: the hop limit ran out at B
        on the map: the nearest working radio was A, and a chain of working radios led from B to A

      packet 3: C to the radio nearest (2, 2), sent at tick 0
        path: C B A D C
        detour: stuck at C, walked C B A D C, never closer (squared distance 8)
        failed at tick 4 after 4 hops: the hop limit ran out at C
        on the map: the nearest working radio was A, and a chain of working radios led from C to A

      packet 4: A to the radio nearest A, sent at tick 0
        path: A
        delivered to A at tick 0 after 0 hops (squared distance 0)

      4 packets: 2 delivered, 2 failed
      """,
  )
}

test "a second round fails if the best radio has crashed" with scenarios {
  expect_report(
    """
      {square}
      # A is the best radio, and crashes before the second round gets to it.
      crash A from 5
      send C near 2 2 at 0
      """,
    """
      packet 1: C to the radio nearest (2, 2), sent at tick 0
        path: C B A D C B C D C
        detour: stuck at C, walked C B A D C B C D C, never closer (squared distance 8)
        no answer: B tried A at tick 5
        no answer: D tried A at tick 7
        failed at tick 8 after 8 hops: C found that the whole boundary had been walked
        on the map: the nearest working radio was D, and a chain of working radios led from C to D

      1 packet: 0 delivered, 1 failed
      """,
  )
}

test "the map says which working radio was nearest, if another took the packet or one dropped it"
    with scenarios {
  expect_report(
    """
      range 5
      radio A 0 0
      radio B 4 0
      radio G 8 0
      radio P 30 0
      radio Q 34 0
      radio Z 50 0
      crash G from 1 until 20
      send A near G at 1
      send Q near G at 20
      send Z near 51 0 at 0
      send G near 7 0 at 5
      send A near G at 20
      """,
    """
      packet 1: A to the radio nearest G, sent at tick 1
        path: A B A B
        detour: stuck at B, walked B A B, never closer (squared distance 16)
        no answer: B tried G at tick 2
        delivered to B at tick 4 after 3 hops (squared distance 16)

      packet 2: Q to the radio nearest G, sent at tick 20
        path: Q P Q P
        detour: stuck at P, walked P Q P, never closer (squared distance 484)
        delivered to P at tick 23 after 3 hops (squared distance 484)
        on the map: the nearest working radio was G, and no chain of working radios led from P to G

      packet 3: Z to the radio nearest (51, 0), sent at tick 0
        path: Z
        failed at tick 0 after 0 hops: Z knew of no neighbor
        on the map: the nearest working radio was Z

      packet 4: G to the radio nearest (7, 0), sent at tick 5
        path: G
        failed at tick 5 after 0 hops: G was down when it had the packet

      packet 5: A to the radio nearest G, sent at tick 20
        path: A B G
        delivered to G at tick 22 after 2 hops (squared distance 0)

      5 packets: 3 delivered (1 not to the nearest), 2 failed
      """,
  )
}
