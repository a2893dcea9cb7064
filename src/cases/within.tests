// Packets for the first radio within a distance of a place.
import server/scenarios
import /src/main { expect_report }
import /src/named_maps { lake, row }

test "the first radio inside the distance takes a packet, even its sender" with scenarios {
  expect_report(
    """
      {lake}
      send A to 11 4 within 5 at 0
      send A to G within 4 at 0
      send A to G within 12 at 0
      send F to G within 4 at 0
      send A to G within 0 at 0
      send A to 1000000000 -1000000000 within 9223372036854775807 at 0
      """,
    """
      packet 1: A to within 5 of (11, 4), sent at tick 0
        path: A B C D E
        delivered to E at tick 4 after 4 hops (squared distance 10)

      packet 2: A to within 4 of G, sent at tick 0
        path: A B C D E F
        detour: stuck at B, walked B C D, closer at D (squared distance 128 < 144)
        delivered to F at tick 5 after 5 hops (squared distance 16)

      packet 3: A to within 12 of G, sent at tick 0
        path: A B
        delivered to B at tick 1 after 1 hop (squared distance 144)

      packet 4: F to within 4 of G, sent at tick 0
        path: F
        delivered to F at tick 0 after 0 hops (squared distance 16)

      packet 5: A to within 0 of G, sent at tick 0
        path: A B C D E F G
        detour: stuck at B, walked B C D, closer at D (squared distance 128 < 144)
        delivered to G at tick 6 after 6 hops (squared distance 0)

      packet 6: A to within 9223372036854775807 of (1000000000, -1000000000), sent at tick 0
        path: A
        delivered to A at tick 0 after 0 hops (squared distance 2000000008000000016)

      6 packets: 6 delivered, 0 failed
      """,
  )
}

test "the map says whether a dropped packet could have got inside its distance" with scenarios {
  expect_report(
    """
      {row}
      radio D 12 0
      radio Z 20 0
      crash D from 40
      lose C to B from 0 until 10
      send A to 13 0 within 1 at 0
      send A to 13 0 within 1 at 20
      send A to 13 0 within 1 at 40
      send A to 16 0 within 4 at 60
      """,
    """
      packet 1: A to within 1 of (13, 0), sent at tick 0
        path: A B A B
        detour: stuck at B, walked B A B, never closer (squared distance 81)
        failed at tick 3 after 3 hops: B found that the whole boundary had been walked
        on the map: a chain of working radios led from B to within 1 of (13, 0)

      packet 2: A to within 1 of (13, 0), sent at tick 20
        path: A B C D
        delivered to D at tick 23 after 3 hops (squared distance 1)

      packet 3: A to within 1 of (13, 0), sent at tick 40
        path: A B C B A B C
        detour: stuck at C, walked C B A B C, never closer (squared distance 25)
        no answer: C tried D at tick 42
        failed at tick 46 after 6 hops: C found that the whole boundary had been walked
        on the map: no working radio was within 1 of (13, 0)

      packet 4: A to within 4 of (16, 0), sent at tick 60
        path: A B C B A B C
        detour: stuck at C, walked C B A B C, never closer (squared distance 64)
        failed at tick 66 after 6 hops: C found that the whole boundary had been walked
        on the map: no chain of working radios led from C to within 4 of (16, 0)

      4 packets: 1 delivered, 3 failed
      """,
  )
}
