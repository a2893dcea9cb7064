// Scripts that are refused, and odd ones that are read.
import server/scenarios
import /src/main { expect_refusal, expect_report }
import /src/named_maps { row }

test "a negative distance is refused" with scenarios {
  expect_refusal(
    "range 5\nradio A 0 0\nsend A to 3 4 within -1 at 0\n",
    "line 3: a distance has to be a whole number from 0 to 9223372036854775807, not -1",
  )
}

test "a packet for the nearest radio can't have a distance" with scenarios {
  expect_refusal(
    "range 5\nradio A 0 0\nsend A near 1 2 within 3 at 0\n",
    "line 3: a packet for the nearest radio can't have within",
  )
}

test "holding packets can't be set twice" with scenarios {
  expect_refusal(
    "{row}\nhold packets\nhold packets\nsend A to C at 0\n",
    "line 6: hold is set twice",
  )
}

test "a comment can't swallow a line that follows a lone CR" with scenarios {
  expect_refusal(
    "range 5\nradio A 0 0\nradio B 4 0\n# note\rcrash B from 0\nsend A to B at 0\n",
    "line 4: only white space can follow a CR in a comment, since a line ends with LF or CR LF",
  )
}

test "CRs at the ends of lines and comments are harmless" with scenarios {
  expect_report(
    """
      range 5 # CR LF\r
      radio A 0 0\r
      radio B 4 0 # two CRs\r\r
      radio C 8 0\r
      radio Z -20 0\r
      crash C from 0 until 10\r
      send A to Z at 9 # no LF\r
      """,
    """
      packet 1: A to Z, sent at tick 9
        path: A B C B A
        detour: stuck at A, walked A B C B A, never closer (squared distance 400)
        failed at tick 13 after 4 hops: A found that the whole boundary had been walked
        on the map: no chain of working radios led from A to Z

      1 packet: 0 delivered, 1 failed
      """,
  )
}

test "every number at its limit" with scenarios {
  expect_report(
    """
      range 9223372036854775807
      beacons every 1000000000000000000
      hops {Size.largest()}
      radio A -1000000000 -1000000000
      radio B 1000000000 1000000000
      crash A from 1 until 1000000000000000000
      send A to B at 1000000000000000000
      """,
    """
      packet 1: A to B, sent at tick 1000000000000000000
        path: A B
        delivered at tick 1000000000000000001 after 1 hop

      1 packet: 1 delivered, 0 failed
      """,
  )
}
