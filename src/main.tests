// These tests run the real main on a simulated machine.
import tasks
import server/scenarios { CommandResult, run_command }
import ./named_maps { diamond, fence, horseshoe, lake, late_riser, pair, row, square }

fn expect_report(input: Str, report: Str) {
  scenarios.run(main, autostart: false, () => {
    expect run_command("", input: input) == CommandResult { stdout: "{report}\n" }
  })
}

test "packets are printed in the script's order, with their detours" with scenarios {
  expect_report(
    "{horseshoe}\nsend A to E at 9\nsend B to 4 8 at 0\nsend A to A at 0",
    """
      packet 1: A to E, sent at tick 9
        path: A B C D E
        detour: stuck at A, walked A B C D, closer at D (squared distance 25 < 64)
        delivered at tick 13 after 4 hops

      packet 2: B to C, sent at tick 0
        path: B C
        delivered at tick 1 after 1 hop

      packet 3: A to A, sent at tick 0
        path: A
        delivered at tick 0 after 0 hops

      3 packets: 3 delivered, 0 failed
      """,
  )
}

test "a crash that cuts the only route" with scenarios {
  expect_report(
    "{horseshoe}\ncrash C from 1\nsend A to E at 2\nsend C to E at 2",
    """
      packet 1: A to E, sent at tick 2
        path: A B A
        detour: stuck at A, walked A B A, never closer (squared distance 64)
        no answer: B tried C at tick 3
        failed at tick 4 after 2 hops: A found that the whole boundary had been walked
        on the map: no chain of working radios led from A to E

      packet 2: C to E, sent at tick 2
        path: C
        failed at tick 2 after 0 hops: C was down when it had the packet

      2 packets: 0 delivered, 2 failed
      """,
  )
}

test "lost beacons, and the hop limit" with scenarios {
  sends = "send A to E at 0\nsend E to A at 0\nsend A to 4 0 at 10"
  expect_report(
    "{horseshoe}\nhops 3\nlose D from 0 until 10\nlose A from 0\n{sends}",
    """
      packet 1: A to E, sent at tick 0
        path: A B C B
        detour: stuck at A, walked A B C B, never closer (squared distance 64)
        failed at tick 3 after 3 hops: the hop limit ran out at B
        on the map: a chain of working radios led from B to E

      packet 2: E to A, sent at tick 0
        path: E
        failed at tick 0 after 0 hops: E knew of no neighbor
        on the map: a chain of working radios led from E to A

      packet 3: A to (4, 0), sent at tick 10
        path: A B C D
        detour: stuck at A, walked A B C D, never closer (squared distance 16)
        failed at tick 13 after 3 hops: the hop limit ran out at D
        on the map: no radio stands at (4, 0)

      3 packets: 0 delivered, 3 failed
      """,
  )
}

test "a walk that changes boundary" with scenarios {
  expect_report(
    "{fence}\nlose S from 0\nsend S to T at 0",
    """
      packet 1: S to T, sent at tick 0
        path: S U W T
        detour: stuck at S, walked S U W, changed boundary at U, closer at W (squared distance 116 < 225)
        delivered at tick 3 after 3 hops

      1 packet: 1 delivered, 0 failed
      """,
  )
}

test "a packet for a radio that has crashed" with scenarios {
  expect_report(
    "range 1\nradio A 0 0\nradio B 1 0\ncrash B from 1\nsend A to B at 1",
    """
      packet 1: A to B, sent at tick 1
        path: A
        no answer: A tried B at tick 1
        failed at tick 1 after 0 hops: A knew of no neighbor
        on the map: B was down

      1 packet: 0 delivered, 1 failed
      """,
  )
}

test "a walk that circles" with scenarios {
  expect_report(
    "{horseshoe}\nlose A from 0\nlose D from 0\nsend A to E at 0",
    """
      packet 1: A to E, sent at tick 0
        path: A B C B C B C
        detour: stuck at A, walked A B C B C B C, started again at B, changed boundary at C, never closer (squared distance 64)
        failed at tick 6 after 6 hops: C found that the whole boundary had been walked
        on the map: a chain of working radios led from C to E

      1 packet: 0 delivered, 1 failed
      """,
  )
}

test "every number at its limit" with scenarios {
  expect_report(
    """
      range 9223372036854775807
      beacons every 1000000000000000000
      hops {Size.largest()}
      radio A -1000000000 -1000000000
      radio B 1000000000 1000000000
      crash A from 1 until 1000000000000000000
      send A to B at 1000000000000000000
      """,
    """
      packet 1: A to B, sent at tick 1000000000000000000
        path: A B
        delivered at tick 1000000000000000001 after 1 hop

      1 packet: 1 delivered, 0 failed
      """,
  )
}

test "a count of a thousand is printed as plain digits, like every other number" with scenarios {
  scenarios.run(main, autostart: false, () => {
    input = "range 1\nradio A 0 0\n{"send A to A at 0\n".repeat(1000)}"
    expect run_command("", input: input).stdout.lines().last()
      == "1000 packets: 1000 delivered, 0 failed"
  })
}

test "each exit code" with scenarios {
  scenarios.run(
    main,
    autostart: false,
    files: [("empty", "range 1"), ("bad", "range 1\nhops")],
    () => {
      expect run_command("empty") == CommandResult { stdout: "0 packets: 0 delivered, 0 failed\n" }
      expect run_command("bad")
        == CommandResult { exit_code: 1, stderr: "route: line 2: expected hops LIMIT\n" }
      expect run_command("") == CommandResult {
        exit_code: 1,
        stderr: "route: the script needs a line such as: range 10\n",
      }

      expect run_command("x")
        == CommandResult { exit_code: 2, stderr: "route: \"x\": no such file or folder\n" }
    },
  )
}

// Changes one byte of a valid script, or cuts it off there.
test "a damaged script is refused or run, with no panic or hang" (position: u16, new_byte: u8?) {
  whole = "{horseshoe}\nhops 20\nbeacons every 3\ncrash C from 1 until 9\nlose A to B from 4\nsend A to 8 0 at 7"
  var input = copy whole.bytes
  index = Int(position) % input.size
  if new_byte is some(byte) { input[index] = byte } else { input.truncate(index) }
  scenario = script.parse(input.utf8_lossy()) catch _ { return }
  _ = tasks.isolated(
    limits: tasks.Limits { cpu: :total(1s), memory: 1 << 28 },
    () => report.text(scenario, simulation.run(scenario)).size,
  )
}

test "a radio that has restarted relays and sends packets at once" with scenarios {
  expect_report(
    """
      {diamond}
      crash B from 1 until 2
      send A to D at 3
      send B to D at 2
      """,
    """
      packet 1: A to D, sent at tick 3
        path: A B D
        delivered at tick 5 after 2 hops

      packet 2: B to D, sent at tick 2
        path: B D
        delivered at tick 3 after 1 hop

      2 packets: 2 delivered, 0 failed
      """,
  )
}

test "radios that restart together learn each other, and not one that crashes at that tick"
    with scenarios {
  expect_report(
    """
      {diamond}
      # A and C restart together, just as B goes down.
      crash A from 1 until 4
      crash C from 2 until 4
      crash B from 4
      send A to D at 4
      send C to A at 4
      """,
    """
      packet 1: A to D, sent at tick 4
        path: A C D
        delivered at tick 6 after 2 hops

      packet 2: C to A, sent at tick 4
        path: C A
        delivered at tick 5 after 1 hop

      2 packets: 2 delivered, 0 failed
      """,
  )
}

test "only a loss at the tick of the restart hides an answer" with scenarios {
  expect_report(
    """
      {diamond}
      # Only a loss at the tick of the restart hides an answer.
      crash B from 1 until 3
      lose D to B from 3 until 4
      lose A to B from 0 until 3
      lose A to B from 4
      lose C to A from 3 until 4
      send B to D at 5
      send B to A at 5
      send B to D at 10
      """,
    """
      packet 1: B to D, sent at tick 5
        path: B C B A B
        detour: stuck at B, walked B C B A B, never closer (squared distance 16)
        failed at tick 9 after 4 hops: B found that the whole boundary had been walked
        on the map: a chain of working radios led from B to D

      packet 2: B to A, sent at tick 5
        path: B A
        delivered at tick 6 after 1 hop

      packet 3: B to D, sent at tick 10
        path: B D
        delivered at tick 11 after 1 hop

      3 packets: 2 delivered, 1 failed
      """,
  )
}

test "a neighbor that has forgotten a radio learns nothing from its restart" with scenarios {
  expect_report(
    """
      {diamond}
      # A forgets B, and learns nothing from its restart.
      crash B from 1 until 4
      send A to D at 2
      send A to D at 5
      send B to A at 5
      send A to D at 10
      """,
    """
      packet 1: A to D, sent at tick 2
        path: A C D
        no answer: A tried B at tick 2
        delivered at tick 4 after 2 hops

      packet 2: A to D, sent at tick 5
        path: A C D
        delivered at tick 7 after 2 hops

      packet 3: B to A, sent at tick 5
        path: B A
        delivered at tick 6 after 1 hop

      packet 4: A to D, sent at tick 10
        path: A B D
        delivered at tick 12 after 2 hops

      4 packets: 4 delivered, 0 failed
      """,
  )
}

test "an answer is forgotten after three missed beacons" with scenarios {
  expect_report(
    """
      {pair}
      # A misses the beacons of ticks 20, 30 and 40.
      crash A from 1 until 12
      lose B from 13
      send A to B at 39
      send A to B at 40
      """,
    """
      packet 1: A to B, sent at tick 39
        path: A B
        delivered at tick 40 after 1 hop

      packet 2: A to B, sent at tick 40
        path: A
        failed at tick 40 after 0 hops: A knew of no neighbor
        on the map: a chain of working radios led from A to B

      2 packets: 1 delivered, 1 failed
      """,
  )
}

test "crashes that overlap or touch make one restart" with scenarios {
  expect_report(
    """
      {pair}
      # One restart, at tick 7, when B can't be heard.
      crash A from 1 until 4
      crash A from 3 until 5
      crash A from 5 until 7
      lose B from 7 until 8
      send A to B at 8
      send B to A at 8
      send A to B at 10
      """,
    """
      packet 1: A to B, sent at tick 8
        path: A
        failed at tick 8 after 0 hops: A knew of no neighbor
        on the map: a chain of working radios led from A to B

      packet 2: B to A, sent at tick 8
        path: B A
        delivered at tick 9 after 1 hop

      packet 3: A to B, sent at tick 10
        path: A B
        delivered at tick 11 after 1 hop

      3 packets: 2 delivered, 1 failed
      """,
  )
}

test "a radio that restarts one tick later doesn't answer, even in the far future" with scenarios {
  expect_report(
    """
      {pair}
      # B restarts one tick too late to answer A.
      crash A from 1 until 999999999999999992
      crash B from 1 until 999999999999999993
      send A to B at 999999999999999994
      send B to A at 999999999999999994
      """,
    """
      packet 1: A to B, sent at tick 999999999999999994
        path: A
        failed at tick 999999999999999994 after 0 hops: A knew of no neighbor
        on the map: a chain of working radios led from A to B

      packet 2: B to A, sent at tick 999999999999999994
        path: B A
        delivered at tick 999999999999999995 after 1 hop

      2 packets: 1 delivered, 1 failed
      """,
  )
}

test "a neighbor that was learned by asking is forgotten at once if it's silent" with scenarios {
  expect_report(
    """
      {diamond}
      # A learns B at tick 2, and B is down by the time of the packets.
      crash A from 1 until 2
      crash B from 3
      send A to D at 4
      send A to D at 5
      """,
    """
      packet 1: A to D, sent at tick 4
        path: A C D
        no answer: A tried B at tick 4
        delivered at tick 6 after 2 hops

      packet 2: A to D, sent at tick 5
        path: A C D
        delivered at tick 7 after 2 hops

      2 packets: 2 delivered, 0 failed
      """,
  )
}

test "the first radio inside the distance takes a packet, even its sender" with scenarios {
  expect_report(
    """
      {lake}
      send A to 11 4 within 5 at 0
      send A to G within 4 at 0
      send A to G within 12 at 0
      send F to G within 4 at 0
      send A to G within 0 at 0
      send A to 1000000000 -1000000000 within 9223372036854775807 at 0
      """,
    """
      packet 1: A to within 5 of (11, 4), sent at tick 0
        path: A B C D E
        delivered to E at tick 4 after 4 hops (squared distance 10)

      packet 2: A to within 4 of G, sent at tick 0
        path: A B C D E F
        detour: stuck at B, walked B C D, closer at D (squared distance 128 < 144)
        delivered to F at tick 5 after 5 hops (squared distance 16)

      packet 3: A to within 12 of G, sent at tick 0
        path: A B
        delivered to B at tick 1 after 1 hop (squared distance 144)

      packet 4: F to within 4 of G, sent at tick 0
        path: F
        delivered to F at tick 0 after 0 hops (squared distance 16)

      packet 5: A to within 0 of G, sent at tick 0
        path: A B C D E F G
        detour: stuck at B, walked B C D, closer at D (squared distance 128 < 144)
        delivered to G at tick 6 after 6 hops (squared distance 0)

      packet 6: A to within 9223372036854775807 of (1000000000, -1000000000), sent at tick 0
        path: A
        delivered to A at tick 0 after 0 hops (squared distance 2000000008000000016)

      6 packets: 6 delivered, 0 failed
      """,
  )
}

test "a negative distance is refused" with scenarios {
  scenarios.run(main, autostart: false, () => {
    refusal = run_command("", input: "range 5\nradio A 0 0\nsend A to 3 4 within -1 at 0\n")
    expect refusal.exit_code == 1 and refusal.stdout == "" and refusal.stderr.contains("-1")
  })
}

test "a packet for the nearest radio is taken after a whole boundary, or at the place"
    with scenarios {
  expect_report(
    """
      {lake}
      send A near 5 0 at 0
      send G near 5 0 at 0
      send A near G at 0
      send A near 30 1 at 0
      """,
    """
      packet 1: A to the radio nearest (5, 0), sent at tick 0
        path: A B C D E F J K H B C D E F
        detour: stuck at B, walked B C D E F, closer at F (squared distance 9 < 25)
        detour: stuck at F, walked F J K H B C D E F, never closer (squared distance 9)
        delivered to F at tick 13 after 13 hops (squared distance 9)

      packet 2: G to the radio nearest (5, 0), sent at tick 0
        path: G F J K H B C D E F
        detour: stuck at F, walked F J K H B C D E F, never closer (squared distance 9)
        delivered to F at tick 9 after 9 hops (squared distance 9)

      packet 3: A to the radio nearest G, sent at tick 0
        path: A B C D E F G
        detour: stuck at B, walked B C D, closer at D (squared distance 128 < 144)
        delivered to G at tick 6 after 6 hops (squared distance 0)

      packet 4: A to the radio nearest (30, 1), sent at tick 0
        path: A B C D E F G F E D C B A B H K J F G
        detour: stuck at B, walked B C D, closer at D (squared distance 725 < 901)
        detour: stuck at G, walked G F E D C B A B H K J F G, never closer (squared distance 325)
        delivered to G at tick 18 after 18 hops (squared distance 325)

      4 packets: 4 delivered, 0 failed
      """,
  )
}

test "a second round takes every sender's packet to the same one of equally near radios"
    with scenarios {
  expect_report(
    """
      {square}
      # All four are equally near the middle, and two are equally near (4, 2).
      send A near 2 2 at 0
      send B near 2 2 at 0
      send C near 2 2 at 0
      send D near 2 2 at 0
      send D near 4 2 at 0
      """,
    """
      packet 1: A to the radio nearest (2, 2), sent at tick 0
        path: A D C B A
        detour: stuck at A, walked A D C B A, never closer (squared distance 8)
        delivered to A at tick 4 after 4 hops (squared distance 8)

      packet 2: B to the radio nearest (2, 2), sent at tick 0
        path: B A D C B A
        detour: stuck at B, walked B A D C B A, never closer (squared distance 8)
        delivered to A at tick 5 after 5 hops (squared distance 8)

      packet 3: C to the radio nearest (2, 2), sent at tick 0
        path: C B A D C B A
        detour: stuck at C, walked C B A D C B A, never closer (squared distance 8)
        delivered to A at tick 6 after 6 hops (squared distance 8)

      packet 4: D to the radio nearest (2, 2), sent at tick 0
        path: D C B A D C B A
        detour: stuck at D, walked D C B A D C B A, never closer (squared distance 8)
        delivered to A at tick 7 after 7 hops (squared distance 8)

      packet 5: D to the radio nearest (4, 2), sent at tick 0
        path: D C D A B C D A B
        detour: stuck at C, walked C D A B C D A B, never closer (squared distance 4)
        delivered to B at tick 8 after 8 hops (squared distance 4)

      5 packets: 5 delivered, 0 failed
      """,
  )
}

test "the nearest radio needs no hop to take a packet, but a second round does" with scenarios {
  expect_report(
    """
      {square}
      hops 4
      send A near 1 1 at 0
      send B near 1 1 at 0
      send C near 2 2 at 0
      send A near A at 0
      """,
    """
      packet 1: A to the radio nearest (1, 1), sent at tick 0
        path: A D C B A
        detour: stuck at A, walked A D C B A, never closer (squared distance 2)
        delivered to A at tick 4 after 4 hops (squared distance 2)

      packet 2: B to the radio nearest (1, 1), sent at tick 0
        path: B A D C B
        detour: stuck at A, walked A D C B, never closer (squared distance 2)
        failed at tick 4 after 4 hops: the hop limit ran out at B
        on the map: the nearest working radio was A, and a chain of working radios led from B to A

      packet 3: C to the radio nearest (2, 2), sent at tick 0
        path: C B A D C
        detour: stuck at C, walked C B A D C, never closer (squared distance 8)
        failed at tick 4 after 4 hops: the hop limit ran out at C
        on the map: the nearest working radio was A, and a chain of working radios led from C to A

      packet 4: A to the radio nearest A, sent at tick 0
        path: A
        delivered to A at tick 0 after 0 hops (squared distance 0)

      4 packets: 2 delivered, 2 failed
      """,
  )
}

test "the map says which working radio was nearest, if another took the packet or one dropped it"
    with scenarios {
  expect_report(
    """
      range 5
      radio A 0 0
      radio B 4 0
      radio G 8 0
      radio P 30 0
      radio Q 34 0
      radio Z 50 0
      crash G from 1 until 20
      send A near G at 1
      send Q near G at 20
      send Z near 51 0 at 0
      send G near 7 0 at 5
      send A near G at 20
      """,
    """
      packet 1: A to the radio nearest G, sent at tick 1
        path: A B A B
        detour: stuck at B, walked B A B, never closer (squared distance 16)
        no answer: B tried G at tick 2
        delivered to B at tick 4 after 3 hops (squared distance 16)

      packet 2: Q to the radio nearest G, sent at tick 20
        path: Q P Q P
        detour: stuck at P, walked P Q P, never closer (squared distance 484)
        delivered to P at tick 23 after 3 hops (squared distance 484)
        on the map: the nearest working radio was G, and no chain of working radios led from P to G

      packet 3: Z to the radio nearest (51, 0), sent at tick 0
        path: Z
        failed at tick 0 after 0 hops: Z knew of no neighbor
        on the map: the nearest working radio was Z

      packet 4: G to the radio nearest (7, 0), sent at tick 5
        path: G
        failed at tick 5 after 0 hops: G was down when it had the packet

      packet 5: A to the radio nearest G, sent at tick 20
        path: A B G
        delivered to G at tick 22 after 2 hops (squared distance 0)

      5 packets: 3 delivered (1 not to the nearest), 2 failed
      """,
  )
}

test "a second round fails if the best radio has crashed" with scenarios {
  expect_report(
    """
      {square}
      # A is the best radio, and crashes before the second round gets to it.
      crash A from 5
      send C near 2 2 at 0
      """,
    """
      packet 1: C to the radio nearest (2, 2), sent at tick 0
        path: C B A D C B C D C
        detour: stuck at C, walked C B A D C B C D C, never closer (squared distance 8)
        no answer: B tried A at tick 5
        no answer: D tried A at tick 7
        failed at tick 8 after 8 hops: C found that the whole boundary had been walked
        on the map: the nearest working radio was D, and a chain of working radios led from C to D

      1 packet: 0 delivered, 1 failed
      """,
  )
}

test "the map says whether a dropped packet could have got inside its distance" with scenarios {
  expect_report(
    """
      {row}
      radio D 12 0
      radio Z 20 0
      crash D from 40
      lose C to B from 0 until 10
      send A to 13 0 within 1 at 0
      send A to 13 0 within 1 at 20
      send A to 13 0 within 1 at 40
      send A to 16 0 within 4 at 60
      """,
    """
      packet 1: A to within 1 of (13, 0), sent at tick 0
        path: A B A B
        detour: stuck at B, walked B A B, never closer (squared distance 81)
        failed at tick 3 after 3 hops: B found that the whole boundary had been walked
        on the map: a chain of working radios led from B to within 1 of (13, 0)

      packet 2: A to within 1 of (13, 0), sent at tick 20
        path: A B C D
        delivered to D at tick 23 after 3 hops (squared distance 1)

      packet 3: A to within 1 of (13, 0), sent at tick 40
        path: A B C B A B C
        detour: stuck at C, walked C B A B C, never closer (squared distance 25)
        no answer: C tried D at tick 42
        failed at tick 46 after 6 hops: C found that the whole boundary had been walked
        on the map: no working radio was within 1 of (13, 0)

      packet 4: A to within 4 of (16, 0), sent at tick 60
        path: A B C B A B C
        detour: stuck at C, walked C B A B C, never closer (squared distance 64)
        failed at tick 66 after 6 hops: C found that the whole boundary had been walked
        on the map: no chain of working radios led from C to within 4 of (16, 0)

      4 packets: 1 delivered, 3 failed
      """,
  )
}

test "a sender holds its packets until it learns a neighbor" with scenarios {
  expect_report(
    """
      {row}
      hold packets
      # A wakes before B, and learns it from the beacons of tick 10.
      crash A from 1 until 3
      crash B from 1 until 5
      send A to C at 3
      send B to C at 5
      send A near 8 0 at 9
      send A to C at 10
      """,
    """
      packet 1: A to C, sent at tick 3
        path: A B C
        waited: at A from tick 3 until tick 10
        delivered at tick 12 after 2 hops

      packet 2: B to C, sent at tick 5
        path: B C
        delivered at tick 6 after 1 hop

      packet 3: A to the radio nearest C, sent at tick 9
        path: A B C
        waited: at A from tick 9 until tick 10
        delivered to C at tick 12 after 2 hops (squared distance 0)

      packet 4: A to C, sent at tick 10
        path: A B C
        delivered at tick 12 after 2 hops

      4 packets: 4 delivered, 0 failed
      """,
  )
}

test "a packet can wait twice, and waiting costs no hop" with scenarios {
  expect_report(
    """
      {row}
      hold packets
      # One packet waits twice, and waiting costs no hop.
      hops 2
      lose B to A from 0 until 11
      lose A to B from 0 until 35
      lose C to B from 0 until 35
      send A to C at 4
      """,
    """
      packet 1: A to C, sent at tick 4
        path: A B C
        waited: at A from tick 4 until tick 20
        waited: at B from tick 21 until tick 40
        delivered at tick 41 after 2 hops

      1 packet: 1 delivered, 0 failed
      """,
  )
}

test "a packet waits after the last neighbor is silent, unless it's taken at once" with scenarios {
  expect_report(
    """
      {row}
      hold packets
      crash B from 2 until 15
      send A to C at 3
      send A to C within 4 at 4
      send A to C within 8 at 4
      """,
    """
      packet 1: A to C, sent at tick 3
        path: A B C
        no answer: A tried B at tick 3
        waited: at A from tick 3 until tick 20
        delivered at tick 22 after 2 hops

      packet 2: A to within 4 of C, sent at tick 4
        path: A B
        waited: at A from tick 4 until tick 20
        delivered to B at tick 21 after 1 hop (squared distance 16)

      packet 3: A to within 8 of C, sent at tick 4
        path: A
        delivered to A at tick 4 after 0 hops (squared distance 64)

      3 packets: 3 delivered, 0 failed
      """,
  )
}

test "a crash ends a wait, even a short one or one at the tick of the beacons" with scenarios {
  expect_report(
    """
      {row}
      hold packets
      # A is up again before the next beacons, and C crashes just as they go out.
      lose B from 0 until 5
      crash A from 6 until 7
      crash C from 10 until 12
      send A to C at 2
      send C to A at 2
      send A to B at 7
      """,
    """
      packet 1: A to C, sent at tick 2
        path: A
        waited: at A from tick 2 until tick 6
        failed at tick 6 after 0 hops: A was down when it had the packet

      packet 2: C to A, sent at tick 2
        path: C
        waited: at C from tick 2 until tick 10
        failed at tick 10 after 0 hops: C was down when it had the packet

      packet 3: A to B, sent at tick 7
        path: A B
        delivered at tick 8 after 1 hop

      3 packets: 1 delivered, 2 failed
      """,
  )
}

test "a packet that waits on a walk stays on it" with scenarios {
  expect_report(
    """
      {lake}
      hold packets
      # C hears nobody until tick 20, and the walk then goes on.
      lose B to C from 0 until 15
      lose D to C from 0 until 15
      send A to G at 0
      send B near 3 0 at 0
      """,
    """
      packet 1: A to G, sent at tick 0
        path: A B C D E F G
        detour: stuck at B, walked B C D, closer at D (squared distance 128 < 144)
        waited: at C from tick 2 until tick 20
        delivered at tick 24 after 6 hops

      packet 2: B to the radio nearest (3, 0), sent at tick 0
        path: B C D E F J K H B
        detour: stuck at B, walked B C D E F J K H B, never closer (squared distance 9)
        waited: at C from tick 1 until tick 20
        delivered to B at tick 27 after 8 hops (squared distance 9)

      2 packets: 2 delivered, 0 failed
      """,
  )
}

test "a packet with no hops left doesn't wait, and the map is asked about its last tick"
    with scenarios {
  expect_report(
    """
      {row}
      hold packets
      hops 1
      # B hears nobody until tick 30. C is down only from 15 to 24.
      lose B to A from 0 until 20
      lose A to B from 0 until 30
      lose C to B from 0 until 30
      crash C from 15 until 25
      send A to C at 1
      send B to C at 1
      """,
    """
      packet 1: A to C, sent at tick 1
        path: A B
        waited: at A from tick 1 until tick 20
        failed at tick 21 after 1 hop: the hop limit ran out at B
        on the map: C was down

      packet 2: B to C, sent at tick 1
        path: B C
        waited: at B from tick 1 until tick 30
        delivered at tick 31 after 1 hop

      2 packets: 1 delivered, 1 failed
      """,
  )
}

test "a wait can last until the far future" with scenarios {
  expect_report(
    """
      {row}
      hold packets
      lose B to A from 0 until 999999999999999995
      send A to C at 7
      """,
    """
      packet 1: A to C, sent at tick 7
        path: A B C
        waited: at A from tick 7 until tick 1000000000000000000
        delivered at tick 1000000000000000002 after 2 hops

      1 packet: 1 delivered, 0 failed
      """,
  )
}

test "holding packets can't be set twice" with scenarios {
  scenarios.run(main, autostart: false, () => {
    expect run_command("", input: "{row}\nhold packets\nhold packets\nsend A to C at 0\n")
      == CommandResult { exit_code: 1, stderr: "route: line 6: hold is set twice\n" }
  })
}

test "a packet fails at once if nothing would ever end its wait" with scenarios {
  expect_report(
    """
      {row}
      hold packets
      radio Z 99 0
      lose B to A from 0 until 5
      lose A to B from 0
      crash C from 2
      crash Z from 50 until 60
      send A to C at 1
      send Z to A at 1
      send Z to A at 60
      """,
    """
      packet 1: A to C, sent at tick 1
        path: A B
        no answer: B tried C at tick 11
        waited: at A from tick 1 until tick 10
        failed at tick 11 after 1 hop: B knew of no neighbor
        on the map: C was down

      packet 2: Z to A, sent at tick 1
        path: Z
        waited: at Z from tick 1 until tick 50
        failed at tick 50 after 0 hops: Z was down when it had the packet

      packet 3: Z to A, sent at tick 60
        path: Z
        failed at tick 60 after 0 hops: Z knew of no neighbor
        on the map: no chain of working radios led from Z to A

      3 packets: 0 delivered, 3 failed
      """,
  )
}

test "a packet starts again if a radio has woken on the boundary that it walked" with scenarios {
  expect_report(
    """
      {late_riser}
      send C to B at 19
      send C near B at 19
      """,
    """
      packet 1: C to B, sent at tick 19
        path: C D E C E D A B
        detour: stuck at C, walked C D E C E D A, started again at C, closer at A (squared distance 25 < 68)
        delivered at tick 26 after 7 hops

      packet 2: C to the radio nearest B, sent at tick 19
        path: C D E C E D A B
        detour: stuck at C, walked C D E C E D A, started again at C, closer at A (squared distance 25 < 68)
        delivered to B at tick 26 after 7 hops (squared distance 0)

      2 packets: 2 delivered, 0 failed
      """,
  )
}

test "starting again needs a hop, even for the radio that would have taken the packet"
    with scenarios {
  expect_report(
    """
      {late_riser}
      hops 3
      send C to B at 19
      send C near B at 19
      """,
    """
      packet 1: C to B, sent at tick 19
        path: C D E C
        detour: stuck at C, walked C D E C, never closer (squared distance 68)
        failed at tick 22 after 3 hops: the hop limit ran out at C
        on the map: a chain of working radios led from C to B

      packet 2: C to the radio nearest B, sent at tick 19
        path: C D E C
        detour: stuck at C, walked C D E C, never closer (squared distance 68)
        failed at tick 22 after 3 hops: the hop limit ran out at C
        on the map: the nearest working radio was B, and a chain of working radios led from C to B

      2 packets: 0 delivered, 2 failed
      """,
  )
}

test "a second start isn't used up by a link that doesn't answer" with scenarios {
  expect_report(
    """
      {late_riser}
      # F is up just long enough for C to learn it, and is the first turn from B.
      radio F 5 5
      crash F from 0 until 20
      crash F from 21
      send C to B at 19
      """,
    """
      packet 1: C to B, sent at tick 19
        path: C D E C E D A B
        detour: stuck at C, walked C D E C E D A, started again at C, closer at A (squared distance 25 < 68)
        no answer: C tried F at tick 22
        delivered at tick 26 after 7 hops

      1 packet: 1 delivered, 0 failed
      """,
  )
}

test "a packet starts again if a radio that wakes leaves it going in circles" with scenarios {
  expect_report(
    """
      range 5
      radio A 5 7
      radio B 7 0
      radio C 8 3
      radio D 8 10
      radio E 10 8
      radio F 11 8
      radio G 11 10
      crash F from 0 until 10
      send G to B at 8
      """,
    """
      packet 1: G to B, sent at tick 8
        path: G E G F E D G F E F G D A C B
        detour: stuck at E, walked E G F E D G F E F G D A, started again at E, closer at A (squared distance 53 < 73)
        delivered at tick 22 after 14 hops

      1 packet: 1 delivered, 0 failed
      """,
  )
}

test "a holder that's closer than the stand-in takes its place" with scenarios {
  expect_report(
    """
      range 5
      radio A 3 2
      radio B 4 1
      radio C 6 6
      radio D 7 0
      radio E 7 1
      radio F 8 0
      radio G 9 8
      radio H 10 1
      radio J 10 10
      radio K 12 3
      lose F to E from 0
      send B to G at 0
      """,
    """
      packet 1: B to G, sent at tick 0
        path: B E H K H F D E H F D E B A C G
        detour: stuck at K, walked K H F D E H F D E B A C, started again at D, changed boundary at E, closer at C (squared distance 13 < 34)
        delivered at tick 15 after 15 hops

      1 packet: 1 delivered, 0 failed
      """,
  )
}

test "a packet starts again only once in a walk" with scenarios {
  expect_report(
    """
      range 5
      radio A 0 2
      radio B 1 6
      radio C 3 3
      radio D 11 8
      lose C to A from 0
      send C to D at 0
      """,
    """
      packet 1: C to D, sent at tick 0
        path: C B A B C A B A B C B A B C A B
        detour: stuck at C, walked C B A B C A B A B C B A B C A B, started again at B, changed boundary at C, never closer (squared distance 89)
        failed at tick 15 after 15 hops: B found that the walk was going in circles
        on the map: no chain of working radios led from B to D

      1 packet: 0 delivered, 1 failed
      """,
  )
}

test "a packet for the nearest radio keeps its best radio and its round as it starts again"
    with scenarios {
  expect_report(
    """
      range 5
      radio A 6 3
      radio B 7 3
      radio C 7 5
      crash B from 0 until 10
      send C near 9 4 at 9
      send C near 12 10 at 8
      """,
    """
      packet 1: C to the radio nearest (9, 4), sent at tick 9
        path: C A B C B A B C B A B C B
        detour: stuck at C, walked C A B C B A B C B A B C B, started again at C, never closer (squared distance 5)
        delivered to B at tick 21 after 12 hops (squared distance 5)

      packet 2: C to the radio nearest (12, 10), sent at tick 8
        path: C A C B A B C B C B A B C
        detour: stuck at C, walked C A C B A B C B C B A B C, started again at B, changed boundary at C, never closer (squared distance 50)
        delivered to C at tick 20 after 12 hops (squared distance 50)

      2 packets: 2 delivered, 0 failed
      """,
  )
}

test "a packet doesn't start again if its walk would begin on the same link" with scenarios {
  expect_report(
    """
      range 5 # C wakes, but A would still begin with B.\r
      radio A 0 0\r
      radio B 4 0 # two CRs\r\r
      radio C 8 0\r
      radio Z -20 0\r
      crash C from 0 until 10\r
      send A to Z at 9 # no LF\r
      """,
    """
      packet 1: A to Z, sent at tick 9
        path: A B C B A
        detour: stuck at A, walked A B C B A, never closer (squared distance 400)
        failed at tick 13 after 4 hops: A found that the whole boundary had been walked
        on the map: no chain of working radios led from A to Z

      1 packet: 0 delivered, 1 failed
      """,
  )
}

test "a comment can't swallow a line that follows a lone CR" with scenarios {
  scenarios.run(main, autostart: false, () => {
    input = "range 5\nradio A 0 0\nradio B 4 0\n# note\rcrash B from 0\nsend A to B at 0\n"
    expect run_command("", input: input) == CommandResult {
      exit_code: 1,
      stderr: "route: line 4: only white space can follow a CR in a comment, since a line ends with LF or CR LF\n",
    }
  })
}
