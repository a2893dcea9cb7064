// These tests run the real main on a simulated machine. So do those in cases/, which has a file of
// scripts and their reports for each subject.
import tasks
import server/scenarios { CommandResult, run_command }
import ./named_maps { horseshoe, lake }

fn expect_result(input: Str, expected: CommandResult) {
  scenarios.run(main, autostart: false, () => { expect run_command("", input: input) == expected })
}

pub fn expect_report(input: Str, report: Str) {
  expect_result(input, CommandResult { stdout: "{report}\n" })
}

pub fn expect_refusal(input: Str, message: Str) {
  expect_result(input, CommandResult { exit_code: 1, stderr: "route: {message}\n" })
}

test "a script is read from the file that's named" with scenarios {
  text = """
    {lake}
    # With D down, the way around is the south shore, until K forgets J.
    crash D from 11
    lose J to K from 20 until 60
    send A to G at 40
    send A to G at 12
    send A to 4 0 at 60
    """

  expected = """
    packet 1: A to G, sent at tick 40
      path: A B C B A B H K H B C B A B H K
      detour: stuck at B, walked B C B A B H K, closer at K (squared distance 128 < 144)
      detour: stuck at K, walked K H B C B A B H K, never closer (squared distance 128)
      failed at tick 55 after 15 hops: K found that the whole boundary had been walked
      on the map: a chain of working radios led from K to G

    packet 2: A to G, sent at tick 12
      path: A B C B A B H K J F G
      detour: stuck at B, walked B C B A B H K, closer at K (squared distance 128 < 144)
      no answer: C tried D at tick 14
      delivered at tick 22 after 10 hops

    packet 3: A to (4, 0), sent at tick 60
      path: A B C B A B H K J F G F E F J K H B
      detour: stuck at B, walked B C B A B H K J F G F E F J K H B, never closer (squared distance 16)
      failed at tick 77 after 17 hops: B found that the whole boundary had been walked
      on the map: no radio stands at (4, 0)

    3 packets: 1 delivered, 2 failed
    """

  scenarios.run(main, autostart: false, files: [("field/lake.txt", text)], () => {
    expect run_command("field/lake.txt") == CommandResult { stdout: "{expected}\n" }
  })
}

test "each exit code" with scenarios {
  scenarios.run(
    main,
    autostart: false,
    files: [("empty", "range 1"), ("bad", "range 1\nhops")],
    () => {
      expect run_command("empty") == CommandResult { stdout: "0 packets: 0 delivered, 0 failed\n" }
      expect run_command("bad")
        == CommandResult { exit_code: 1, stderr: "route: line 2: expected hops LIMIT\n" }
      expect run_command("") == CommandResult {
        exit_code: 1,
        stderr: "route: the script needs a line such as: range 10\n",
      }

      expect run_command("missing.txt") == CommandResult {
        exit_code: 2,
        stderr: "route: \"missing.txt\": no such file or folder\n",
      }
    },
  )
}

test "a count of a thousand is printed as plain digits, like every other number" with scenarios {
  scenarios.run(main, autostart: false, () => {
    input = "range 1\nradio A 0 0\n{"send A to A at 0\n".repeat(1000)}"
    expect run_command("", input: input).stdout.lines().last()
      == "1000 packets: 1000 delivered, 0 failed"
  })
}

// Changes one byte of a valid script, or cuts it off there.
test "a damaged script is refused or run, with no panic or hang" (position: u16, new_byte: u8?) {
  whole = "{horseshoe}\nhops 20\nbeacons every 3\ncrash C from 1 until 9\nlose A to B from 4\nsend A to 8 0 at 7"
  var input = copy whole.bytes
  index = Int(position) % input.size
  if new_byte is some(byte) { input[index] = byte } else { input.truncate(index) }
  scenario = script.parse(input.utf8_lossy()) catch _ { return }
  _ = tasks.isolated(
    limits: tasks.Limits { cpu: :total(1s), memory: 1 << 28 },
    () => report.text(scenario, simulation.run(scenario)).size,
  )
}
