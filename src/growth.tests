// A run's time has to keep in step with its script's length, whatever the script has a lot of.
import random
import tasks
import ./report
import ./script
import ./simulation

// Returns the report's last line. A test counts time in steps, so a slow machine can't fail this.
fn totals_in_time(lines: [Text]) -> Text {
  printed = tasks.isolated(limits: tasks.Limits { cpu: :total(5s) }, () => {
    scenario = script.parse(lines.join("\n"))
    report.text(scenario, simulation.run(scenario))
  })

  printed.lines().last() else panic("a report ends with its totals")
}

type Order = rising | falling | shuffled

fn arranged(take lines: List<Text>, order: Order) -> List<Text> {
  var rng = random.new(1)
  match order {
    :rising => {}
    :falling => lines.reverse()
    :shuffled => rng.shuffle(edit lines)
  }

  lines
}

test "many faults of any kind on one radio, in any order, don't slow each packet" {
  fault = each("crash A", "crash B", "lose B", "lose B to A")
  var rng = random.new(2), lines: List<Text> = ["range 1", "radio A 0 0", "radio B 1 0"]
  for round in 0..10_000 {
    lines.push("send A to B at {30 * round}")

    // These may overlap, and all end before the next packet.
    for _ in 0..4 {
      from = 30 * round + rng.between(2, 25)
      lines.push("{fault} from {from} until {from + rng.between(1, 4)}")
    }
  }

  expect totals_in_time(arranged(lines, each(Order.all)))
    == "10000 packets: 10000 delivered, 0 failed"
}
