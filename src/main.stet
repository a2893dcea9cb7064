// route [SCRIPT]
//
// Reads a script, runs it on simulated radios, and prints what became of each packet.
import cli
import io
import system
import ./report
import ./script
import ./simulation

// Routes packets among simulated radios, and prints each one's path. The script has lines such as
// "range 10", "radio A 0 0", "send A to B at 5", "send A to B within 3 at 5",
// "send A near 4 2 at 5", "crash B from 3" and "lose A from 0 until 30".
data Options {
  script: cli.File?,  // standard input is read if there's none
}

Options is cli.Cli { script as "SCRIPT" }

fn read_script(file: cli.File?) -> List<u8> {
  reader = io.reader_or_stdin(file?.path())
  reader.read_all()
}

fn complain(exit_code: u8, message: Str) -> u8 {
  io.report(exit_code, "route: {system.unquoted_line(message)}")
}

fn main() -> u8 {
  options = cli.read<Options>("route") catch e { return cli.report(e) }
  bytes = read_script(options.script) catch e { return complain(2, "{e}") }
  text = bytes.utf8() else return complain(1, "the script isn't UTF-8")
  scenario = script.parse(text) catch mistake {
    place = if mistake.line is some(line) { "line {line}: " } else { "" }
    return complain(1, "{place}{mistake.message}")
  }

  output = report.text(scenario, simulation.run(scenario))
  io.with_stdout(add => add(output)) catch e { return complain(3, "output was lost: {e}") }

  0
}
