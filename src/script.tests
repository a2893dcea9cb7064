import ./maps { at }

test "every kind of line is read, in any order" {
  parsed = parse("""
    send A to B at 7  # A comment.
    send B to -3 4 at 0

    crash A from 5
    crash B from 1 until 2
    lose A from 0 until 30
    lose B to A from 10
    radio A 0 0
    radio B 3 -4
    hops 9
    hold packets
    beacons every 4
    range 5
    """)

  (a, b) = (at(0, 0), at(3, -4))
  expect (parsed.range, parsed.beacon_interval, parsed.hop_limit) == (5, 4, 9)
  expect parsed.holds_packets
  expect parsed.names.keys() == [a, b] and parsed.names.values() == ["A", "B"]
  expect parsed.sends
    == [Send { source: a, target: b, at: 7 }, Send { source: b, target: at(-3, 4), at: 0 }]
  expect parsed.faults.is_up(a, 4) and not parsed.faults.is_up(a, 5)
  expect not parsed.faults.is_up(b, 1) and parsed.faults.is_up(b, 2)
  expect parsed.faults.is_beacon_lost(a, b, 29) and not parsed.faults.is_beacon_lost(a, b, 30)
  expect parsed.faults.is_beacon_lost(b, a, 10) and not parsed.faults.is_beacon_lost(b, a, 9)
}

// What's said about a line that follows a correct script.
fn complaint(line: Str) -> Text {
  _ = parse("range 5\nradio A 0 0\n{line}") catch mistake {
    expect mistake.line == 3
    return mistake.message
  }

  "none"
}

test "a mistake is explained, with its line" {
  expect complaint("jump")
    == "jump isn't one of range, beacons, hops, radio, send, crash, lose, hold"
  expect complaint("range 6") == "range is set twice"
  expect complaint("hold") == "expected hold packets"
  expect complaint("hold packets 5") == "expected hold packets"
  expect complaint("radio B 1") == "expected radio NAME X Y"
  expect complaint("radio A 1 1") == "there's already a radio named A"
  expect complaint("radio B 0 0") == "B is at the same position as A"
  expect complaint("radio \u{1b}[2J 1 1") == "a radio's name can't have control characters"
  expect complaint("send A to Z at 0") == "there's no radio named Z"
  expect complaint("crash A from") == "expected crash NAME from TICK [until TICK]"
  expect complaint("crash A from 3 until 3") == "until has to be later than from"
  expect complaint("lose A from 3 until 2") == "until has to be later than from"
  expect complaint("lose A to A from 0") == "a radio doesn't listen to its own beacons"
}

test "a number has to be whole and in range" {
  expect complaint("radio B 1000000000 -1000000000") == "none"
  expect complaint("radio B 1000000001 0")
    == "a coordinate has to be a whole number from -1000000000 to 1000000000, not 1000000001"
  expect complaint("radio B 0 1.5").ends_with("not 1.5")
  expect complaint("send A to A at -1").starts_with("a tick has to be")
  expect complaint("send A to A at 1000000000000000001").starts_with("a tick has to be")
  expect complaint("beacons every 0").starts_with("the interval has to be")
  expect complaint("hops -1").starts_with("the hop limit has to be")
  expect complaint("hops 9223372036854775807").starts_with("the hop limit has to be")
  expect parse("range 0") fails Mistake { line: 1, .. }
}

test "the range has no default" { expect parse("radio A 0 0") fails Mistake { line: none, .. } }

test "the other settings have defaults" {
  parsed = parse("range 1")
  expect (parsed.beacon_interval, parsed.hop_limit) == (10, 255)
  expect not parsed.holds_packets
}

test "no setting can be given twice" {
  line = each("range 1", "beacons every 1", "hops 1", "hold packets")
  expect parse("{line}\n{line}") fails Mistake { line: 2, .. }
}

test "a distance is whole, from 0 to the largest range" {
  expect complaint("send A to A within 0 at 0") == "none"
  expect complaint("send A to 3 4 within 9223372036854775807 at 0") == "none"
  word = each("-1", "1.5", "9223372036854775808")
  expect complaint("send A to 3 4 within {word} at 0")
    == "a distance has to be a whole number from 0 to 9223372036854775807, not {word}"
}

test "a send that's the wrong shape is shown the form that it was meant to have" {
  expect complaint("send A to A")
    == "expected send NAME to NAME at TICK, or send NAME to X Y at TICK"
  expect complaint("send A to A at 0 within 3")
    == "expected send NAME to PLACE within DISTANCE at TICK, where PLACE is NAME or X Y"
}

test "a packet for the nearest radio has a place and a tick, and no distance" {
  expect complaint("send A near A within 3 at 0")
    == "a packet for the nearest radio can't have within"
  expect complaint("send A near 1 2 within 3 at 0")
    == "a packet for the nearest radio can't have within"
  expect complaint("send A near Z at 0") == "there's no radio named Z"
  expect complaint("send A near A")
    == "expected send NAME near PLACE at TICK, where PLACE is NAME or X Y"
}

test "radios can be named after the words of a send" {
  parsed = parse("""
    range 1
    radio near 0 0
    radio within 1 0
    send near to within at 0
    send within near near at 0
    send near near within at 0
    send within to within within 2 at 0
    """)

  expect parsed.sends.map(send => (send.source.x, send.target.x, send.aim))
    == [(0, 1, :exact), (1, 0, :nearest), (0, 1, :nearest), (1, 1, :within(2))]
}

// An editor may show a new line after any CR. Whatever it shows outside a comment has to be read,
// or the script refused, and nothing else is refused.
test "no mix of comments, CRs and white space hides a line" {
  pieces: List<Text> = ["", "#", "# note", "\r", " ", "\t", "\n"]
  filler = List.filled_by(4, _ => each(pieces)).join("")
  script = "radio A 0 0\nrange 5{filler}\n{filler}hops 9\n"
  shown = script.replace("\r", "\n").lines().map(line => line.cut('#').0.trim())
  hides_text = script.lines().any(line => {
    line.find('#') is some(start)
      and line[start..].split('\r').list()[1..].any(rest => { not rest.is_blank() })
  })

  parsed = parse(script) catch mistake {
    expect hides_text and mistake.message.contains("CR")
    return
  }

  expect (parsed.hop_limit == 9) == shown.has("hops 9")
  expect not hides_text
}

test "a CR in a comment is blamed before the mistakes that the hidden text would cause" {
  expect parse("send A to A at 0\nrange 5 #\rradio A 0 0") fails Mistake { line: 2, .. }
  expect complaint("radio B 1 #\r1").contains("CR")
}

test "a CR outside a comment is white space" {
  expect parse("range\r5\r# note").range == 5
  expect complaint("hops 5\rcrash A from 0") == "expected hops LIMIT"
}
