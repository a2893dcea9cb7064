// Reads a scenario from a script, in which each line is a few words. README.md lists them.
import ./aims { Aim }
import ./faults { Crash, Faults, Loss }
import ./geometry { Coordinate, Point }
import ./scenario { Positive, Scenario, Send }
import ./schedule { Span, Tick, max_tick }

// The line is none if the mistake is something that the whole script lacks.
pub data Mistake { line: Int?, message: Text }

type BadLine { message: Text }

table Keyword | usage: Str {
  range       | "range DISTANCE"
  beacons     | "beacons every TICKS"
  hops        | "hops LIMIT"
  radio       | "radio NAME X Y"
  send        | "send NAME to NAME at TICK, or send NAME to X Y at TICK"
  crash       | "crash NAME from TICK [until TICK]"
  lose        | "lose NAME [to NAME] from TICK [until TICK]"
  hold        | "hold packets"
}

const place_usage = "where PLACE is NAME or X Y"

type Reader {
  scenario: Scenario,
  positions: Map<Text, Point> = Map(),
  settings_seen: Set<Keyword> = Set(),
  crashes: List<Crash> = [],
  losses: List<Loss> = [],
}
  claim every _, position in @positions { @scenario.names.has(position) }
  claim every send in @scenario.sends { @scenario.names.has(send.source) }

pub fn parse(script: Str) -> Scenario {
  // Every packet starts at a radio that's on the map.
  claim if succeeds {
    every send in result.sends { result.names.has(send.source) }
  }

  // This range is a placeholder, since a script that doesn't replace it is refused.
  var reader = Reader { scenario: Scenario { names: Map(), range: 1 } }

  // Radios are read first, so that a line can name one that's placed further down.
  for wants_radios in [true, false] {
    for index, line in script.lines() {
      (statement, comment) = line.cut('#')
      if comment is some(text) and hides_a_line(text) {
        message =
          "only white space can follow a CR in a comment, since a line ends with LF or CR LF"
        fail Mistake { line: index + 1, message }
      }

      words = statement.words().list()
      if words.is_empty() or (words[0] == "radio") != wants_radios { continue }
      reader.read_line(words) catch bad { fail Mistake { line: index + 1, message: bad.message } }
    }
  }

  if not reader.settings_seen.has(:range) {
    fail Mistake { line: none, message: "the script needs a line such as: range 10" }
  }

  reader.scenario.faults = Faults(reader.crashes, reader.losses)
  reader.scenario
}

// A CR alone doesn't end a comment, though an editor may show what follows it as a new line.
fn hides_a_line(comment: Str) -> Bool {
  comment.cut('\r').1 is some(rest) and not rest.trim().is_empty()
}

fn Reader.read_line(edit self, words: [Str]) {
  keyword = Keyword.from_name(words[0]) else {
    known = Keyword.all.map(each_keyword => each_keyword.name).join(", ")
    fail BadLine { message: "{words[0]} isn't one of {known}" }
  }

  if keyword is :range | :beacons | :hops | :hold {
    if @settings_seen.has(keyword) { fail BadLine { message: "{keyword.name} is set twice" } }
    @settings_seen.add(keyword)
  }

  match words {
    ["range", distance] => @scenario.range = number(distance, "the range", 1, Int.max_value())
    ["beacons", "every", ticks] => {
      @scenario.beacon_interval = number(ticks, "the interval", 1, max_tick)
    }
    ["hops", limit] => @scenario.hop_limit = number(limit, "the hop limit", 0, Size.largest())
    ["hold", "packets"] => @scenario.holds_packets = true
    ["radio", name, x, y] => @place(name, point(x, y))
    ["send", source, "to", target, "at", at] => @send(source, @find(target), :exact, at)
    ["send", source, "to", x, y, "at", at] => @send(source, point(x, y), :exact, at)
    ["send", source, "to", target, "within", distance, "at", at] => {
      @send(source, @find(target), aim_within(distance), at)
    }
    ["send", source, "to", x, y, "within", distance, "at", at] => {
      @send(source, point(x, y), aim_within(distance), at)
    }
    ["send", _, "to", _, ..] if words[4..].has("within") => {
      fail BadLine { message: "expected send NAME to PLACE within DISTANCE at TICK, {place_usage}" }
    }
    ["send", source, "near", target, "at", at] => @send(source, @find(target), :nearest, at)
    ["send", source, "near", x, y, "at", at] => @send(source, point(x, y), :nearest, at)
    ["send", _, "near", _, ..] if words[4..].has("within") => {
      fail BadLine { message: "a packet for the nearest radio can't have within" }
    }
    ["send", _, "near", ..] => {
      fail BadLine { message: "expected send NAME near PLACE at TICK, {place_usage}" }
    }
    ["crash", name, "from", ..] => {
      @crashes.push(Crash { radio: @find(name), span: span(words[3..], keyword) })
    }
    ["lose", sender, "from", ..] => {
      @losses.push(Loss { sender: @find(sender), span: span(words[3..], keyword) })
    }
    ["lose", sender, "to", listener, "from", ..] => {
      if sender == listener {
        fail BadLine { message: "a radio doesn't listen to its own beacons" }
      }

      @losses.push(Loss {
        sender: @find(sender),
        listener: @find(listener),
        span: span(words[5..], keyword),
      })
    }
    else => fail misused(keyword)
  }
}

fn Reader.place(edit self, name: Str, position: Point) {
  if name.chars.any(char => char.is_unsafe_to_print()) {
    fail BadLine { message: "a radio's name can't have control characters" }
  }

  if @positions.has(name) {
    fail BadLine { message: "there's already a radio named {name}" }
  }

  if @scenario.names.get(position) is some(other) {
    fail BadLine { message: "{name} is at the same position as {other}" }
  }

  @positions[name] = position
  @scenario.names[position] = name
}

fn Reader.send(edit self, source: Str, target: Point, aim: Aim, at: Str) {
  @scenario.sends.push(Send { source: @find(source), target, aim, at: tick(at) })
}

fn Reader.find(self, name: Str) -> Point {
  @positions.get(name) else fail BadLine { message: "there's no radio named {name}" }
}

// Reads the words that follow "from".
fn span(words: [Str], keyword: Keyword) -> Span {
  match words {
    [from] => Span { from: tick(from) }
    [from, "until", until] => {
      (first, end) = (tick(from), tick(until))
      if end <= first { fail BadLine { message: "until has to be later than from" } }
      Span { from: first, until: end }
    }
    else => fail misused(keyword)
  }
}

fn point(x: Str, y: Str) -> Point { Point { x: coordinate(x), y: coordinate(y) } }

fn coordinate(word: Str) -> Coordinate {
  number(word, "a coordinate", -geometry.max_coordinate, geometry.max_coordinate)
}

fn aim_within(word: Str) -> Aim { :within(number(word, "a distance", 0, Int.max_value())) }

fn tick(word: Str) -> Tick { number(word, "a tick", 0, max_tick) }

fn number(word: Str, what: Str, low: Int, high: Int) -> Int {
  claim if succeeds { low <= result <= high }

  if word.to_int() is some(value) and low <= value <= high { return value }
  fail BadLine { message: "{what} has to be a whole number from {low} to {high}, not {word}" }
}

fn misused(keyword: Keyword) -> BadLine { BadLine { message: "expected {keyword.usage}" } }
